// What the commands print, and what they refuse.
import server/scenarios { read_file, run_command, write_file }
import ../machine { audit_build, list_of, output_of, rebuild, refusal, with_machine }
import ../samples { barn, logo, mended_barn, mended_logo }

with scenarios

test "each build yields its new, fixed and returned problems" {
  with_machine(() => {
    rebuild([("a.html", barn), ("b.html", "<h1>Shop</h1>\n<h3>Buy</h3>\n<input name=size>")])
    expect output_of("check site") == """
      Build 1, 2 pages: 3 new, 0 returned, 0 fixed
        new         #1 a.html:1 image "barn.jpg" has no description
        new         #2 b.html:2 heading "Buy" skips from level 1 to 3
        new         #3 b.html:3 field "size" has no label

      """

    rebuild([("a.html", mended_barn), ("b.html", "")])
    expect output_of("check site") == """
      Build 2, 1 page: 0 new, 0 returned, 1 fixed, 2 absent
        fixed       #1 a.html:1 image "barn.jpg" has no description
        absent      #2 b.html:2 heading "Buy" skips from level 1 to 3
        absent      #3 b.html:3 field "size" has no label
        skipped     b.html: it's empty

      """

    rebuild([("a.html", "\n\n{barn}"), ("b.html", "<h1>Shop</h1><h2>Buy</h2><input name=size>")])
    third = output_of("check site")
    expect third == """
      Build 3, 2 pages: 0 new, 1 returned, 1 fixed
        returned    #1 a.html:3 image "barn.jpg" has no description
        fixed       #2 b.html:2 heading "Buy" skips from level 1 to 3

      """
    expect output_of("check site") == third
  })
}

test "the list tells fixed findings from absent ones" {
  with_machine(() => {
    audit_build([("a.html", "{barn}<input name=a><input name=b>"), ("b.html", barn)])
    _ = output_of("comment 2 Urgent --by ann")
    audit_build([("a.html", "{mended_barn}<input name=a>")])
    unfixed = """
        open        #2 a.html:1 field "a" has no label (1 comment)
        unconfirmed #3 a.html:1 field "b" has no label
        absent      #4 b.html:1 image "barn.jpg" has no description

      """
    counts = "After build 2: 1 open, 1 unconfirmed, 1 absent, 1 fixed\n"
    expect output_of("list") == counts + unfixed
    expect output_of("list --all")
      == "{counts}  fixed       #1 a.html:1 image \"barn.jpg\" has no description\n{unfixed}"
    expect output_of("report")
      .starts_with("Build 2, 1 page: 0 new, 0 returned, 1 fixed, 1 unconfirmed, 1 absent\n")
    expect output_of("report 1").starts_with("Build 1, 2 pages: 4 new, 0 returned, 0 fixed\n")
  })
}

test "a site is followed through fixes, an emptied page, a renamed page and a renamed picture" {
  picture = `<p>Our barn <img src="barn.jpg"> is red.</p>`
  (sale, digit) = ("<h1>Farm</h1>\n<h3>Sale</h3>\n", `<input name="digit">`)
  form = "<form>Code\nFIRST\n{digit}\n{digit}\n</form>\n"
  first: List<(Text, Text)> = [
    ("a.html", "{logo}\n{picture}"),
    ("b.html", logo),
    ("c.html", sale),
    ("form.html", form.replace("FIRST", digit)),
  ]

  others: List<(Text, Text)> = [
    ("b.html", ""),
    ("d.html", sale),
    ("form.html", form.replace("FIRST", "<label>First {digit}</label>")),
  ]

  described = "{mended_logo}\n{picture.replace("<img", "<img alt=Barn")}"
  renamed = "\n\n{mended_logo}\n{picture.replace(".jpg", ".3fa9c1.jpg")}"
  with_machine(() => {
    for (folder, pages) in [
      ("one", first),
      ("two", others + [("a.html", described)]),
      ("three", others + [("a.html", renamed)]),
    ] {
      for (path, source) in pages { write_file("{folder}/{path}", source) }
      write_file("{folder}/DONE", list_of(pages.map(page => (page.0[..], page.1[..]))))
      _ = output_of("check {folder} --marker DONE --audit farm")
    }

    expect run_command("check one --audit farm")
      == refusal(3, `no finished build: "one" has no .build-complete`)
    expect output_of("list --all --audit farm") == """
      After build 3: 4 open, 1 unconfirmed, 2 absent, 1 fixed
        fixed       #1 a.html:1 image "/logo.png" has no description
        open        #2 a.html:4 image "barn.3fa9c1.jpg" has no description
        absent      #3 b.html:1 image "/logo.png" has no description
        absent      #4 c.html:2 heading "Sale" skips from level 1 to 3
        unconfirmed #5 form.html:2 field "digit" has no label
        open        #6 form.html:3 field "digit" has no label
        open        #7 form.html:4 field "digit" has no label
        open        #8 d.html:2 heading "Sale" skips from level 1 to 3

      """
    expect output_of("show G1 --audit farm") == """
        absent      G1 image "/logo.png" has no description: 1 absent, 1 fixed
        fixed       #1 a.html:1 image "/logo.png" has no description
        absent      #3 b.html:1 image "/logo.png" has no description

      """
  })
}

test "a fixed row names the element that had the problem" {
  with_machine(() => {
    audit_build([("a.html", barn)])
    audit_build([("a.html", mended_barn.replace("barn.jpg", "shed.jpg"))])
    expect output_of("report").lines()[1]
      == `  fixed       #1 a.html:1 image "barn.jpg" has no description`
  })
}

test "a page can't forge a line or drive the terminal" {
  with_machine(() => {
    rebuild([("a\n.html", "<img src='&#27;[2J'>")])
    expect output_of("check site").lines()[1]
      == "  new         #1 a\u{fffd}.html:1 image \"\u{fffd}[2J\" has no description"
  })
}

test "the marker and the audit's folder can be chosen" {
  with_machine(() => {
    write_file("site/a.html", barn)
    write_file("site/DONE", "")
    expect output_of("check site --marker DONE --audit clients/farm").contains("1 new")
    expect read_file("clients/farm/audit.json") is not none
    expect run_command("check site --marker ../DONE").exit_code == 2
    expect run_command("check site --audit site/audit")
      == refusal(1, "the audit can't be kept inside the site, where a rebuild would wipe it")
  })
}

test "asking for what isn't there is an error" {
  with_machine(() => {
    for command in ["list", "show 1", "report", "comment 1 Hi --by ann"] {
      expect run_command(command) == refusal(1, "no build has been audited in audit")
    }

    audit_build([("a.html", barn)])
    expect run_command("show 0") == refusal(1, "there's no finding #0")
    expect run_command("comment 2 Hi --by ann") == refusal(1, "there's no finding #2")
    expect run_command("report 2") == refusal(1, "there's no build 2")
    expect run_command("comment 1 Hi") == refusal(1, "say who you are with --by")
    expect run_command("comment 1 ' ' --by ann").exit_code == 2
  })
}
