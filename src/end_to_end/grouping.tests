// Listing, showing and commenting on groups.
import server/scenarios { run_command }
import ../machine { audit_build, check_listed, output_of, rebuild, refusal, with_machine }
import ../samples { barn, logo, mended_logo, redirect }

with scenarios

// Returns a page of a site whose template has a picture at the top, and a search box at the bottom.
fn templated(picture: Str, body: Str, field: Str? = none) -> Text {
  footer = if field is some(naming) { "<footer><input name=\"q\"{naming}></footer>" } else { "" }
  "<header><img {picture}></header><main>{body}</main>{footer}\n"
}

test "a group is listed as fixed only once all of its findings are" {
  with_machine(() => {
    audit_build([("a.html", logo), ("b.html", logo)])
    wording = `G1 image "/logo.png" has no description`
    for (source, row) in [
      (logo, "open        {wording}: 1 open, 1 fixed"),
      (mended_logo + barn, "unconfirmed {wording}: 1 unconfirmed, 1 fixed"),
      (redirect, "absent      {wording}: 1 absent, 1 fixed"),
      (mended_logo, "fixed       {wording}: 2 fixed"),
    ] {
      audit_build([("a.html", mended_logo), ("b.html", source)])
      expect output_of("list --grouped --all").lines()[1] == "  {row}"
      expect output_of("list --grouped").contains("G1") == not row.starts_with("fixed")
    }
  })
}

test "a grouped report has a row for each way in which a group's findings changed" {
  with_machine(() => {
    audit_build([("a.html", "<input>"), ("b.html", logo), ("c.html", logo), ("d.html", logo)])
    rebuild([("a.html", "<p>"), ("b.html", mended_logo), ("c.html", mended_logo), ("d.html", "")])
    second = output_of("check site --grouped")
    expect second == """
      Build 2, 3 pages: 0 new, 0 returned, 3 fixed, 1 absent
        fixed       G1 image "/logo.png" has no description: 2 of 3
        fixed       #1 a.html:1 field "input" has no label
        absent      G1 image "/logo.png" has no description: 1 of 3
        skipped     d.html: it's empty

      """
    expect output_of("report --grouped") == second

    audit_build([("e.html", logo.replace("/logo", "logo"))])
    expect output_of("report 1 --grouped") == """
      Build 1, 4 pages: 4 new, 0 returned, 0 fixed
        new         G1 image "logo.png" has no description: 3 of 4
        new         #1 a.html:1 field "input" has no label

      """
  })
}

test "a group is shown with all of its findings, and each of them names it" {
  with_machine(() => {
    audit_build([("a.html", logo), ("b.html", logo), ("c.html", barn)])
    _ = output_of("comment 2 Urgent --by ann")
    audit_build([("a.html", mended_logo), ("b.html", logo)])
    expect output_of("show G1") == """
        open        G1 image "/logo.png" has no description: 1 open, 1 fixed
        fixed       #1 a.html:1 image "/logo.png" has no description
        open        #2 b.html:1 image "/logo.png" has no description (1 comment)

      """
    expect output_of("show 1").contains("  status      fixed\n  group       G1\n  inside  ")
    expect not output_of("show 3").contains("group")
  })
}

test "a finding shows its own comments and then its group's, but a row counts only its own" {
  with_machine(() => {
    audit_build([("a.html", logo + barn), ("b.html", logo + barn)])
    expect output_of("comment G1 'Name the farm.\nKeep it short.' --by ann") == ""
    audit_build([("c.html", logo)])
    _ = output_of("comment 5 'Here too' --by bo")
    _ = output_of("comment G1 Agreed --by cy")
    expect output_of("show 5") == """
      #5 c.html:1 image "/logo.png" has no description
        status      open
        group       G1
        inside      header
        new         in build 2
        comment     by bo
                    > Here too
        comment     by ann on G1
                    > Name the farm.
                    > Keep it short.
        comment     by cy on G1
                    > Agreed

      """
    expect run_command("show 5").stdout.contains(" UTC on G1\n")
    expect output_of("show G1") == """
        open        G1 image "/logo.png" has no description: 1 open, 2 absent (2 comments)
        absent      #1 a.html:1 image "/logo.png" has no description
        absent      #3 b.html:1 image "/logo.png" has no description
        open        #5 c.html:1 image "/logo.png" has no description (1 comment)
        comment     by ann
                    > Name the farm.
                    > Keep it short.
        comment     by cy
                    > Agreed

      """
    expect not output_of("show G2").contains("comment")
    expect output_of("report 1 --grouped").lines()[1].ends_with(": 2 of 3 (2 comments)")
  })
}

test "a group that isn't there is an error, and a misspelled one is a wrong command line" {
  with_machine(() => {
    expect run_command("show G1") == refusal(1, "no build has been audited in audit")
    audit_build([("a.html", logo), ("b.html", logo)])
    for name in ["G0", "G2", "G9"] {
      expect run_command("show {name}") == refusal(1, "there's no group {name}")
      expect run_command("comment {name} Hi --by ann") == refusal(1, "there's no group {name}")
    }

    for name in ["G", "g1", "G-1", "G1x", "G99999999999999999999"] {
      expect run_command("show {name}").exit_code == 2
    }
  })
}

test "a template's problems are followed as groups through three builds" {
  (lambs, home) = (`<h1>Lambs</h1><img src="cover.jpg">`, `<h1>Home</h1><img src="cover.jpg">`)
  (far, near) = (`src="../logo.png"`, `src="logo.png"`)
  (described, labeled) = (` alt="Farm"`, ` aria-label="Search"`)
  with_machine(() => {
    check_listed("one", [
      ("blog/a.html", templated(far, lambs, "")),
      ("index.html", templated(near, home, "")),
      ("shop.html", templated(`src="/logo.png"`, `<h1>Shop</h1><input name="q">`)),
    ])
    expect output_of("list --grouped") == """
      After build 1: 8 open, 0 unconfirmed, 0 absent, 0 fixed
        open        G1 image "../logo.png" has no description: 3 open
        open        G2 field "q" has no label: 2 open
        open        #2 blog/a.html:1 image "cover.jpg" has no description
        open        #5 index.html:1 image "cover.jpg" has no description
        open        #8 shop.html:1 field "q" has no label

      """
    expect output_of("comment G1 'Use the name of the farm' --by ann") == ""

    mended_home = home.replace(`.jpg"`, `.jpg" alt="A field"`)
    check_listed(
      "two",
      [
        ("blog/a.html", templated(far + described, lambs, labeled)),
        ("index.html", templated(near + described, mended_home, labeled)),
        ("news.html", templated(near, "<h1>News</h1>")),
      ],
      "--grouped",
    )
    counts = "1 open, 1 unconfirmed, 1 absent, 1 fixed"
    expect output_of("list --grouped --all") == """
      After build 2: 2 open, 1 unconfirmed, 2 absent, 4 fixed
        open        G1 image "logo.png" has no description: {counts} (1 comment)
        fixed       G2 field "q" has no label: 2 fixed
        open        #2 blog/a.html:1 image "cover.jpg" has no description
        fixed       #5 index.html:1 image "cover.jpg" has no description
        absent      #8 shop.html:1 field "q" has no label

      """

    mended_lambs = lambs.replace(`.jpg"`, `.jpg" alt="Lambs"`)
    icon = `<span id="icon"><i aria-hidden="true">search</i></span>`
    with_icon = mended_home.replace("</h1>", "</h1>{icon}")
    news = `<h1>News</h1><h2 aria-hidden="true">More</h2><h3>Sale</h3>`
    check_listed("three", [
      ("blog/a.html", templated(far + described, mended_lambs, labeled)),
      ("index.html", templated(near + described, with_icon, ` aria-labelledby="icon"`)),
      ("news.html", templated(near + described, news)),
    ])
    expect output_of("list --grouped") == """
      After build 3: 2 open, 0 unconfirmed, 2 absent, 6 fixed
        absent      G1 image "../logo.png" has no description: 1 absent, 3 fixed (1 comment)
        open        G2 field "q" has no label: 1 open, 1 fixed
        absent      #8 shop.html:1 field "q" has no label
        open        #10 news.html:1 heading "Sale" skips from level 1 to 3

      """
    expect run_command("show G3") == refusal(1, "there's no group G3")
  })
}
