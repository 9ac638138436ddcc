// These tests run the real main on a simulated machine.
import sim
import server/scenarios {
  CommandResult, check_all_or_nothing, check_concurrent, read_file, run_command, wait, write_file,
}
import ./machine { build_in, list_of, rebuild, rename, set_mode, wipe, with_machine, without_times }
import ./samples { barn, mended_barn }

with scenarios

// Runs a command that has to succeed.
fn output_of(arguments: Str) -> Text {
  result = run_command(arguments)
  expect result.stderr == "" and result.exit_code == 0
  without_times(result.stdout)
}

fn refusal(exit_code: Int, message: Str) -> CommandResult {
  CommandResult { exit_code, stderr: "findings: {message}\n" }
}

test "each build yields its new, fixed and returned problems" {
  with_machine(() => {
    rebuild([("a.html", barn), ("b.html", "<h1>Shop</h1>\n<h3>Buy</h3>\n<input name=size>")])
    expect output_of("check site") == """
      Build 1, 2 pages: 3 new, 0 returned, 0 fixed
        new         #1 a.html:1 image "barn.jpg" has no description
        new         #2 b.html:2 heading "Buy" skips from level 1 to 3
        new         #3 b.html:3 field "size" has no label

      """

    rebuild([("a.html", mended_barn), ("b.html", "")])
    expect output_of("check site") == """
      Build 2, 1 page: 0 new, 0 returned, 1 fixed, 2 absent
        fixed       #1 a.html:1 image "barn.jpg" has no description
        absent      #2 b.html:2 heading "Buy" skips from level 1 to 3
        absent      #3 b.html:3 field "size" has no label
        skipped     b.html: it's empty

      """

    rebuild([("a.html", "\n\n{barn}"), ("b.html", "<h1>Shop</h1><h2>Buy</h2><input name=size>")])
    third = output_of("check site")
    expect third == """
      Build 3, 2 pages: 0 new, 1 returned, 1 fixed
        returned    #1 a.html:3 image "barn.jpg" has no description
        fixed       #2 b.html:2 heading "Buy" skips from level 1 to 3

      """
    expect output_of("check site") == third
  })
}

test "an unfinished build isn't audited" {
  with_machine(() => {
    write_file("site/a.html", barn)
    expect run_command("check site")
      == refusal(3, `no finished build: "site" has no .build-complete`)
    expect read_file("audit/audit.json") is none
  })
}

test "the marker and the audit's folder can be chosen" {
  with_machine(() => {
    write_file("site/a.html", barn)
    write_file("site/DONE", "")
    expect output_of("check site --marker DONE --audit clients/farm").contains("1 new")
    expect read_file("clients/farm/audit.json") is not none
    expect run_command("check site --marker ../DONE").exit_code == 2
    expect run_command("check site --audit site/audit")
      == refusal(1, "the audit can't be kept inside the site, where a rebuild would wipe it")
  })
}

test "a damaged audit is left alone" {
  with_machine(() => {
    rebuild([("a.html", barn)])
    write_file("audit/audit.json", `{"findings":[`)
    result = run_command("check site")
    expect result.exit_code == 1 and result.stderr.contains("can't use audit/audit.json")
    expect read_file("audit/audit.json") == `{"findings":[`
  })
}

test "an audit that lists a finding it doesn't have is damaged" {
  with_machine(() => {
    audit_build([("a.html", barn)])
    damaged = (read_file("audit/audit.json") else "").replace(`"number":1`, `"number":2`)
    write_file("audit/audit.json", damaged)
    result = run_command(each("report", "check site"))
    expect result.exit_code == 1 and result.stderr.contains("can't use audit/audit.json")
  })
}

test "a page can't forge a line or drive the terminal" {
  with_machine(() => {
    rebuild([("a\n.html", "<img src='&#27;[2J'>")])
    expect output_of("check site").lines()[1]
      == "  new         #1 a\u{fffd}.html:1 image \"\u{fffd}[2J\" has no description"
  })
}

fn audit_build(pages: [(Str, Str)]) {
  rebuild(pages)
  _ = output_of("check site")
}

test "a number and its comments carry over a move, an absence, a fix and a return" {
  with_machine(() => {
    audit_build([("a.html", barn)])
    expect output_of("USER=ann comment 1 'Say that it is red.\nKeep it short.'") == ""
    audit_build([("a.html", "<h1>Farm</h1>\n<img src=cow.jpg>\n<main>\n{barn} is old")])
    audit_build([])
    audit_build([("a.html", "<h1>Farm</h1><main>{mended_barn} is old")])
    expect output_of("USER=ann comment 1 Thanks --by bo") == ""
    audit_build([("a.html", "<h1>Farm</h1>\n<main>{barn} is old")])
    expect output_of("show 1") == """
      #1 a.html:2 image "barn.jpg" has no description
        status      open
        inside      main > p
        under       Farm
        follows     Barn
        precedes    is old
        new         in build 1
        absent      in build 3
        fixed       in build 4
        returned    in build 5
        comment     by ann
                    > Say that it is red.
                    > Keep it short.
        comment     by bo
                    > Thanks

      """
  })
}

test "where a problem last failed is remembered from one run to the next" {
  with_machine(() => {
    failing = "<h1>News</h1><form><p>Join us</p><input name=email><p>No spam</p></form>"
    mended = failing.replace("<input name=email>", "<label>Email <input name=email></label>")
    for source in [failing, mended, failing.replace("News", "Updates")] {
      audit_build([("a.html", source)])
    }

    expect output_of("report") == """
      Build 3, 1 page: 0 new, 1 returned, 0 fixed
        returned    #1 a.html:1 field "email" has no label

      """
  })
}

// The first release wrote this, before a finding had a `failed_place`.
const first_layout = """
  \{"findings":[\{"page":"a.html","place":\{"check":"image_description","subject":"barn.jpg",
  "parents":"p","title":"","before":"Barn","after":"","slot":0,"twin":0},"line":1,
  "problem":"has no description","status":"fixed",
  "comments":[\{"author":"ann","time":"2027-01-07T11:01:52.159877Z","text":"Red"}]}],
  "builds":[\{"time":"2027-01-07T11:01:52.152507Z",
  "marker":\{"inode":9978282,"size":0,"changed":"1799319711943181730"},
  "page_count":1,"skipped":[],"changes":[\{"number":1,"kind":"new"}]},
  \{"time":"2027-01-07T11:01:52.468668Z",
  "marker":\{"inode":9978282,"size":0,"changed":"1799319712263181749"},
  "page_count":1,"skipped":[],"changes":[\{"number":1,"kind":"fixed"}]}],"present_pages":["a.html"]}
  """

test "an audit that the first release saved carries on" {
  with_machine(() => {
    write_file("audit/audit.json", first_layout)
    rebuild([("a.html", barn)])
    expect output_of("check site") == """
      Build 3, 1 page: 0 new, 1 returned, 0 fixed
        returned    #1 a.html:1 image "barn.jpg" has no description (1 comment)

      """
  })
}

test "the list tells fixed findings from absent ones" {
  with_machine(() => {
    audit_build([("a.html", "{barn}<input name=a><input name=b>"), ("b.html", barn)])
    _ = output_of("comment 2 Urgent --by ann")
    audit_build([("a.html", "{mended_barn}<input name=a>")])
    unfixed = """
        open        #2 a.html:1 field "a" has no label (1 comment)
        unconfirmed #3 a.html:1 field "b" has no label
        absent      #4 b.html:1 image "barn.jpg" has no description

      """
    counts = "After build 2: 1 open, 1 unconfirmed, 1 absent, 1 fixed\n"
    expect output_of("list") == counts + unfixed
    expect output_of("list --all")
      == "{counts}  fixed       #1 a.html:1 image \"barn.jpg\" has no description\n{unfixed}"
    expect output_of("report")
      .starts_with("Build 2, 1 page: 0 new, 0 returned, 1 fixed, 1 unconfirmed, 1 absent\n")
    expect output_of("report 1").starts_with("Build 1, 2 pages: 4 new, 0 returned, 0 fixed\n")
  })
}

test "asking for what isn't there is an error" {
  with_machine(() => {
    for command in ["list", "show 1", "report", "comment 1 Hi --by ann"] {
      expect run_command(command) == refusal(1, "no build has been audited in audit")
    }

    audit_build([("a.html", barn)])
    expect run_command("show 0") == refusal(1, "there's no finding #0")
    expect run_command("comment 2 Hi --by ann") == refusal(1, "there's no finding #2")
    expect run_command("report 2") == refusal(1, "there's no build 2")
    expect run_command("comment 1 Hi") == refusal(1, "say who you are with --by")
    expect run_command("comment 1 ' ' --by ann").exit_code == 2
  })
}

// One build has been audited, and the next is waiting.
fn with_second_build(scene: fn()) {
  with_machine(() => {
    audit_build([("a.html", barn), ("b.html", barn)])
    rebuild([("a.html", "{mended_barn}<input>"), ("b.html", "{barn}<input>")])
    scene()
  })
}

table Writer    | arguments: Str {
  check         | "check site"
  comment       | "comment 1 Hi --by ann"
  group_comment | "comment G1 Hi --by ann"
}

const both_lists: List<Text> = ["list --all", "list --all --grouped"]

test "commands that write at the same time lose nothing" (first: Writer, second: Writer) {
  with_second_build(
    () => check_concurrent(first.arguments, second.arguments, reads: both_lists, busy: [
      "another watch or check",
    ])
  )
}

test "whatever fails, a build or a comment is saved whole or not at all" (writer: Writer) {
  with_second_build(() => check_all_or_nothing(writer.arguments, reads: both_lists))
}

type Disturbance = wiped | half_rebuilt | rebuilt | overwritten | half_overwritten

// The next build mends the other page, so a mixture of the two would fix both findings.
fn disturb(how: Disturbance, is_listed: Bool) {
  next: [(Str, Str)] = [("b.html", mended_barn), ("a.html", barn)]
  if how is :wiped | :half_rebuilt | :rebuilt { wipe("site") }
  match how {
    :wiped => {}
    :half_rebuilt | :half_overwritten => {
      wait(10ms)
      write_file("site/b.html", mended_barn)
    }
    :rebuilt | :overwritten => build_in("site", next, is_listed)
  }
}

test "wherever a read is interrupted by another build, it records one whole build or nothing" {
  (how, is_listed, last_operation) = (each(Disturbance.all), each(false, true), 120)
  with_machine(() => {
    audit_build([("a.html", barn), ("b.html", barn)])
    var outcomes = List<Text>()
    for operation in 1..=last_operation {
      audit_build([("a.html", barn), ("b.html", barn)])
      before = read_file("audit/audit.json")
      rebuild([("a.html", mended_barn), ("b.html", barn)], is_listed)
      (result, disturbed) = sim.pause_at_file_operation(
        operation,
        1m,
        () => run_command("check site"),
        _ => disturb(how, is_listed),
      )
      if result.exit_code == 3 {
        expect read_file("audit/audit.json") == before
        outcomes.push("nothing")
      } else {
        expect result.exit_code == 0
        [_, change] = result.stdout.lines() else panic("expected one change: {result.stdout}")
        outcomes.push(change.words().list()[..2].join(" "))
      }

      if disturbed is none { break }
      expect operation < last_operation  // So no operation is left out.
    }

    // A build that was finished before the read is audited. One that's replaced after it stands.
    outcomes.dedup()
    start = if how is :rebuilt | :overwritten { "fixed #2, " } else { "" }
    expect outcomes.join(", ") == "{start}nothing, fixed #1"
  })
}

test "wherever a folder is swapped in during a read, its page fixes nothing" {
  last_operation = 120
  with_machine(() => {
    audit_build([("blog/a.html", barn)])
    var exit_codes = List<Int>()
    for operation in 1..=last_operation {
      write_file("staging/a.html", mended_barn)
      rebuild([("blog/a.html", barn)])
      (result, disturbed) = sim.pause_at_file_operation(
        operation,
        1m,
        () => run_command("check site"),
        _ => {
          wait(10ms)
          wipe("site/blog")
          rename("staging", "site/blog")
        },
      )
      expect output_of("list").contains("open        #1")
      exit_codes.push(result.exit_code)
      if disturbed is none { break }
      expect operation < last_operation  // So no operation is left out.
    }

    exit_codes.dedup()
    expect exit_codes == [3, 0]
  })
}

test "a removed element's number doesn't pass to one that was beside it all along" {
  (removed, other) = each(
    ("<img src=a.jpg>", "<img src=b.jpg title=B>"),
    ("<form>News <input name=email> No spam</form>", "<form>Hi <input name=email title=B></form>"),
  )
  with_machine(() => {
    audit_build([("a.html", "<h1>Farm</h1>{removed}{other}")])
    audit_build([("a.html", "<h1>Farm</h1>{other}")])
    audit_build([("a.html", "<h1>Farm</h1>{other.replace(" title=B", "")}")])
    expect output_of("report").starts_with("Build 3, 1 page: 1 new, 0 returned, 0 fixed")
  })
}

test "a fixed row names the element that had the problem" {
  with_machine(() => {
    audit_build([("a.html", barn)])
    audit_build([("a.html", mended_barn.replace("barn.jpg", "shed.jpg"))])
    expect output_of("report").lines()[1]
      == `  fixed       #1 a.html:1 image "barn.jpg" has no description`
  })
}

const redirect = `<meta http-equiv="refresh" content="0; url=/new/">`

test "a page that has moved is absent, and isn't fixed" {
  with_machine(() => {
    audit_build([("a.html", barn)])
    rebuild([("a.html", redirect), ("b.html", "{redirect}<img src=logo.png>")])
    expect output_of("check site") == """
      Build 2, 0 pages: 0 new, 0 returned, 0 fixed, 1 absent
        absent      #1 a.html:1 image "barn.jpg" has no description
        skipped     a.html: it's a redirect

      """
  })
}

type Version = failing | mended | moved(was_failing: Bool) | removed
type Versions = List<Version> where it.size <= 6

fn Version.pages(self) -> List<(Str, Str)> {
  match self {
    :failing => [("a.html", barn)]
    :mended => [("a.html", mended_barn)]
    :moved(true) => [("a.html", `<meta http-equiv=refresh content="0;url=b"><img src=barn.jpg>`)]
    :moved(false) => [("a.html", redirect)]
    :removed => []
  }
}

test "in any history, a redirect is as good as no page, but for a row while a finding is unfixed" (
  versions: Versions,
) {
  with_machine(() => {
    var reports = List<Text>(), is_unfixed = false
    for version in versions {
      rebuild(if version is :moved(_) { [] } else { version.pages() })
      without = output_of("check site --audit without")
      rebuild(version.pages())
      if version is :failing | :mended { is_unfixed = version is :failing }
      has_row = version is :moved(_) and is_unfixed
      reports.push(without + if has_row { "  skipped     a.html: it's a redirect\n" } else { "" })
      expect output_of("check site") == reports.last()
      expect output_of("list --all") == output_of("list --all --audit without")
    }

    for index, report in reports { expect output_of("report {index + 1}") == report }
  })
}

test "feeds that are written after the marker aren't blamed on the pages" {
  with_machine(() => {
    rebuild([("blog/a.html", barn)])
    wait(10ms)
    for path in ["site/blog/feed.xml", "site/sitemap.xml"] { write_file(path, "") }
    reason = "the folder blog may have moved since .build-complete was written"
    expect run_command("check site")
      == refusal(3, "no finished build: {reason}, so write the marker again")
  })
}

test "a chmod of the last build's list doesn't vouch for a half-written page" {
  with_machine(() => {
    whole = `<h1>Barn</h1><img src="barn.jpg">`
    write_file("site/a.html", whole)
    write_file("site/.build-complete", list_of([("a.html", whole)]))
    expect output_of("check site").contains("1 new")
    write_file("site/a.html", "<h1>Barn</h1>")
    wait(10ms)
    set_mode("site/.build-complete", 0x1b4)
    expect run_command("check site") == refusal(
      3,
      `no finished build: "a.html" is different from what's listed in .build-complete`,
    )
    expect output_of("list").contains("open        #1")
  })
}

// sha256sum printed this for `farm`, and for a compressed copy of the barn's page.
const farm_list = """
  489b4e21ffac736ef0308125dbb9e6c901110159d5f2accd3a5a8a81ae7234f3  ./barn.html
  cba06b5736faf67e54b07b561eae94395e774c517a7d910a54369e1263ccfbd4  ./barn.html.gz
  ab0d1319ff29d23f9d13994d231223622da82f956d3bdeb1042c872e6d6aca4b *farm/plan.html
  c9c24b0c0bab04b3db3d8baf746daad8643c098fde7245e540e68bb94d4eebc5  search.html

  """

const farm: List<(Text, Text)> = [
  ("barn.html", "<h1>Barn</h1>\n<p>Our barn <img src=\"barn.jpg\">\n"),
  ("farm/plan.html", "<h1>Farm</h1>\n<h2 role=\"none\">Sale</h2>\n<h3>Fields</h3>\n"),
  (
    "search.html",
    "<h1>Search</h1>\n<form><label for=\"q\"><i aria-hidden=\"true\">search</i></label>\n"
      + "<input id=\"q\" name=\"q\"></form>\n",
  ),
]

fn write_in(folder: Str, files: [(Text, Text)]) {
  for (path, contents) in files {
    wait(10ms)
    write_file("{folder}/{path}", contents)
  }
}

fn audit_farm() {
  write_in("first", [(".build-complete", farm_list)])
  write_in("first", farm)
  _ = output_of("check first --settle 20ms")
}

test "a build that isn't what its marker lists changes nothing, and the message says why" {
  (half, extra): ((Text, Text), (Text, Text)) =
    (("barn.html", "<h1>Barn</h1>\n"), ("extra.HTM", "<p>Extra <img src=\"extra.jpg\">\n"))
  with_machine(() => {
    audit_farm()
    write_in("half", [half, farm[1], farm[2]])
    write_in("wiped", [farm[0], farm[2]])
    write_in("more", farm + [extra])
    for (folder, reason) in [
      ("half", `"barn.html" is different from what's listed in`),
      ("wiped", `"farm/plan.html" is missing, but is listed in`),
      ("more", `"extra.HTM" isn't listed in`),
    ] {
      write_in(folder, [(".build-complete", farm_list)])
      expect run_command("check {folder} --settle 20ms")
        == refusal(3, "no finished build: {reason} .build-complete")
    }

    expect output_of("list") == """
      After build 1: 3 open, 0 unconfirmed, 0 absent, 0 fixed
        open        #1 barn.html:2 image "barn.jpg" has no description
        open        #2 farm/plan.html:3 heading "Fields" skips from level 1 to 3
        open        #3 search.html:3 field "q" has no label

      """
  })
}

test "a list that's cut short is refused by its line's number" {
  with_machine(() => {
    cut = "{farm_list[..64]}  barn.html\nab0d1319ff29d23f9d13"
    write_in("site", [farm[0], (".build-complete", cut)])
    reason = "line 2 of .build-complete isn't in the form that sha256sum prints"
    expect run_command("check site --settle 20ms") == refusal(3, "no finished build: {reason}")
  })
}

test "a plain marker may follow a list, and only an immediate redirect hides its page" {
  moved = `<!DOCTYPE html><title>Moved</title><META HTTP-EQUIV="Refresh" CONTENT="0;URL='/new/'">`
  fallback = `<noscript><meta http-equiv="refresh" content="0; url=/plain/"></noscript>`
  delayed = `<meta http-equiv="refresh" content="5; url=/">`
  with_machine(() => {
    audit_farm()
    write_in("second", [
      ("barn.html", "{moved}\n<h1>Redirecting</h1><img src=\"logo.png\">\n"),
      ("farm/plan.html", farm[1].1.replace("<h3>", `<h3 role="presentation">`)),
      ("search.html", fallback + farm[2].1.replace("</i>", "</i> Find")),
      ("thanks.html", "{delayed}<h1>Thanks</h1>\n<img src=\"wave.gif\">\n"),
      (".build-complete", "build 42\n"),
    ])
    _ = output_of("check second --settle 20ms")
    expect output_of("list --all") == """
      After build 2: 1 open, 0 unconfirmed, 1 absent, 2 fixed
        absent      #1 barn.html:2 image "barn.jpg" has no description
        fixed       #2 farm/plan.html:3 heading "Fields" skips from level 1 to 3
        fixed       #3 search.html:3 field "q" has no label
        open        #4 thanks.html:2 image "wave.gif" has no description

      """
  })
}

const logo = "<header><img src=/logo.png></header>"
const mended_logo = "<header><img src=/logo.png alt=Farm></header>"

test "a group is listed as fixed only once all of its findings are" {
  with_machine(() => {
    audit_build([("a.html", logo), ("b.html", logo)])
    wording = `G1 image "/logo.png" has no description`
    for (source, row) in [
      (logo, "open        {wording}: 1 open, 1 fixed"),
      (mended_logo + barn, "unconfirmed {wording}: 1 unconfirmed, 1 fixed"),
      (redirect, "absent      {wording}: 1 absent, 1 fixed"),
      (mended_logo, "fixed       {wording}: 2 fixed"),
    ] {
      audit_build([("a.html", mended_logo), ("b.html", source)])
      expect output_of("list --grouped --all").lines()[1] == "  {row}"
      expect output_of("list --grouped").contains("G1") == not row.starts_with("fixed")
    }
  })
}

test "a grouped report has a row for each way in which a group's findings changed" {
  with_machine(() => {
    audit_build([("a.html", "<input>"), ("b.html", logo), ("c.html", logo), ("d.html", logo)])
    rebuild([("a.html", "<p>"), ("b.html", mended_logo), ("c.html", mended_logo), ("d.html", "")])
    second = output_of("check site --grouped")
    expect second == """
      Build 2, 3 pages: 0 new, 0 returned, 3 fixed, 1 absent
        fixed       G1 image "/logo.png" has no description: 2 of 3
        fixed       #1 a.html:1 field "input" has no label
        absent      G1 image "/logo.png" has no description: 1 of 3
        skipped     d.html: it's empty

      """
    expect output_of("report --grouped") == second

    audit_build([("e.html", logo.replace("/logo", "logo"))])
    expect output_of("report 1 --grouped") == """
      Build 1, 4 pages: 4 new, 0 returned, 0 fixed
        new         G1 image "logo.png" has no description: 3 of 4
        new         #1 a.html:1 field "input" has no label

      """
  })
}

test "a group is shown with all of its findings, and each of them names it" {
  with_machine(() => {
    audit_build([("a.html", logo), ("b.html", logo), ("c.html", barn)])
    _ = output_of("comment 2 Urgent --by ann")
    audit_build([("a.html", mended_logo), ("b.html", logo)])
    expect output_of("show G1") == """
        open        G1 image "/logo.png" has no description: 1 open, 1 fixed
        fixed       #1 a.html:1 image "/logo.png" has no description
        open        #2 b.html:1 image "/logo.png" has no description (1 comment)

      """
    expect output_of("show 1").contains("  status      fixed\n  group       G1\n  inside  ")
    expect not output_of("show 3").contains("group")
  })
}

test "a group that isn't there is an error, and a misspelled one is a wrong command line" {
  with_machine(() => {
    expect run_command("show G1") == refusal(1, "no build has been audited in audit")
    audit_build([("a.html", logo), ("b.html", logo)])
    for name in ["G0", "G2", "G9"] {
      expect run_command("show {name}") == refusal(1, "there's no group {name}")
      expect run_command("comment {name} Hi --by ann") == refusal(1, "there's no group {name}")
    }

    for name in ["G", "g1", "G-1", "G1x", "G99999999999999999999"] {
      expect run_command("show {name}").exit_code == 2
    }
  })
}

test "a finding shows its own comments and then its group's, but a row counts only its own" {
  with_machine(() => {
    audit_build([("a.html", logo + barn), ("b.html", logo + barn)])
    expect output_of("comment G1 'Name the farm.\nKeep it short.' --by ann") == ""
    audit_build([("c.html", logo)])
    _ = output_of("comment 5 'Here too' --by bo")
    _ = output_of("comment G1 Agreed --by cy")
    expect output_of("show 5") == """
      #5 c.html:1 image "/logo.png" has no description
        status      open
        group       G1
        inside      header
        new         in build 2
        comment     by bo
                    > Here too
        comment     by ann on G1
                    > Name the farm.
                    > Keep it short.
        comment     by cy on G1
                    > Agreed

      """
    expect run_command("show 5").stdout.contains(" UTC on G1\n")
    expect output_of("show G1") == """
        open        G1 image "/logo.png" has no description: 1 open, 2 absent (2 comments)
        absent      #1 a.html:1 image "/logo.png" has no description
        absent      #3 b.html:1 image "/logo.png" has no description
        open        #5 c.html:1 image "/logo.png" has no description (1 comment)
        comment     by ann
                    > Name the farm.
                    > Keep it short.
        comment     by cy
                    > Agreed

      """
    expect not output_of("show G2").contains("comment")
    expect output_of("report 1 --grouped").lines()[1].ends_with(": 2 of 3 (2 comments)")
  })
}

// Builds a site in a folder, under a list.
fn check_listed(folder: Str, pages: [(Str, Str)], options: Str = "") {
  build_in(folder, pages, is_listed: true)
  _ = output_of("check {folder} --settle 20ms {options}")
}

// Returns a page of a site whose template has a picture at the top, and a search box at the bottom.
fn templated(picture: Str, body: Str, field: Str? = none) -> Text {
  footer = if field is some(naming) { "<footer><input name=\"q\"{naming}></footer>" } else { "" }
  "<header><img {picture}></header><main>{body}</main>{footer}\n"
}

test "a template's problems are followed as groups through three builds" {
  (lambs, home) = (`<h1>Lambs</h1><img src="cover.jpg">`, `<h1>Home</h1><img src="cover.jpg">`)
  (far, near) = (`src="../logo.png"`, `src="logo.png"`)
  (described, labeled) = (` alt="Farm"`, ` aria-label="Search"`)
  with_machine(() => {
    check_listed("one", [
      ("blog/a.html", templated(far, lambs, "")),
      ("index.html", templated(near, home, "")),
      ("shop.html", templated(`src="/logo.png"`, `<h1>Shop</h1><input name="q">`)),
    ])
    expect output_of("list --grouped") == """
      After build 1: 8 open, 0 unconfirmed, 0 absent, 0 fixed
        open        G1 image "../logo.png" has no description: 3 open
        open        G2 field "q" has no label: 2 open
        open        #2 blog/a.html:1 image "cover.jpg" has no description
        open        #5 index.html:1 image "cover.jpg" has no description
        open        #8 shop.html:1 field "q" has no label

      """
    expect output_of("comment G1 'Use the name of the farm' --by ann") == ""

    mended_home = home.replace(`.jpg"`, `.jpg" alt="A field"`)
    check_listed(
      "two",
      [
        ("blog/a.html", templated(far + described, lambs, labeled)),
        ("index.html", templated(near + described, mended_home, labeled)),
        ("news.html", templated(near, "<h1>News</h1>")),
      ],
      "--grouped",
    )
    counts = "1 open, 1 unconfirmed, 1 absent, 1 fixed"
    expect output_of("list --grouped --all") == """
      After build 2: 2 open, 1 unconfirmed, 2 absent, 4 fixed
        open        G1 image "logo.png" has no description: {counts} (1 comment)
        fixed       G2 field "q" has no label: 2 fixed
        open        #2 blog/a.html:1 image "cover.jpg" has no description
        fixed       #5 index.html:1 image "cover.jpg" has no description
        absent      #8 shop.html:1 field "q" has no label

      """

    mended_lambs = lambs.replace(`.jpg"`, `.jpg" alt="Lambs"`)
    icon = `<span id="icon"><i aria-hidden="true">search</i></span>`
    with_icon = mended_home.replace("</h1>", "</h1>{icon}")
    news = `<h1>News</h1><h2 aria-hidden="true">More</h2><h3>Sale</h3>`
    check_listed("three", [
      ("blog/a.html", templated(far + described, mended_lambs, labeled)),
      ("index.html", templated(near + described, with_icon, ` aria-labelledby="icon"`)),
      ("news.html", templated(near + described, news)),
    ])
    expect output_of("list --grouped") == """
      After build 3: 2 open, 0 unconfirmed, 2 absent, 6 fixed
        absent      G1 image "../logo.png" has no description: 1 absent, 3 fixed (1 comment)
        open        G2 field "q" has no label: 1 open, 1 fixed
        absent      #8 shop.html:1 field "q" has no label
        open        #10 news.html:1 heading "Sale" skips from level 1 to 3

      """
    expect run_command("show G3") == refusal(1, "there's no group G3")
  })
}

// The release before groups wrote this. It didn't keep an image's address.
const ungrouped_layout = """
  \{"findings":[\{"page":"a.html","place":\{"check":"image_description","subject":"logo.png",
  "parents":"","title":"","before":"","after":"","slot":0,"twin":0},"is_lost":false,"line":1,
  "problem":"has no description","status":"open","comments":[]},
  \{"page":"blog/b.html","place":\{"check":"image_description","subject":"../logo.png",
  "parents":"","title":"","before":"","after":"","slot":0,"twin":0},"is_lost":false,"line":1,
  "problem":"has no description","status":"open","comments":[]}],
  "builds":[\{"time":"2027-01-07T14:51:52.152507Z",
  "marker":\{"inode":9978282,"size":0,"changed":"1799319711943181730"},"page_count":2,"skipped":[],
  "changes":[\{"number":1,"kind":"new"},\{"number":2,"kind":"new"}]}],
  "present_pages":["a.html","blog/b.html"],"bystanders":\{}}
  """

test "an older audit has no groups until its next build" {
  with_machine(() => {
    write_file("audit/audit.json", ungrouped_layout)
    _ = output_of("comment 1 Hi --by ann")
    expect output_of("list --grouped") == output_of("list")
    expect run_command("show G1") == refusal(1, "there's no group G1")
    audit_build([("a.html", "<img src=logo.png>"), ("blog/b.html", "<img src=../logo.png>")])
    expect output_of("report 1 --grouped").lines()[1..]
      == [`  new         G1 image "logo.png" has no description: 2 of 2`]
  })
}

test "an audit that groups a finding it doesn't have is damaged" {
  with_machine(() => {
    audit_build([("a.html", logo), ("b.html", logo)])
    write_file(
      "audit/audit.json",
      (read_file("audit/audit.json") else "").replace("[2,1]", "[3,1]"),
    )
    result = run_command(each("list --grouped", "check site"))
    expect result.exit_code == 1 and result.stderr.contains("can't use audit/audit.json")
  })
}

const about = "<h1>About</h1>\n<img src=\"logo.png\">\n<h4>Staff</h4>\n"
const front = "<h1>Farm</h1>\n<img src=\"logo.png\">\n<h3>Sale</h3>\n<input name=\"q\">\n"
const small_site: List<(Str, Str)> = [("about.html", about), ("index.html", front)]

test "a check is left out for one run, and its problems are new in the next" {
  with_machine(() => {
    check_listed("one", small_site, "--without heading")
    expect output_of("list") == """
      After build 1, without heading: 3 open, 0 unconfirmed, 0 absent, 0 fixed
        open        #1 about.html:2 image "logo.png" has no description
        open        #2 index.html:2 image "logo.png" has no description
        open        #3 index.html:4 field "q" has no label

      """
    expect output_of("show 3").contains("  under       Sale\n")

    mended = about.replace(`.png"`, `.png" alt="Hill Farm"`)
    check_listed("two", [("about.html", mended), ("index.html", front)])
    expect output_of("list --all --grouped") == """
      After build 2: 4 open, 0 unconfirmed, 0 absent, 1 fixed
        open        G1 image "logo.png" has no description: 1 open, 1 fixed
        open        #3 index.html:4 field "q" has no label
        open        #4 about.html:3 heading "Staff" skips from level 1 to 4
        open        #5 index.html:3 heading "Sale" skips from level 1 to 3

      """
    expect output_of("report 1").lines()[0]
      == "Build 1, 2 pages, without heading: 3 new, 0 returned, 0 fixed"
  })
}

test "two checks can be left out, in either order" {
  with_machine(() => {
    check_listed("one", small_site, "--without {each("heading,image", "image,heading")}")
    expect output_of("list --grouped") == """
      After build 1, without image and heading: 1 open, 0 unconfirmed, 0 absent, 0 fixed
        open        #1 index.html:4 field "q" has no label

      """
  })
}

test "any other value of --without is a wrong command line, which records nothing" {
  value = each(
    "contrast",
    "image,field,heading",
    "",
    ",",
    "image,",
    "image,image",
    "image,field,image",
    "image,contrast",
    "Image",
    "image, field",
    "image_description",
  )
  with_machine(() => {
    rebuild(small_site)
    result = run_command("{each("check", "watch")} site --without '{value}'")
    expect result.exit_code == 2 and result.stdout == ""
    expect result.stderr.contains("image, field or heading")
    expect read_file("audit/audit.json") is none
  })
}

test "--without gives the three names when its value is missing too" {
  with_machine(() => {
    result = run_command("check site --without {each("", "--grouped", "-image")}")
    expect result == run_command("check site --without contrast")
  })
}

test "a recorded build isn't audited again because --without differs" {
  options = ["", "--without image", "--without field,heading"]
  with_machine(() => {
    rebuild(small_site, is_listed: each(false, true))
    first = output_of("check site {each(options)}")
    saved = read_file("audit/audit.json")
    for option in options { expect output_of("check site {option}") == first }
    expect read_file("audit/audit.json") == saved
  })
}

test "leaving out a check doesn't fix its earlier findings, but hiding the heading that skips does" {
  with_machine(() => {
    audit_build([("about.html", about)])
    listed = output_of("list")
    hidden = about.replace("<h4>", "<h4 aria-hidden=true>")
    rebuild([("about.html", each(about, hidden[..]))])
    expect output_of("check site --without heading")
      == "Build 2, 1 page, without heading: 0 new, 0 returned, 0 fixed\n"
    expect output_of("list") == listed.replace("build 1", "build 2, without heading")

    audit_build([("about.html", hidden)])
    expect output_of("report") == """
      Build 3, 1 page: 0 new, 0 returned, 1 fixed
        fixed       #2 about.html:3 heading "Staff" skips from level 1 to 4

      """
  })
}

test "an older audit's pictures aren't grouped by their names while images are left out" {
  with_machine(() => {
    write_file("audit/audit.json", ungrouped_layout.replace("../logo.png", "logo.png"))
    pages = [("a.html", "<img src=logo.png>"), ("blog/b.html", "<img src=logo.png>")]
    check_listed("one", pages, "--without image")
    check_listed("two", pages)
    expect run_command("show G1") == refusal(1, "there's no group G1")
  })
}

const with_barn = "<header><h1>Farm</h1><img src=barn.jpg><p>Welcome</p></header>\n"
const visit = "<main><h2>Visit</h2>PICTURE<p>Open daily</p></main>\n"

const swapped_farm = "<header><h1>Farm</h1><img src=cow.jpg><p>Welcome</p></header>\n"
  + visit.replace("PICTURE", "<img src=barn.jpg>")

const short_form = "<form>Adults <input name=qty[]><br>\n<button>Book</button></form>\n"
const long_form = short_form.replace("<button>", "Children <input name=qty[]><br>\n<button>")
const apples = "<h2>Apples</h2><p>Crisp.</p><img src=soon.png>\n<p>Call us to order.</p>\n"

const both_fruits =
  apples.replace("<p>Call", "<h2>Pears</h2><p>Soft.</p><img src=soon.png>\n<p>Call")

test "numbers and comments stay put through a swap and removals, and an icon's alt fixes nothing" {
  search = "<label for=q><i class=icon-search></i></label><input id=q>"
  with_machine(() => {
    audit_build([
      ("farm.html", with_barn + visit.replace("PICTURE", "<img src=cow.jpg>")),
      ("form.html", long_form),
      ("fruit.html", both_fruits),
      ("search.html", search),
    ])
    expect output_of("comment 1 'Say that the barn is red' --by ann") == ""
    audit_build([
      ("farm.html", swapped_farm),
      ("form.html", short_form),
      ("fruit.html", apples),
      ("search.html", search.replace("<i ", "<i alt=Search ")),
    ])
    expect output_of("list --all") == """
      After build 2: 5 open, 2 unconfirmed, 0 absent, 0 fixed
        open        #1 farm.html:2 image "barn.jpg" has no description (1 comment)
        open        #2 farm.html:1 image "cow.jpg" has no description
        open        #3 form.html:1 field "qty[]" has no label
        unconfirmed #4 form.html:2 field "qty[]" has no label
        open        #5 fruit.html:1 image "soon.png" has no description
        unconfirmed #6 fruit.html:2 image "soon.png" has no description
        open        #7 search.html:1 field "q" has no label

      """
  })
}

test "what's added or takes an old place is new, and only a picture's alt fixes a field" {
  search = "<label for=q><img src=s.png alt=''></label><input id=q>"
  toggle = "<label><input type=checkbox name=c ALT><span></span></label>\n"
    + "<span id=n ALT></span><input name=town aria-labelledby=n>"
  with_machine(() => {
    audit_build([
      ("farm.html", with_barn + visit.replace("PICTURE", "")),
      ("form.html", short_form),
      ("fruit.html", apples),
      ("search.html", search),
      ("toggle.html", toggle.replace("ALT", "")),
    ])
    audit_build([
      ("farm.html", swapped_farm),
      ("form.html", long_form),
      ("fruit.html", both_fruits),
      ("search.html", search.replace("''", "Search")),
      ("toggle.html", toggle.replace("ALT", "alt=Words")),
    ])
    expect output_of("list --all") == """
      After build 2: 8 open, 0 unconfirmed, 0 absent, 1 fixed
        open        #1 farm.html:2 image "barn.jpg" has no description
        open        #2 form.html:1 field "qty[]" has no label
        open        #3 fruit.html:1 image "soon.png" has no description
        fixed       #4 search.html:1 field "q" has no label
        open        #5 toggle.html:1 field "c" has no label
        open        #6 toggle.html:2 field "town" has no label
        open        #7 farm.html:1 image "cow.jpg" has no description
        open        #8 form.html:2 field "qty[]" has no label
        open        #9 fruit.html:2 image "soon.png" has no description

      """
  })
}
