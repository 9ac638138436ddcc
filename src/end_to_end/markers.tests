// A build counts only if its marker vouches for it, and it stays still while it's read.
import sim
import server/scenarios { read_file, run_command, wait, write_file }
import ../machine {
  audit_build, build_in, list_of, output_of, rebuild, refusal, rename, set_mode, wipe, with_machine,
}
import ../samples { barn, mended_barn, redirect }

with scenarios

// sha256sum printed this for `farm`, and for a compressed copy of the barn's page.
const farm_list = """
  489b4e21ffac736ef0308125dbb9e6c901110159d5f2accd3a5a8a81ae7234f3  ./barn.html
  cba06b5736faf67e54b07b561eae94395e774c517a7d910a54369e1263ccfbd4  ./barn.html.gz
  ab0d1319ff29d23f9d13994d231223622da82f956d3bdeb1042c872e6d6aca4b *farm/plan.html
  c9c24b0c0bab04b3db3d8baf746daad8643c098fde7245e540e68bb94d4eebc5  search.html

  """

const farm: List<(Text, Text)> = [
  ("barn.html", "<h1>Barn</h1>\n<p>Our barn <img src=\"barn.jpg\">\n"),
  ("farm/plan.html", "<h1>Farm</h1>\n<h2 role=\"none\">Sale</h2>\n<h3>Fields</h3>\n"),
  (
    "search.html",
    "<h1>Search</h1>\n<form><label for=\"q\"><i aria-hidden=\"true\">search</i></label>\n"
      + "<input id=\"q\" name=\"q\"></form>\n",
  ),
]

fn write_in(folder: Str, files: [(Text, Text)]) {
  for (path, contents) in files {
    wait(10ms)
    write_file("{folder}/{path}", contents)
  }
}

fn audit_farm() {
  write_in("first", [(".build-complete", farm_list)])
  write_in("first", farm)
  _ = output_of("check first --settle 20ms")
}

type Disturbance = wiped | half_rebuilt | rebuilt | overwritten | half_overwritten

// The next build mends the other page, so a mixture of the two would fix both findings.
fn disturb(how: Disturbance, is_listed: Bool) {
  next: [(Str, Str)] = [("b.html", mended_barn), ("a.html", barn)]
  if how is :wiped | :half_rebuilt | :rebuilt { wipe("site") }
  match how {
    :wiped => {}
    :half_rebuilt | :half_overwritten => {
      wait(10ms)
      write_file("site/b.html", mended_barn)
    }
    :rebuilt | :overwritten => build_in("site", next, is_listed)
  }
}

test "an unfinished build isn't audited" {
  with_machine(() => {
    write_file("site/a.html", barn)
    expect run_command("check site")
      == refusal(3, `no finished build: "site" has no .build-complete`)
    expect read_file("audit/audit.json") is none
  })
}

test "feeds that are written after the marker aren't blamed on the pages" {
  with_machine(() => {
    rebuild([("blog/a.html", barn)])
    wait(10ms)
    for path in ["site/blog/feed.xml", "site/sitemap.xml"] { write_file(path, "") }
    reason = "the folder blog may have moved since .build-complete was written"
    expect run_command("check site")
      == refusal(3, "no finished build: {reason}, so write the marker again")
  })
}

test "a chmod of the last build's list doesn't vouch for a half-written page" {
  with_machine(() => {
    whole = `<h1>Barn</h1><img src="barn.jpg">`
    write_file("site/a.html", whole)
    write_file("site/.build-complete", list_of([("a.html", whole)]))
    expect output_of("check site").contains("1 new")
    write_file("site/a.html", "<h1>Barn</h1>")
    wait(10ms)
    set_mode("site/.build-complete", 0x1b4)
    expect run_command("check site") == refusal(
      3,
      `no finished build: "a.html" is different from what's listed in .build-complete`,
    )
    expect output_of("list").contains("open        #1")
  })
}

test "a build that isn't what its marker lists changes nothing, and the message says why" {
  (half, extra): ((Text, Text), (Text, Text)) =
    (("barn.html", "<h1>Barn</h1>\n"), ("extra.HTM", "<p>Extra <img src=\"extra.jpg\">\n"))
  with_machine(() => {
    audit_farm()
    write_in("half", [half, farm[1], farm[2]])
    write_in("wiped", [farm[0], farm[2]])
    write_in("more", farm + [extra])
    for (folder, reason) in [
      ("half", `"barn.html" is different from what's listed in`),
      ("wiped", `"farm/plan.html" is missing, but is listed in`),
      ("more", `"extra.HTM" isn't listed in`),
    ] {
      write_in(folder, [(".build-complete", farm_list)])
      expect run_command("check {folder} --settle 20ms")
        == refusal(3, "no finished build: {reason} .build-complete")
    }

    expect output_of("list") == """
      After build 1: 3 open, 0 unconfirmed, 0 absent, 0 fixed
        open        #1 barn.html:2 image "barn.jpg" has no description
        open        #2 farm/plan.html:3 heading "Fields" skips from level 1 to 3
        open        #3 search.html:3 field "q" has no label

      """
  })
}

test "a list that's cut short is refused by its line's number" {
  with_machine(() => {
    cut = "{farm_list[..64]}  barn.html\nab0d1319ff29d23f9d13"
    write_in("site", [farm[0], (".build-complete", cut)])
    reason = "line 2 of .build-complete isn't in the form that sha256sum prints"
    expect run_command("check site --settle 20ms") == refusal(3, "no finished build: {reason}")
  })
}

test "a plain marker may follow a list, and only an immediate redirect hides its page" {
  moved = `<!DOCTYPE html><title>Moved</title><META HTTP-EQUIV="Refresh" CONTENT="0;URL='/new/'">`
  fallback = `<noscript><meta http-equiv="refresh" content="0; url=/plain/"></noscript>`
  delayed = `<meta http-equiv="refresh" content="5; url=/">`
  with_machine(() => {
    audit_farm()
    write_in("second", [
      ("barn.html", "{moved}\n<h1>Redirecting</h1><img src=\"logo.png\">\n"),
      ("farm/plan.html", farm[1].1.replace("<h3>", `<h3 role="presentation">`)),
      ("search.html", fallback + farm[2].1.replace("</i>", "</i> Find")),
      ("thanks.html", "{delayed}<h1>Thanks</h1>\n<img src=\"wave.gif\">\n"),
      (".build-complete", "build 42\n"),
    ])
    _ = output_of("check second --settle 20ms")
    expect output_of("list --all") == """
      After build 2: 1 open, 0 unconfirmed, 1 absent, 2 fixed
        absent      #1 barn.html:2 image "barn.jpg" has no description
        fixed       #2 farm/plan.html:3 heading "Fields" skips from level 1 to 3
        fixed       #3 search.html:3 field "q" has no label
        open        #4 thanks.html:2 image "wave.gif" has no description

      """
  })
}

test "wherever a read is interrupted by another build, it records one whole build or nothing" {
  (how, is_listed, last_operation) = (each(Disturbance.all), each(false, true), 120)
  with_machine(() => {
    audit_build([("a.html", barn), ("b.html", barn)])
    var outcomes = List<Text>()
    for operation in 1..=last_operation {
      audit_build([("a.html", barn), ("b.html", barn)])
      before = read_file("audit/audit.json")
      rebuild([("a.html", mended_barn), ("b.html", barn)], is_listed)
      (result, disturbed) = sim.pause_at_file_operation(
        operation,
        1m,
        () => run_command("check site"),
        _ => disturb(how, is_listed),
      )
      if result.exit_code == 3 {
        expect read_file("audit/audit.json") == before
        outcomes.push("nothing")
      } else {
        expect result.exit_code == 0
        [_, change] = result.stdout.lines() else panic("expected one change: {result.stdout}")
        outcomes.push(change.words().list()[..2].join(" "))
      }

      if disturbed is none { break }
      expect operation < last_operation  // So no operation is left out.
    }

    // A build that was finished before the read is audited. One that's replaced after it stands.
    outcomes.dedup()
    start = if how is :rebuilt | :overwritten { "fixed #2, " } else { "" }
    expect outcomes.join(", ") == "{start}nothing, fixed #1"
  })
}

test "wherever a folder is swapped in during a read, its page fixes nothing" {
  last_operation = 120
  with_machine(() => {
    audit_build([("blog/a.html", barn)])
    var exit_codes = List<Int>()
    for operation in 1..=last_operation {
      write_file("staging/a.html", mended_barn)
      rebuild([("blog/a.html", barn)])
      (result, disturbed) = sim.pause_at_file_operation(
        operation,
        1m,
        () => run_command("check site"),
        _ => {
          wait(10ms)
          wipe("site/blog")
          rename("staging", "site/blog")
        },
      )
      expect output_of("list").contains("open        #1")
      exit_codes.push(result.exit_code)
      if disturbed is none { break }
      expect operation < last_operation  // So no operation is left out.
    }

    exit_codes.dedup()
    expect exit_codes == [3, 0]
  })
}
