// These tests run the real main on a simulated machine.
import server/scenarios { CommandResult, check_all_or_nothing, read_file, run_command, write_file }
import ./machine { barn, build_in, mended_barn, rebuild, without_times }

with scenarios

fn with_tool(scene: fn()) { scenarios.run(main, autostart: false, scene) }

// Runs a command that has to succeed.
fn output_of(arguments: Str) -> Text {
  result = run_command(arguments)
  expect result.stderr == "" and result.exit_code == 0
  without_times(result.stdout)
}

fn refusal(exit_code: Int, message: Str) -> CommandResult {
  CommandResult { exit_code, stderr: "findings: {message}\n" }
}

test "each build yields its new, fixed and returned problems" {
  with_tool(() => {
    rebuild([("a.html", barn), ("b.html", "<h1>Shop</h1>\n<h3>Buy</h3>\n<input name=size>")])
    expect output_of("check site") == """
      Build 1, 2 pages: 3 new, 0 returned, 0 fixed
        new         #1 a.html:1 image "barn.jpg" has no description
        new         #2 b.html:2 heading "Buy" skips from level 1 to 3
        new         #3 b.html:3 field "size" has no label

      """

    rebuild([("a.html", mended_barn), ("b.html", "")])
    expect output_of("check site") == """
      Build 2, 1 page: 0 new, 0 returned, 1 fixed, 2 absent
        fixed       #1 a.html:1 image "barn.jpg" has no description
        absent      #2 b.html:2 heading "Buy" skips from level 1 to 3
        absent      #3 b.html:3 field "size" has no label
        skipped     b.html: it's empty

      """

    rebuild([("a.html", "\n\n{barn}"), ("b.html", "<h1>Shop</h1><h2>Buy</h2><input name=size>")])
    third = output_of("check site")
    expect third == """
      Build 3, 2 pages: 0 new, 1 returned, 1 fixed
        returned    #1 a.html:3 image "barn.jpg" has no description
        fixed       #2 b.html:2 heading "Buy" skips from level 1 to 3

      """
    expect output_of("check site") == third
  })
}

test "an unfinished build isn't audited" {
  with_tool(() => {
    write_file("site/a.html", barn)
    expect run_command("check site")
      == refusal(3, `no finished build: "site" has no .build-complete`)
    expect read_file("audit/audit.json") is none
  })
}

test "the marker and the audit's folder can be chosen" {
  with_tool(() => {
    write_file("site/a.html", barn)
    write_file("site/DONE", "")
    expect output_of("check site --marker DONE --audit clients/farm").contains("1 new")
    expect read_file("clients/farm/audit.json") is not none
    expect run_command("check site --marker ../DONE").exit_code == 2
    expect run_command("check site --audit site/audit")
      == refusal(1, "the audit can't be kept inside the site, where a rebuild would wipe it")
  })
}

test "a damaged audit is left alone" {
  with_tool(() => {
    rebuild([("a.html", barn)])
    write_file("audit/audit.json", `{"findings":[`)
    result = run_command("check site")
    expect result.exit_code == 1 and result.stderr.contains("can't use audit/audit.json")
    expect read_file("audit/audit.json") == `{"findings":[`
  })
}

test "a page can't forge a line or drive the terminal" {
  with_tool(() => {
    rebuild([("a\n.html", "<img src='&#27;[2J'>")])
    expect output_of("check site").lines()[1]
      == "  new         #1 a\u{fffd}.html:1 image \"\u{fffd}[2J\" has no description"
  })
}
