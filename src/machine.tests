// Runs the real program on a simulated machine, for watcher.tests and the tests in end_to_end/.
import codec
import file_details
import io
import sha256
import server/scenarios { CommandResult, main_host, run_command, wait, write_file }
import ./main

pub fn with_machine(scene: fn()) { scenarios.run(main.main, autostart: false, scene) }

pub fn wipe(folder: Path) {
  main_host().run_function(() => io.remove_tree(folder) catch e { panic("{e}") })
}

pub fn rename(from: Path, to: Path) {
  main_host().run_function(() => io.rename(from, to) catch e { panic("{e}") })
}

pub fn set_mode(path: Path, mode: Int) {
  main_host().run_function(() => file_details.chmod(path, mode) catch e { panic("{e}") })
}

// Returns what sha256sum prints for these pages.
pub fn list_of(pages: [(Str, Str)]) -> Text {
  pages.map(((path, source)) => "{codec.hex(sha256.sha256(source))}  ./{path}\n").join("")
}

// Writes the pages and then the marker, as a site generator does.
pub fn build_in(folder: Str, pages: [(Str, Str)], is_listed: Bool = false) {
  wait(10ms)
  for (path, source) in pages { write_file("{folder}/{path}", source) }
  write_file("{folder}/.build-complete", if is_listed { list_of(pages) } else { "" })
}

pub fn rebuild(pages: [(Str, Str)], is_listed: Bool = false) {
  wipe("site")
  build_in("site", pages, is_listed)
}

// Leaves out the times, which all fall in the simulation's first day.
pub fn without_times(output: Str) -> Text {
  var rest = output, text = ""
  while rest.cut_text(" at 2027-") is (before, some(after)) {
    text.add(before)
    rest = after["03-01 09:00 UTC".size..]
  }

  text + rest
}

// Runs a command that has to succeed.
pub fn output_of(arguments: Str) -> Text {
  result = run_command(arguments)
  expect result.stderr == "" and result.exit_code == 0
  without_times(result.stdout)
}

pub fn refusal(exit_code: Int, message: Str) -> CommandResult {
  CommandResult { exit_code, stderr: "findings: {message}\n" }
}

pub fn audit_build(pages: [(Str, Str)]) {
  rebuild(pages)
  _ = output_of("check site")
}

// Builds a site in a folder, under a list.
pub fn check_listed(folder: Str, pages: [(Str, Str)], options: Str = "") {
  build_in(folder, pages, is_listed: true)
  _ = output_of("check {folder} --settle 20ms {options}")
}
