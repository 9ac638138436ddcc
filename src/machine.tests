// Helpers for tests that run the real program on a simulated machine.
import io
import server/scenarios { main_host, wait, write_file }

pub const barn = "<p>Barn <img src=barn.jpg>"
pub const mended_barn = "<p>Barn <img src=barn.jpg alt=Red>"

pub fn wipe(folder: Path) {
  main_host().run_function(() => io.remove_tree(folder) catch e { panic("{e}") })
}

pub fn rename(from: Path, to: Path) {
  main_host().run_function(() => io.rename(from, to) catch e { panic("{e}") })
}

// Writes the pages and then the marker, as a site generator does.
pub fn build_in(folder: Str, pages: [(Str, Str)]) {
  wait(10ms)
  for (path, source) in pages { write_file("{folder}/{path}", source) }
  write_file("{folder}/.build-complete", "")
}

pub fn rebuild(pages: [(Str, Str)]) {
  wipe("site")
  build_in("site", pages)
}

// Leaves out the times, which all fall in the simulation's first day.
pub fn without_times(output: Str) -> Text {
  var rest = output, text = ""
  while rest.cut_text(" at 2027-") is (before, some(after)) {
    text.add(before)
    rest = after["03-01 09:00 UTC".size..]
  }

  text + rest
}
