// Helpers for tests that follow an audit through a history of builds.
import system { FileTime }
import ./audit { Audit }
import ./builds { Build, Stamp }
import ./checks { Check }
import ./samples { pages_of }

// Builds have the same marker if they have the same `serial`.
pub fn build_of(serial: Int, sources: [(Text, Text)], left_out: [Check] = []) -> Build {
  marker = Stamp { inode: 1, size: 0, changed: FileTime.from_seconds(serial) }
  Build { marker, pages: pages_of(sources, left_out), skipped: [], left_out: copy left_out }
}

// Records another build.
pub fn record(edit audit: Audit, sources: [(Text, Text)], left_out: [Check] = []) {
  audit.record(build_of(audit.builds.size, sources, left_out), Moment.epoch())
}

// These are few and similar, so that findings are often alike, renamed and moved.
pub table Part | markup: Str {
  logo         | "<p>Farm <img src=/logo.png></p>"
  near_logo    | "<p>Farm <img src=logo.png></p>"
  far_logo     | "<p>Farm <img src=../logo.png></p>"
  mended_logo  | "<p>Farm <img src=/logo.png alt=Farm></p>"
  boxed_logo   | "<div>Farm <img src=/logo.png></div>"
  search       | "<p>Find <input name=q></p>"
  renamed      | "<p>Find <input name=logo.png></p>"
}

pub table PageName | path: Str {
  home             | "index.html"
  shop             | "shop.html"
  post             | "blog/a.html"
  other_post       | "blog/b.html"
}

pub type DrawnSite = Map<PageName, List<Part>>

pub fn sources_of(site: DrawnSite) -> List<(Text, Text)> {
  site.map((name, parts) => ("{name.path}", parts.map(part => part.markup).join("\n")))
}
