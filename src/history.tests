// Helpers for tests that follow an audit through a history of builds.
import system { FileTime }
import ./audit { Audit }
import ./checks { Check }
import ./findings { Page, Pages }
import ./outline
import ./places
import ./site { Build, Stamp }

pub fn record(edit audit: Audit, sources: [(Text, Text)], left_out: [Check] = []) {
  var pages = Pages()
  for (path, source) in sources {
    pages[path] = Page(places.inspect(outline.parse(source), left_out))
  }

  marker = Stamp { inode: 1, size: 0, changed: FileTime.from_seconds(audit.builds.size) }
  audit.record(Build { marker, pages, skipped: [], left_out: copy left_out }, Moment.epoch())
}

// These are few and similar, so that findings are often alike, renamed and moved.
pub table Part | markup: Str {
  logo         | "<p>Farm <img src=/logo.png></p>"
  near_logo    | "<p>Farm <img src=logo.png></p>"
  far_logo     | "<p>Farm <img src=../logo.png></p>"
  mended_logo  | "<p>Farm <img src=/logo.png alt=Farm></p>"
  boxed_logo   | "<div>Farm <img src=/logo.png></div>"
  search       | "<p>Find <input name=q></p>"
  renamed      | "<p>Find <input name=logo.png></p>"
}

pub table PageName | path: Str {
  home             | "index.html"
  shop             | "shop.html"
  post             | "blog/a.html"
  other_post       | "blog/b.html"
}

pub type DrawnSite = Map<PageName, List<Part>>

pub fn sources_of(site: DrawnSite) -> List<(Text, Text)> {
  site.map((name, parts) => ("{name.path}", parts.map(part => part.markup).join("\n")))
}
