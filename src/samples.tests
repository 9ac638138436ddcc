// Pages that many tests use, and what the program sees in a page.
import ./checks { Check }
import ./findings { Page, Pages }
import ./outline
import ./places { Place }

pub const barn = "<p>Barn <img src=barn.jpg>"
pub const mended_barn = "<p>Barn <img src=barn.jpg alt=Red>"
pub const logo = "<header><img src=/logo.png></header>"
pub const mended_logo = "<header><img src=/logo.png alt=Farm></header>"
pub const redirect = `<meta http-equiv="refresh" content="0; url=/new/">`

pub fn places_in(source: Str) -> List<Place> {
  places.inspect(outline.parse(source)).map(element => copy element.place)
}

// `sources` has each page's path and its HTML.
pub fn pages_of(sources: [(Text, Text)], left_out: [Check] = []) -> Pages {
  Map.of(
    sources,
    ((path, source)) => (copy path, Page(places.inspect(outline.parse(source), left_out))),
  )
}
