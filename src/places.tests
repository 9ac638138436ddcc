import ./samples { places_in }

fn names(source: Str) -> List<Text> {
  inspect(outline.parse(source)).map(element => element.place.name)
}

test "an element is described by what surrounds it" {
  source = "<h1>Team</h1>\n<main id=top class=x1><p>Meet <a><img src=ann.jpg></a> Ann</p></main>"
  place = Place {
    check: :image_description,
    name: "ann.jpg",
    parents: "main#top > p > a",
    heading: "Team",
    before: "Meet",
    after: "Ann",
  }

  expect inspect(outline.parse(source))[1]
    == Element { place, line: 2, problem: "has no description", relative_address: "ann.jpg" }
}

test "an item's place doesn't depend on the items beside it" {
  row = "<tr><td>Bo</td><td><a><img src=edit.png> Edit</a></td></tr>"
  alone = places_in("<table>{row}</table>")[0]
  expect places_in("<table>{row.replace("Bo", "Ann")}{row}<tr><td>Cy</table>")[1]
    == Place { ..alone, rank: Rank { index: 1, count: 2, twins: 1 } }
  expect alone.heading == "Bo" and alone.before == "" and alone.after == "Edit"
}

test "a heading inside an item heads what follows it" {
  expect places_in("<article>Today<img><h2>News</h2><img></article>").map(place => place.heading)
    == ["Today", "Today", "News"]
}

test "elements with the same surroundings are counted, whether or not they pass" {
  expect places_in("<img src=a alt=A><img src=b><input><img src=a>")
      .map(place => (place.slot, place.twin))
    == [(0, 0), (1, 0), (0, 0), (2, 1)]
}

test "a name is a file, a field's name or a heading's text" {
  expect names(`<img src=a.PNG?v=7><img src=thumb?id=7><img src=blank.gif data-src=b.jpg><img>`)
    == ["a.PNG", "thumb?id=7", "b.jpg", "img"]
  expect names(`<input id=x name=q value=1><input type=radio name=size value=s><select>`)
    == ["q", "size=s", "select"]
  expect names("<h2>Our <em>prices</em></h2>") == ["Our prices"]
}

test "long addresses are shortened, and stay different" {
  long = "data:".repeat(100)
  found = names("<img src={long}a><img src={long}b>")
  expect found[0] != found[1] and found[0].size < 100
}

// In each piece, ~ marks where a line could break without changing the page.
table Piece | markup: Str {
  image     | "<img~ src=a.png~>"
  described | "<img~ src=a.png ~alt=A>"
  field     | "<input~ placeholder='your ~name'>"
  label     | "<label>"
  words     | "two ~words"
  title     | "<h1>~Title~</h1>"
  deep      | "<h4>Deep ~down</h4>"
  item      | "<li>"
  paragraph | "<p>"
  box       | "<div ~id=box>"
  end_box   | "</div>"
}

table Gap | markup: Str {
  nothing | ""
  line    | "\n"
  windows | "\r\n\r\n\t  "
  comment | "<!--\n<img>\n-->"
}

test "moving lines changes no place and no verdict" (pieces: List<(Gap, Piece, Bool)>) {
  var tight = "", loose = ""
  for (gap, piece, is_wrapped) in pieces {
    tight.add(" {piece.markup.replace("~", "")}")
    loose.add(" {gap.markup}{piece.markup.replace("~", if is_wrapped { "\n  " } else { "" })}")
  }

  expect inspect(outline.parse(loose)).map(element => Element { ..element, line: 1 })
    == inspect(outline.parse(tight))
}

// Every attribute that can name an element. ~ marks where a formatter may wrap and indent, and ^
// where a browser ignores a bare line break.
table Named   | markup: Str {
  file        | `<img src="~photos/^our ^barn.j^pg?v=1~">`
  lazy_file   | `<img data-src="~photos/^barn.jpg~">`
  inline_file | `<img src="data:image/png;base64,~iVBO~Rw0K^Ggo=">`
  file_set    | `<img srcset="~small.jpg ~1x~,~large.jpg ~2x">`
  link        | `<area href="~rooms/^kitchen.html">`
  id          | `<span role=img id="~stars~">`
  name        | `<input name="~your ~name~">`
  placeholder | `<input placeholder="~Your ~name~">`
  choice      | `<input type=radio name=size value="~Extra ~large~">`
}

test "wherever an attribute's lines break, its element has the same place" (
  named: Named,
  breaks: [Bool; 8],
  is_windows: Bool,
) {
  newline = if is_windows { "\r\n" } else { "\n" }
  var wrapped = "", marks = 0
  for char in named.markup.chars {
    if char is not '~' | '^' {
      wrapped.push_char(char)
      continue
    }

    if breaks[marks] {
      wrapped.add(if char == '~' { "{newline}\t " } else { "{newline}" })
    }

    marks += 1
  }

  expect places_in(wrapped) == places_in(named.markup.replace("~", "").replace("^", ""))
}

test "hiding a heading or taking its role away doesn't move the elements below it" {
  source = "<h2>A</h2><p>Photo <img src=a></p><h2>B</h2><p>Photo <img src=a></p>"
  expect places_in(source.replace("<h2>", each("<h2 role=none>", "<h2 aria-hidden=true>")))
    == places_in(source).filter(place => place.check is :image_description)
}

test "leaving a check out changes nothing about the other checks' elements" {
  // The second heading and the second field count as images, whether or not those are checked.
  page = outline.parse("""
    <h1>Farm</h1><img src=a><input name=a><h2 role=img>Map</h2><input name=a role=img>
    <h3>a</h3><img src=a><img src=a alt=A><label><img src=b alt=Find><input name=a></label>
    """)
  left_out = [each(Check.all), each(Check.all)]
  expect inspect(page, left_out)
    == inspect(page).filter(element => not left_out.has(element.place.check))
}
