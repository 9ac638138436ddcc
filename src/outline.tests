// Draws each element as its parent, its name and the texts that it holds.
fn sketch(source: Str) -> Text {
  page = parse(source)
  page.nodes
    .map(node => {
      parent = if node.parent is some(index) { "{page.nodes[index].tag.name}>" } else { "" }
      "{parent}{node.tag.name}({page.texts[node.text_start..node.text_end].join("|")})"
    })
    .join(" ")
}

test "elements nest, and hold their text" {
  expect sketch("<div>a<p>b <img> c</p></div>d") == "div(a|b|c) div>p(b|c) p>img()"
  expect sketch("<svg><path/><g/></svg><div/>a") == "svg() svg>path() svg>g() div(a)"
}

test "end tags that may be left out make no difference" {
  expect sketch("<ul><li>a<ul><li>b</ul><li><p>c<p>d</ul>")
    == sketch("<ul><li>a<ul><li>b</li></ul></li><li><p>c</p><p>d</p></li></ul>")
  expect sketch("<table><tr><td>a<td>b<tr><th>c</table>d") == sketch(
    "<body><table><tbody><tr><td>a</td><td>b</td></tr><tr><th>c</th></tr></tbody></table>d"
  )
  expect sketch("<dl><dt>a<dd>b</dl><p>c<h2>d</h3>e") == "dl(a|b) dl>dt(a) dl>dd(b) p(c) h2(d)"
}

test "a stray end tag closes nothing" {
  expect sketch("<div></span>a<table><tr><td></div>b</table>c</div>")
    == "div(a|b|c) div>table(b) table>tr(b) tr>td(b)"
}

test "spaces, comments and references don't split or change a text" {
  expect parse("<p>\n fish &amp;<!-- x -->\r\n\tchips </p>&nbsp;").texts == ["fish & chips"]
}

test "scripts, templates, titles and choices aren't text" {
  expect sketch("<title>a</title><script><img></script><template><p>b<img></template>c")
    == "title() script()"
  expect sketch("<label><select><option>a</select></label>") == "label() label>select()"
  expect parse("<svg><title>a</title></svg>").texts == ["a"]
}

test "an element has the line that its tag starts on" {
  source = "<p>a\r\n<!--\n--><img\nsrc=a>\n\n<br>"
  expect parse(source).nodes.map(node => node.line) == [1, 3, 6]
}

table Piece | markup: Str {
  text      | "a "
  paragraph | "<p>"
  item      | "<li>"
  grid      | "<table>"
  cell      | "<td>"
  picture   | "<svg>"
  template  | "<template>"
  end_p     | "</p>"
  end_grid  | "</table>"
  end_inert | "</template>"
  cut_off   | "<img alt=\""
}

test "in any tag soup, a parent comes first and holds its children's text" (pieces: List<Piece>) {
  page = parse(pieces.map(piece => piece.markup).join(""))
  for index, node in page.nodes {
    expect node.text_start <= node.text_end <= page.texts.size
    parent = node.parent else continue
    expect parent < index
    expect page.nodes[parent].text_start <= node.text_start
    expect node.text_end <= page.nodes[parent].text_end
  }
}

test "an element's text is joined, and cut between characters" {
  page = parse("<h1>a <b>b</b> éé</h1>")
  expect page.text_of(page.nodes[0], 99) == "a b éé"
  expect page.text_of(page.nodes[0], 7) == "a b é"
}

test "an element that has ended hides nothing after it, whatever special meaning its name has" {
  name = each(textless + barriers + ignored + ["template", "title", "svg", "math"])
  markup =
    each("<NAME></NAME>", "<svg><NAME></NAME></svg>", "<svg><NAME/></svg>", "<math><NAME/></math>")
  page = parse("{markup.replace("NAME", name)}<img>Barn")
  expect page.nodes.last()?.tag.name == "img" and page.texts == ["Barn"]
}
