// Returns the problems on a page, in order.
fn problems(source: Str) -> List<Text> {
  judge(outline.parse(source)).filter_map(verdict => verdict.problem)
}

test "an image with a description, or one that's marked as decoration, passes" {
  source = each(
    `<img alt="A barn">`,
    `<IMG ALT="">`,
    `<img alt>`,
    `<img title="A barn">`,
    `<img aria-label="A barn">`,
    `<img aria-labelledby="gone caption"><p id=caption><b>A barn</b></p>`,
    `<img role=presentation>`,
    `<img aria-hidden=true>`,
    `<input type=image alt=Search>`,
    `<area href=a alt=Kitchen><area>`,
    `<svg role=img><title>A chart</title></svg>`,
    `<svg role=img><defs></defs><title>A chart</title></svg>`,
    `<!-- <img> --><script>"<img>"</script><template><img></template>`,
  )
  expect problems(source) == []
}

test "any other image has no description" {
  source = each(
    `<img src=barn.jpg>`,
    `<img alt=" &nbsp;">`,
    `<img data-alt="A barn" aria-label="" aria-hidden=false>`,
    `<img aria-labelledby=caption><p id=caption> </p><p id=caption>A barn</p>`,
    `<div hidden><img></div>`,
    `<input type=IMAGE alt="">`,
    `<area href=a alt="">`,
    `<svg role=img></svg><svg><title>Another chart</title></svg>`,
    `<span role=img>*</span>`,
    `<svg><template/></svg><img>`,
  )
  expect problems(source) == ["has no description"]
}

test "a field with a label passes, and so does one that needs none" {
  source = each(
    `<label for=a>Name</label><input id=a>`,
    `<textarea id=a></textarea><label for=a><img alt=Name></label>`,
    `<label>Name <input type=hidden><span><input></span></label>`,
    `<select aria-label=Size></select>`,
    `<p id=a>Name</p><input aria-labelledby=a>`,
    `<label for=a aria-hidden=true>Name</label><input id=a>`,
    `<p id=a aria-hidden=true>Name</p><input aria-labelledby=a>`,
    `<input title=Name>`,
    `<input type=hidden><input type=Submit><input type=reset><input type=button>`,
  )
  expect problems(source) == []
}

test "any other field has no label" {
  source = each(
    `<input placeholder=Name>`,
    `<label>Name</label><input>`,
    `<label for=b>Name</label><input id=a>`,
    `<label for=b>Name <input id=a></label>`,
    `<label for="">Name</label><input id="">`,
    `<label for=a> </label><input id=a>`,
    `<label for=a>Name</label><input id=a><input id=a>`,
    `<label>Name <input><input></label>`,
    `<label><select><option>Small</select></label>`,
    `<label><textarea>Hello</textarea></label>`,
    `<label><svg aria-hidden=TRUE><title>Find</title></svg><input></label>`,
    `<input aria-labelledby=gone>`,
  )
  expect problems(source) == ["has no label"]
}

test "a heading may go one level deeper, or any number back" {
  expect problems("<h1>a</h1><h2>b</h2><h3>c</h3><h1>d</h1>") == []
  expect problems("<h3>a</h3><h4>b</h4>") == []
  expect problems("<h1>a</h1><h3>b</h3><h3>c</h3><h2>d</h2><h6>e</h6>")
    == ["skips from level 1 to 3", "skips from level 2 to 6"]
}

test "ARIA can make a heading, or change its level" {
  expect problems("<h1>a</h1><p role=heading>b</p><h5 aria-level=3>c</h5>") == []
  expect problems("<h1>a</h1><p role=heading aria-level=4>b</p>") == ["skips from level 1 to 4"]
  expect problems("<h1 aria-level=9223372036854775807>a</h1><h6 aria-level=-1>b</h6>") == []
}

table SvgChild | markup: Str {
  title        | "<title>A chart</title>"
  shape        | "<path/>"
  definitions  | "<defs><style>a</style></defs>"
  titled_group | "<g><title>A bar</title></g>"
  words        | "<text>2027</text>"
}

test "an SVG is described just when it has a title of its own, wherever that is" (
  children: List<SvgChild>,
) {
  source = "<svg role=img>{children.map(child => child.markup).join("")}</svg>"
  expect problems(source).is_empty() == children.has(:title)
}

test "an icon's hidden word doesn't label a field" {
  expect problems(`<label for="q"><i aria-hidden="true">search</i></label><input id="q">`)
    == ["has no label"]
}

test "a hidden word names nothing through aria-labelledby" {
  icon = `<span id="icon"><i aria-hidden="true">search</i></span>`
  expect problems(`<input aria-labelledby="icon"><img aria-labelledby="icon">` + icon)
    == ["has no label", "has no description"]
}

test "an alt on an icon, a checkbox or a span doesn't label a field" {
  source = each(
    `<label for="q"><i class="icon-search" alt="Search"></i></label><input id="q">`,
    `<label><input type="checkbox" name="c" alt="Dark mode"><span></span></label>`,
    `<span id="n" alt="Town"></span><input name="town" aria-labelledby="n">`,
  )
  expect problems(source) == ["has no label"]
}

type LabelPart = word | picture | named_icon | open(is_hidden: Bool) | close
type Tie = by_for | by_nesting | by_labelledby | span_by_labelledby

test "a label names its field just when some of its words aren't hidden" (
  parts: List<LabelPart>,
  tie: Tie,
) {
  var markup = "", spans = List<Bool>(), is_heard = false
  for part in parts {
    match part {
      :word => markup.add("Find")
      :picture => markup.add("<img alt=Find>")
      :named_icon => markup.add("<i aria-label=Find></i>")
      :open(is_hidden) => {
        markup.add("<span aria-hidden={is_hidden}>")
        spans.push(is_hidden)
      }
      :close => if spans.pop() is not none { markup.add("</span>") }
    }

    if part is :word | :picture | :named_icon and not spans.has(true) { is_heard = true }
  }

  markup.add("</span>".repeat(spans.size))
  source = match tie {
    :by_for => "<label for=q>{markup}</label><input id=q>"
    :by_nesting => "<label>{markup}<input></label>"
    :by_labelledby => "<label id=a>{markup}</label><input aria-labelledby=a>"
    :span_by_labelledby => "<span id=a>{markup}</span><input aria-labelledby=a>"
  }

  expect problems(source).is_empty() == is_heard
}

// What a screen reader does with an alt that's written at ALT.
table AltBearer   | markup: Str                                 | is_read: Bool {
  picture         | "<img src=a ALT>"                           | true
  image_button    | "<input type=IMAGE ALT>"                    | true
  roleless_button | "<input type=image role=none ALT>"          | true
  area            | "<area href=a ALT>"                         | true
  unlinked_area   | "<area ALT>"                                | true
  icon            | "<i ALT></i>"                               | false
  icon_with_role  | "<span role=img ALT></span>"                | false
  drawing         | "<svg role=img ALT><path ALT /></svg>"      | false
  checkbox        | "<input type=checkbox ALT>"                 | false
  submit_button   | "<input type=submit ALT>"                   | false
  button          | "<button type=image ALT></button>"          | false
  picture_wrapper | "<picture ALT><source ALT><img></picture>"  | false
  hidden_picture  | "<img aria-hidden=true ALT>"                | false
  decoration      | "<img role=presentation ALT>"               | false
  option_picture  | "<select><option><b><img ALT></b></select>" | false
}

test "adding alts labels a field just when a screen reader reads one of them" (
  bearers: List<AltBearer>,
  tie: Tie,
) {
  markup = bearers.map(bearer => "{bearer.markup}").join("")
  source = match tie {
    :by_for => "<input id=q ALT><label for=q ALT>{markup}</label>"
    :by_nesting => "<label ALT><input ALT>{markup}</label>"
    :by_labelledby => "<input aria-labelledby=a ALT><label id=a ALT>{markup}</label>"
    :span_by_labelledby => "<input aria-labelledby=a ALT><span id=a ALT>{markup}</span>"
  }

  // The field comes first, so that's its verdict.
  expect judge(outline.parse(source.replace("ALT", "")))[0].problem == "has no label"
  expect (judge(outline.parse(source.replace("ALT", "alt=Find")))[0].problem is none)
    == bearers.any(bearer => bearer.is_read)
}

test "aria-labelledby may name a picture itself, but no other element's alt" {
  bearer = each(AltBearer.all)
  source = "<input aria-labelledby=a>{bearer.markup.replace("ALT", "id=a alt=Find")}"

  // What's named outright is read even if it's hidden, or is in something that is.
  expect (judge(outline.parse(source))[0].problem is none)
    == (bearer.is_read or bearer is :hidden_picture | :option_picture)
}

test "a heading whose role is none doesn't bridge a skip" {
  expect problems(`<h1>a</h1><h2 role="none">b</h2><h3>c</h3>`) == ["skips from level 1 to 3"]
}

test "a hidden heading doesn't bridge a skip" {
  expect problems(`<h1>a</h1><h2 aria-hidden="true">b</h2><h3>c</h3>`)
    == ["skips from level 1 to 3"]
}

test "a heading that's only inside a hidden element is still checked" {
  expect problems("<h1>a</h1><div aria-hidden=true><h3>b</h3></div>") == ["skips from level 1 to 3"]
}

table Role      | markup: Str                     | is_ignored: Bool {
  unset         | ""                              | false
  heading       | "role=heading"                  | false
  heading_first | "role='heading none'"           | false
  no_role       | "role=none"                     | true
  presentation  | "role=' Presentation '"         | true
  with_level    | "role=none aria-level=2"        | true
  hidden        | "aria-hidden=true"              | true
  hidden_role   | "role=heading aria-hidden=TRUE" | true
  unhidden      | "aria-hidden=false"             | false
}

type Level = Int where 1 <= it <= 6

test "a page is judged as if the headings that a screen reader ignores weren't there" (
  headings: List<(Level, Role)>,
) {
  var written = "", heard = ""
  for (level, role) in headings {
    written.add("<h{level} {role.markup}>a</h{level}>")
    if not role.is_ignored { heard.add("<h{level}>a</h{level}>") }
  }

  expect problems(written) == problems(heard)
}
