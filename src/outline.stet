// Turns a page's HTML into its elements and its text, with how they nest.
//
// This isn't all of a browser's tree building. It closes the elements whose end tags may be left
// out, so that a minified page has the same outline as a tidy one, but doesn't repair misnested
// tags.
import html
import unicode
import ./redirects

// One element. It holds the page's texts from `text_start` up to `text_end`.
pub data Node { tag: html.Tag, line: Int, parent: Size?, text_start: Size, text_end: Size }

// `nodes` is in the page's order, so a parent comes before its children. `texts` has each run of
// text between two tags that isn't blank, with single spaces between its words.
pub data Outline { nodes: List<Node> = [], texts: List<Text> = [], is_redirect: Bool = false }

pub fn Node.text_count(self) -> Int { @text_end - @text_start }

// Returns an attribute's value without the space around it, or "" if it's missing.
pub fn Node.attribute(self, name: Str) -> Str { (@tag.get(name) else "").trim() }

// Returns the first `max_bytes` of the text in an element.
pub fn Outline.text_of(self, node: Node, max_bytes: Size) -> Text {
  var joined = ""
  for text in @texts[node.text_start..node.text_end] {
    if joined.size >= max_bytes { break }
    if not joined.is_empty() { joined.add(" ") }
    joined.add(text.first_bytes(max_bytes))
  }

  copy joined.first_bytes(max_bytes)
}

pub fn parse(source: Str) -> Outline {
  var builder = Builder {}, tokens = html.tokenizer(source)
  var line = 1, counted = 0
  loop {
    line += source.bytes[counted..tokens.position].count(byte => byte == '\n')
    counted = tokens.position
    match take (tokens.next() else break) {
      :start(tag) => builder.start(tag, line)
      :end(name) => builder.end(name)
      :text(text) => builder.pending_text.add(text)
      :comment(_) => {}
    }
  }

  builder.flush_text()
  builder.close_from(0)
  take builder.outline
}

const headings: List<Text> = ["h1", "h2", "h3", "h4", "h5", "h6"]

// What's written inside these isn't part of the text around them.
const textless: List<Text> = ["script", "style", "select", "textarea", "datalist", "iframe"]

pub fn Node.is_textless(self) -> Bool { textless.has(@tag.name) }

// A tag inside one of these can't close an element outside it, unless it's a part of a table.
const barriers: List<Text> = ["table", "td", "th", "caption", "object"]

// A start tag named in `starts` closes the outermost element in `closes` that's open inside the
// innermost of `scope`.
data ImpliedEnd { starts: List<Text>, closes: List<Text>, scope: List<Text> }

const implied_ends: List<ImpliedEnd> = [
  ImpliedEnd { starts: ["li"], closes: ["li"], scope: ["ul", "ol", "menu"] },
  ImpliedEnd { starts: ["dt", "dd"], closes: ["dt", "dd"], scope: ["dl"] },
  ImpliedEnd { starts: ["td", "th"], closes: ["td", "th", "caption"], scope: ["table"] },
  ImpliedEnd { starts: ["tr"], closes: ["tr", "td", "th", "caption"], scope: ["table"] },
  ImpliedEnd { starts: block_tags, closes: ["p"], scope: barriers + ["button"] },
]

const block_tags: List<Text> = headings + [
  "address", "article", "aside", "blockquote", "dd", "details", "dialog", "div", "dl", "dt",
  "fieldset", "figcaption", "figure", "footer", "form", "header", "hgroup", "hr", "li", "main",
  "menu", "nav", "ol", "p", "pre", "search", "section", "summary", "table", "ul",
]

// No check looks at these, and most may be left out without changing the page.
const ignored: List<Text> = [
  "html", "head", "body", "thead", "tbody", "tfoot", "colgroup", "option", "optgroup",
]

type Builder {
  outline: Outline = Outline {},
  open: List<Size> = [],  // the nodes that haven't been closed, outermost first
  // Where each name is in `open`, so that a deeply nested page doesn't make every tag slow.
  depths: Map<Text, List<Size>> = Map(),
  pending_text: Text = "",
  template_depth: Int = 0,  // What's in a template isn't part of the page.
  // A noscript lasts until its own end tag, even if a tag inside it closes its parent.
  is_in_noscript: Bool = false,
}

fn Builder.start(edit self, take tag: html.Tag, line: Int) {
  @flush_text()
  is_foreign = tag.foreign or tag.name is "svg" | "math"
  is_empty = html.is_void(tag.name) or (is_foreign and tag.is_self_closing)
  if tag.name == "template" and not is_empty { @template_depth += 1 }
  if @template_depth > 0 or ignored.has(tag.name) { return }
  if tag.name == "noscript" and not is_empty { @is_in_noscript = true }
  if not @is_in_noscript and redirects.is_redirect(tag) { @outline.is_redirect = true }

  for rule in implied_ends {
    if rule.starts.has(tag.name) { @close_within(rule.closes, rule.scope) }
  }

  parent = @open.last()
  if not is_empty {
    @depths.get_or_insert(tag.name, []).push(@open.size)
    @open.push(@outline.nodes.size)
  }

  at = @outline.texts.size
  @outline.nodes.push(Node { tag, line, parent, text_start: at, text_end: at })
}

fn Builder.end(edit self, name: Str) {
  @flush_text()
  if @template_depth > 0 {
    if name == "template" { @template_depth -= 1 }
    return
  }

  if name == "noscript" { @is_in_noscript = false }

  // Any heading's end tag closes any heading.
  depth = (if headings.has(name) { @innermost(headings) } else { @depth_of(name) }) else return
  barrier = if name is "table" | "tr" { @depth_of("table") } else { @innermost(barriers) }
  if barrier is some(limit) and depth < limit { return }
  @close_from(depth)
}

fn Builder.depth_of(self, name: Str) -> Size? { (try @depths.get(name)).last() }

fn Builder.innermost(self, names: [Text]) -> Size? {
  names.filter_map(name => @depth_of(name)).max()
}

fn Builder.close_within(edit self, names: [Text], scope: [Text]) {
  while @innermost(names) is some(depth) {
    if @innermost(scope) is some(limit) and depth < limit { return }
    @close_from(depth)
  }
}

// Closes the open element at `depth`, and all that's open inside it.
fn Builder.close_from(edit self, depth: Size) {
  for index in @open.split_off(depth) {
    edit node = @outline.nodes[index]
    node.text_end = @outline.texts.size
    _ = @depths[node.tag.name].pop()
  }
}

fn Builder.flush_text(edit self) {
  text = replace(edit @pending_text, "")
  if text.is_blank() or @template_depth > 0 or @innermost(textless) is not none { return }

  // An SVG's title describes its picture, but the page's own isn't on the page.
  if @depth_of("title") is not none and @depth_of("svg") is none { return }
  words = unicode.trim(text).words().list().join(" ")
  if not words.is_empty() { @outline.texts.push(words) }
}
