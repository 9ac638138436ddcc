// The three accessibility checks. Each gives a verdict on every element that it applies to, since
// the elements that pass help to tell the failing ones apart.
import unicode
import ./outline { Node, Outline }

pub table Check     | label: Str {
  image_description | "image"
  field_label       | "field"
  heading_order     | "heading"
}

// `node` is an index in the outline. `problem` ends a sentence about the element, and is none if
// the element passes. `heading` is the last earlier node that looks like one, whatever its role.
pub data Verdict { node: Size, check: Check, problem: Text?, heading: Size? }

// Returns the verdicts in the page's order.
pub fn judge(page: Outline) -> List<Verdict> {
  names = Names.of(page)
  var verdicts = List<Verdict>(), previous_level: Int? = none, heading: Size? = none
  for index, node in page.nodes {
    if is_image(node) {
      problem: Text? = if names.describes_image(index) { none } else { "has no description" }
      verdicts.push(Verdict { node: index, check: :image_description, problem, heading })
    } else if is_field(node) {
      problem: Text? = if names.labels_field(index) { none } else { "has no label" }
      verdicts.push(Verdict { node: index, check: :field_label, problem, heading })
    } else if heading_level(node) is some(level) {
      if not is_presentational(node) and not is_aria_hidden(node) {
        problem = skip(previous_level, level)
        verdicts.push(Verdict { node: index, check: :heading_order, problem, heading })
        previous_level = level
      }

      heading = index
    }
  }

  verdicts
}

fn role(node: Node) -> Text {
  (node.attribute("role").words().first() else "").lower_ascii()
}

fn is_presentational(node: Node) -> Bool { role(node) is "presentation" | "none" }

// Returns "" for an element that isn't an input.
pub fn input_type(node: Node) -> Text {
  if node.tag.name != "input" { return "" }
  written = node.attribute("type")
  if written.is_empty() { "text" } else { written.lower_ascii() }
}

fn is_image(node: Node) -> Bool {
  node.tag.name == "img" or is_image_control(node) or role(node) == "img"
}

// An image that can be clicked is never just decoration.
fn is_image_control(node: Node) -> Bool {
  input_type(node) == "image" or (node.tag.name == "area" and node.tag.get("href") is not none)
}

fn is_field(node: Node) -> Bool {
  node.tag.name is "input" | "select" | "textarea"
    and input_type(node) is not "hidden" | "submit" | "reset" | "button" | "image"
}

fn can_have_label(node: Node) -> Bool {
  node.tag.name is "input" | "select" | "textarea" | "button" | "meter" | "output" | "progress"
    and input_type(node) != "hidden"
}

fn heading_level(node: Node) -> Int? {
  tag_level: Int? = match node.tag.name {
    "h1" | "h2" | "h3" | "h4" | "h5" | "h6" => node.tag.name[1..].to_int()
    else => none
  }

  if tag_level is none and role(node) != "heading" { return none }
  if node.attribute("aria-level").to_int() is some(level) and level >= 1 { return level }
  tag_level else 2  // This is ARIA's default.
}

// A page's first heading may have any level, and a later one may go at most one level deeper.
fn skip(previous_level: Int?, level: Int) -> Text? {
  previous = try previous_level
  if level - 1 > previous { "skips from level {previous} to {level}" } else { none }
}

fn says_something(node: Node, attribute: Str) -> Bool {
  not unicode.trim(node.attribute(attribute)).is_empty()
}

// A screen reader ignores the alt of anything else, and of a picture that's marked as decoration.
fn can_have_alt(node: Node) -> Bool {
  node.tag.name == "area"
    or input_type(node) == "image"
    or (node.tag.name == "img" and not is_presentational(node))
}

fn has_text_alternative(node: Node) -> Bool {
  (says_something(node, "alt") and can_have_alt(node)) or says_something(node, "aria-label")
}

fn is_aria_hidden(node: Node) -> Bool { node.attribute("aria-hidden").lower_ascii() == "true" }

// Returns whether each element has words, apart from those in an aria-hidden element inside it and
// those of a list's options.
fn find_unhidden_words(page: Outline) -> List<Bool> {
  var found = List.filled(page.nodes.size, false)
  var own_texts = page.nodes.map(node => node.text_count())
  for index, node in reverse page.nodes {
    if own_texts[index] > 0 or has_text_alternative(node) { found[index] = true }
    parent = node.parent else continue
    own_texts[parent] -= node.text_count()
    if found[index] and not is_aria_hidden(node) and not page.nodes[parent].is_textless() {
      found[parent] = true
    }
  }

  found
}

// What a page's elements say about each other.
type Names {
  page: read Outline,
  by_id: Map<Text, Size> = Map(),  // the first element with each id
  has_words: List<Bool>,           // whether a screen reader finds anything to say in each element
  labeled: Set<Size> = Set(),      // the elements that a <label> with words belongs to
  titled: Set<Size> = Set(),       // the elements that have a <title> with words as a child
}

fn Names.of(page: Outline) -> Names {
  var names = Names { page, has_words: find_unhidden_words(page) }
  var first_control: List<Size?> = List.filled(page.nodes.size, none)

  // Going backward, each element is complete before its parent is reached.
  for index, node in reverse page.nodes {
    if node.tag.get("id") is some(id) and not id.is_empty() { names.by_id[id] = index }
    if can_have_label(node) { first_control[index] = index }
    parent = node.parent else continue
    if node.tag.name == "title" and node.text_count() > 0 { names.titled.add(parent) }
    if first_control[index] is some(control) { first_control[parent] = control }
  }

  for index, node in page.nodes {
    if node.tag.name != "label" or not names.has_words[index] { continue }
    target = if node.tag.get("for") is some(id) {
      names.by_id.get(id)
    } else {
      first_control[index]
    }

    if target is some(control) { names.labeled.add(control) }
  }

  names
}

// Any element can be named in these ways.
fn Names.has_name(self, node: Node) -> Bool {
  says_something(node, "aria-label")
    or says_something(node, "title")
    or node.attribute("aria-labelledby")
      .words()
      .any(id => { @by_id.get(id) is some(index) and @has_words[index] })
}

fn Names.labels_field(self, index: Size) -> Bool {
  @labeled.has(index) or @has_name(@page.nodes[index])
}

fn Names.describes_image(self, index: Size) -> Bool {
  node = @page.nodes[index]
  if @has_name(node) { return true }
  if is_image_control(node) { return says_something(node, "alt") }
  if is_aria_hidden(node) { return true }
  match node.tag.name {
    "img" => says_something(node, "alt") or node.tag.get("alt") == "" or is_presentational(node)
    "svg" => @titled.has(index)
    else => false
  }
}
