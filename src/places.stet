// Describes each checked element by what it is and what surrounds it.
import codec
import json { Json }
import sha256
import ./addresses
import ./checks { Check, Verdict }
import ./outline { Node, Outline }

// All that an element is recognized by in a later build. A line number must never go in here.
pub data Place {
  check: Check,
  name: Text,     // an image's file, a field's name or a heading's text
  parents: Text,  // the elements that it's in, such as "main > form#signup > p"
  heading: Text,  // what heads its section, list item or row
  // The nearest text on each side, within the smallest element around it that has other text. So
  // a card's picture is known by that card's words, and not by those of the card beside it.
  before: Text,
  after: Text,
  slot: Size = 0,      // how many earlier elements have these surroundings
  twin: Size = 0,      // how many of those have this name too
  rank: Rank? = none,  // none if no other element on the page has this name
}

// Saved audits have older names for two of the fields.
pub Place is Json {
  name as "subject"
  heading as "title"
}

// An element's position among the page's `count` elements with its name, of which `twins` have
// its surroundings.
pub data Rank { index: Size, count: Size, twins: Size }

// A choice of a place's parts to compare.
pub data Parts {
  name: Bool = false,
  parents: Bool = false,
  heading: Bool = false,
  before: Bool = false,
  after: Bool = false,
  slot: Bool = false,
  twin: Bool = false,
}

// Returns a key that's the same for places that have the same check and these parts in common.
pub fn Place.only(self, parts: Parts) -> Place {
  Place {
    check: @check,
    name: if parts.name { @name } else { "" },
    parents: if parts.parents { @parents } else { "" },
    heading: if parts.heading { @heading } else { "" },
    before: if parts.before { @before } else { "" },
    after: if parts.after { @after } else { "" },
    slot: if parts.slot { @slot } else { 0 },
    twin: if parts.twin { @twin } else { 0 },
  }
}

// Two places that differ at most in their slots and ranks, which change whenever another element
// is put beside them or given their name.
pub spec fn is_alike(a: Place, b: Place) -> Bool {
  Place { ..a, slot: 0, rank: none } == Place { ..b, slot: 0, rank: none }
}

pub spec fn are_namesakes(a: Place, b: Place) -> Bool { a.check == b.check and a.name == b.name }

// An element that was checked. `problem` is none if it passed.
pub data Element {
  place: Place,
  line: Int,
  problem: Text?,
  // A failing image's, if it's relative. Its name can't be resolved, as that may be abridged or
  // be an id.
  relative_address: Text? = none,
}

// These keep a place small, and keep distant edits from changing it.
const clue_bytes = 80
const max_parents = 6

// Checks a page, and returns its images, fields and headings in order, apart from those whose check
// is left out. The rest are described just as they would be otherwise.
pub fn inspect(page: Outline, left_out: [Check] = []) -> List<Element> {
  // Even identical elements have different places, so each can be recognized.
  claim every at, element in result {
    every other in 0..at { not is_alike(result[other].place, element.place) }
  }

  claim every element in result { not left_out.has(element.place.check) }

  enclosures = find_enclosures(page)
  var elements = List<Element>()
  var slots = Map<Place, Size>(), twins = Map<Place, Size>()
  for verdict in take checks.judge(page) {
    invariant every element in elements {
      element.place.rank is none
        and twins.get(Place { ..element.place, slot: 0, twin: 0 }) is some(count)
        and element.place.twin < count
    }

    if left_out.has(verdict.check) { continue }
    node = page.nodes[verdict.node]
    around = enclosures[verdict.node]
    var place = Place {
      check: verdict.check,
      name: "",
      parents: parents_of(page, node),
      heading: heading_of(page, around.item, verdict.heading),
      before: text_before(page, node, around.wider),
      after: text_after(page, node, around.wider),
    }

    slot = count_in(edit slots, place)
    place.name = name_of(page, node, verdict.check)
    place.twin = count_in(edit twins, place)
    place.slot = slot
    relative_address = relative_address_of(node, verdict)
    elements.push(Element { place, line: node.line, problem: verdict.problem, relative_address })
  }

  add_ranks(edit elements, twins)
  elements
}

// Elements are namesakes if they have the same check and the same name.
pub type NamesakeKey = (Check, Text)

pub fn Place.namesake_key(self) -> NamesakeKey { (@check, @name) }

fn add_ranks(edit elements: List<Element>, twins: Map<Place, Size>) {
  claim elements.size == (old elements).size
    and every at, element in elements { is_alike(element.place, (old elements)[at].place) }

  var counts = Map<NamesakeKey, Size>()
  indexes = elements.map(element => count_in(edit counts, element.place.namesake_key()))
  for at, index in indexes {
    edit place = elements[at].place
    count = counts[place.namesake_key()]
    if count == 1 { continue }
    place.rank = Rank { index, count, twins: twins[Place { ..place, slot: 0, twin: 0 }] }
  }
}

// Counts one more of something, and returns how many came before it.
fn count_in<K: Key + Copy + Owned>(edit counts: Map<K, Size>, key: K) -> Size {
  edit count = counts.get_or_insert(key, 0)
  count += 1
  count - 1
}

// Two of a node's ancestors: the nearest that has more text than it, and the nearest that's an
// item in a collection and has some text.
data Enclosure { wider: Size? = none, item: Size? = none }

fn find_enclosures(page: Outline) -> List<Enclosure> {
  var enclosures = List.filled(page.nodes.size, Enclosure {})
  for index, node in page.nodes {
    at = node.parent else continue
    parent = page.nodes[at]
    is_item = parent.tag.name is "li" | "tr" | "article" | "fieldset" | "details"
    enclosures[index] = Enclosure {
      wider: if parent.text_count() > node.text_count() { at } else { enclosures[at].wider },
      item: if is_item and parent.text_count() > 0 { at } else { enclosures[at].item },
    }
  }

  enclosures
}

fn text_before(page: Outline, node: Node, wider: Size?) -> Text {
  start = if wider is some(at) { page.nodes[at].text_start } else { 0 }
  copy (page.texts[start..node.text_start].last() else return "").last_bytes(clue_bytes)
}

fn text_after(page: Outline, node: Node, wider: Size?) -> Text {
  end = if wider is some(at) { page.nodes[at].text_end } else { page.texts.size }
  copy (page.texts[node.text_end..end].first() else return "").first_bytes(clue_bytes)
}

// An item's first words head it, until it has a heading of its own.
fn heading_of(page: Outline, item: Size?, heading: Size?) -> Text {
  if item is some(at) and not (heading is some(latest) and latest > at) {
    return copy page.texts[page.nodes[at].text_start].first_bytes(clue_bytes)
  }

  page.text_of(page.nodes[heading else return ""], clue_bytes)
}

// Classes are left out, because many tools generate new ones in each build.
fn parents_of(page: Outline, node: Node) -> Text {
  var names = List<Text>(), next = node.parent
  while next is some(at) and names.size < max_parents {
    parent = page.nodes[at]
    name = parent.tag.name.first_bytes(clue_bytes)
    id = parent.attribute("id").first_bytes(clue_bytes)
    names.push(if id.is_empty() { "{name}" } else { "{name}#{id}" })
    next = parent.parent
  }

  names.reversed().join(" > ")
}

// A fix shouldn't change the name, so it leaves out an image's description and a heading's
// level, and has a field's id only as a last resort.
fn name_of(page: Outline, node: Node, check: Check) -> Text {
  match check {
    :image_description => abridge(without_version(address_of(node) else first_of(node, ["id"])))
    :field_label => {
      name = first_of(node, ["name", "placeholder", "id", "type"])
      is_choice = checks.input_type(node) is "radio" | "checkbox"
      value = single_spaced(node.attribute("value"))
      abridge(if is_choice and not value.is_empty() { "{name}={value}" } else { name })
    }
    :heading_order => page.text_of(node, clue_bytes)
  }
}

// Returns the first of these attributes that isn't blank, or else the element's name.
fn first_of(node: Node, attributes: [Str]) -> Text {
  for name in attributes {
    value = node.attribute(name)
    if not value.is_empty() { return single_spaced(value) }
  }

  copy node.tag.name
}

fn single_spaced(text: Str) -> Text { text.words().list().join(" ") }

// Returns an image's address, without the white space that a browser would ignore in it.
fn address_of(node: Node) -> Text? {
  names = ["data-src", "src", "srcset", "href"]
  name = try names.first_where(name => not node.attribute(name).is_empty())
  written = node.attribute(name)
  if name == "srcset" { return copy (try written.words().first()).trim_suffix(",") }

  address = written.replace("\n", "").replace("\r", "")
  address.words().list().join(if address.contains(";base64,") { "" } else { " " })
}

fn relative_address_of(node: Node, verdict: Verdict) -> Text? {
  if verdict.check is not :image_description or verdict.problem is none { return none }
  address = try address_of(node)
  if addresses.is_relative(address) { copy without_version(address) } else { none }
}

// A query after a picture's file name, as in logo.png?v=42, only defeats caches. After anything
// else, as in thumbnail?id=42, it may choose the picture.
fn without_version(address: Str) -> Str {
  (file, _) = address.cut('?')
  (_, extension) = file.cut_last('.')
  is_picture =
    (extension else "").lower_ascii() is "png" | "jpg" | "jpeg" | "gif" | "svg" | "webp" | "avif"
  if is_picture { file } else { address }
}

// Long addresses, such as data: URLs, often differ only near their ends.
fn abridge(text: Str) -> Text {
  if text.size <= clue_bytes { return copy text }
  "{text.first_bytes(clue_bytes)}…{codec.hex(sha256.sha256(text)[..8])}"
}
