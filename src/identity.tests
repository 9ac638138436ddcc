// These tests know which element is which, and follow each through fixes, edits and returns.
import ./audit { Audit }
import ./history

// A wrapper brings words of its own, so that fix changes an element's parents and its texts.
table Kind | failing: Str        | described: Str              | wrapped: Str {
  image    | "<img src=NAME>"    | "<img src=NAME alt=A>"      | "<a><img src=NAME alt=A>More</a>"
  field    | "<input name=NAME>" | "<input name=NAME title=A>" | "<label>Email <input name=NAME></label>"
  heading  | "<h4>NAME</h4>"     | "<h3>NAME</h3>"             | "<header><h3>NAME</h3>Today</header>"
}

type State = failing | described | wrapped | removed
type Part = name | parents | heading | before | after

// One element and its section. Each part is known by how often it has been edited.
data Section {
  owner: Text,
  name: Text,
  kind: Kind,
  state: State = :failing,
  edits: List<Part> = [],
}

fn Section.version(self, part: Part) -> Int { @edits.count(edited => edited == part) }

fn Section.markup(self) -> Text {
  element = match @state {
    :failing => @kind.failing
    :described => @kind.described
    :wrapped => @kind.wrapped
    :removed => ""
  }

  "<h2>Title {@owner} {@version(:heading)}</h2><div id=box{@version(:parents)}>"
    + "<p>Before {@owner} {@version(:before)}</p>"
    + element.replace("NAME", "{@name}{@version(:name)}")
    + "<p>After {@owner} {@version(:after)}</p></div>"
}

// This is the rule in NOTES.md.
fn Section.is_recognizable_from(self, earlier: Section) -> Bool {
  kept = Part.all.filter(part => @version(part) == earlier.version(part))
  if kept.has(:name) { kept.size > 1 } else { kept.has(:before) and kept.has(:after) }
}

// Records a build with one page. Each section has its own line, so a finding's line says whose it
// is.
fn record(edit audit: Audit, sections: [Section]) {
  record_page(edit audit, sections.map(section => section.markup()).join("\n"))
}

fn record_page(edit audit: Audit, source: Str) { history.record(edit audit, [("a", source)]) }

fn numbers_on_line(audit: Audit, line: Int) -> List<Int> {
  List.filled_by(audit.findings.size, index => index + 1).filter(number => {
    audit.findings[number - 1].status is :open and audit.findings[number - 1].line == line
  })
}

type Owner = ann | bo | cy

// What the developers do before one build.
data Round { owner: Owner, state: State, edits: List<Part>, moves_first_to_end: Bool }

test "through any fixes, edits and returns, a number stays with its element" (
  kinds: [Kind; 3],
  rounds: List<Round>,
) {
  var sections = Owner.all.map(owner => {
    Section { owner: owner.name, name: owner.name, kind: kinds[Int(owner)] }
  })

  var audit = Audit(), owners = Map<Int, Text>(), last_failures = Map<Text, (Int, Section)>()
  start = Round { owner: :ann, state: :failing, edits: [], moves_first_to_end: false }
  for round in [start] + rounds {
    for edit section in sections {
      if section.owner != round.owner.name { continue }
      section.state = round.state
      section.edits.extend(round.edits)
    }

    if round.moves_first_to_end { sections = sections[1..] + sections[..1] }
    record(edit audit, sections)
    for at, section in sections {
      numbers = numbers_on_line(audit, at + 1)
      expect numbers.size == if section.state is :failing { 1 } else { 0 }
      [number] = numbers else continue

      // A number never passes to another element, where its comments would mislead.
      expect owners.get_or_insert(number, section.owner) == section.owner
      if last_failures.get(section.owner) is some((had, earlier)) {
        if section.is_recognizable_from(earlier) { expect number == had }
      }

      last_failures[section.owner] = (number, section)
    }
  }
}

test "an element keeps its number beside a namesake, which gets its own" {
  (kind, fix) = (each(Kind.all), each(State.described, State.wrapped))
  namesake_state = each(State.failing, State.described, State.wrapped)
  part = each(Part.all)
  var sections = [
    Section { owner: "ann", name: "email", kind },
    Section { owner: "bo", name: "email", kind, state: namesake_state },
  ]

  var audit = Audit()
  record(edit audit, sections)
  sections[0].state = fix
  record(edit audit, sections)
  sections[0].edits.push(part)
  record(edit audit, sections)
  (sections[0].state, sections[1].state) = (:failing, :failing)
  record(edit audit, sections)
  expect numbers_on_line(audit, 1) == [1] and numbers_on_line(audit, 2) == [2]
}

// Each problem has the number that its element had before, and no other element has had it.
fn expect_own_numbers(audit: Audit, is_failing: [Bool], edit numbers: Map<Int, Int>) {
  for at, has_problem in is_failing {
    if not has_problem { continue }
    [number] = numbers_on_line(audit, at + 1) else panic("a problem has one finding")
    expect numbers.get_or_insert(at, number) == number
    expect numbers.count((_, given) => given == number) == 1
  }
}

// A removal is for good, since an element that appears where a lookalike was can't be told from it.
type Event = breaks | is_described | is_removed

fn State.after(self, event: Event) -> State {
  if self is :removed { return :removed }
  match event {
    :breaks => :failing
    :is_described => :described
    :is_removed => :removed
  }
}

test "whichever namesakes pass, are edited or are removed, a number stays with its element" (
  kind: Kind,
  start: [Event; 3],
  rounds: List<(Owner, Event, Part?)>,
) {
  var sections = Owner.all.map(owner => {
    Section {
      owner: owner.name,
      name: "email",
      kind,
      state: State.failing.after(start[Int(owner)]),
    }
  })

  var audit = Audit(), numbers = Map<Int, Int>()
  record(edit audit, sections)
  expect_own_numbers(audit, sections.map(section => section.state is :failing), edit numbers)
  for (owner, event, part) in rounds {
    edit section = sections[Int(owner)]
    section.state = section.state.after(event)
    if part is some(edited) { section.edits.push(edited) }

    // Taking a name that a removed element had would look just like that element moving here.
    if part == :name { section.name = section.owner }
    record(edit audit, sections)
    expect_own_numbers(audit, sections.map(each_one => each_one.state is :failing), edit numbers)
  }
}

test "whichever pictures of a gallery pass or are removed, a number stays with its picture" (
  rounds: List<[Event; 4]>,
) {
  var audit = Audit(), numbers = Map<Int, Int>(), states = [State.failing; 4]
  for events in rounds {
    var source = "<p>Photos"
    for at, event in events {
      states[at] = states[at].after(event)
      if states[at] is :failing { source.add("<img src={at}>") }
      if states[at] is :described { source.add("<img src={at} alt=A>") }
      source.add("\n")
    }

    record_page(edit audit, source)
    expect_own_numbers(audit, states.map(state => state is :failing), edit numbers)
  }
}

test "a mended element that's removed doesn't leave its finding on one with just the same link text" {
  var sections = [
    Section { owner: "ann", name: "ann", kind: :image },
    Section { owner: "bo", name: "bo", kind: :image },
  ]

  var audit = Audit()
  for state in [State.failing, State.wrapped, State.removed] {
    sections[0].state = if state is :removed { :wrapped } else { :removed }
    sections[1].state = state
    record(edit audit, sections)
  }

  (sections[1].state, sections[1].edits) = (:failing, [:heading])
  record(edit audit, sections)
  expect numbers_on_line(audit, 2) == [1]
}

// A label's words come between a field and the ones beside it.
table Labeling | markup: Str {
  wrapped      | "<label>Digit AT <input name=digit></label>"
  preceded     | "<label for=dAT>Digit AT</label><input name=digit id=dAT>"
  followed     | "<input name=digit id=dAT><label for=dAT>Digit AT</label>"
}

type Digit = bare | titled | labeled

// A form keeps to one way of labeling. A label that changes sides puts another field exactly where
// one was, which counts as that one.
test "however identical fields are labeled and unlabeled, each keeps its number" (
  labeling: Labeling,
  rounds: List<[Digit; 4]>,
) {
  var audit = Audit(), numbers = Map<Int, Int>()
  for digits in rounds {
    var source = "<form>Code"
    for at, digit in digits {
      source.add(match digit {
        :bare => "<input name=digit>\n"
        :titled => "<input name=digit title=A>\n"
        :labeled => labeling.markup.replace("AT", "{at}") + "\n"
      })
    }

    record_page(edit audit, source)
    expect_own_numbers(audit, digits.map(digit => digit is :bare), edit numbers)
  }
}

const apples = "<h2>Apples</h2><p>Crisp.</p><img src=soon.png>\n"
const pears = "<h2>Pears</h2><p>Soft.</p><img src=soon.png>\n"
const adults = "<form>Adults <input name=qty[]><br>\n"
const children = "Children <input name=qty[]><br>\n"

// Returns the numbers that are open on each of the first two lines after these builds.
fn numbers_after(sources: [Text]) -> List<List<Int>> {
  var audit = Audit()
  for source in sources { record_page(edit audit, source + "<p>Call us to order.") }
  [numbers_on_line(audit, 1), numbers_on_line(audit, 2)]
}

test "removing or adding a section or a row leaves the one before it its number" {
  (first, second) = each((apples, pears), (adults, children))
  expect numbers_after([first + second, first]) == [[1], []]
  expect numbers_after([first, first + second]) == [[1], [2]]
}

test "a picture that passes doesn't take the number of the section that was after it" {
  expect numbers_after([apples.replace("png", "png alt=Apples") + pears, apples]) == [[2], []]
}

// Nothing encloses a block, so the text on one side of its element is the next block's.
table Block       | markup: Str {
  picture_last    | "<h2>OWNER</h2><p>About OWNER</p><img src=soon.png FIX>"
  picture_in_part | "<h2>OWNER</h2><p>About OWNER</p><span id=OWNER><img src=soon.png FIX></span>"
  field_last      | "<h2>OWNER</h2><p>About OWNER</p><input name=qty FIX>"
  field_row       | "OWNER <input name=qty FIX><br>"
}

// When a block is on the page, and from when its element fails.
type Turn = Int where 0 <= it <= 3
data Stay { is_early: Bool, turn: Turn, breaks: Turn }

// Blocks come in the first builds and go in the later ones, since a block that's new where another
// has gone can't be told from it.
test "whichever blocks with namesakes are added and removed, a number stays with its element" (
  block: Block,
  stays: [Stay; 4],
  has_footer: Bool,
) {
  var audit = Audit(), numbers = Map<Int, Int>()
  for build in 0..8 {
    var source = "", is_failing = List<Bool>()
    for at, stay in stays {
      is_there = if stay.is_early { build <= stay.turn + 3 } else { build >= stay.turn }
      is_broken = build >= 2 * stay.breaks
      if is_there {
        fix = if is_broken { "" } else { "title=A" }
        source.add(block.markup.replace("OWNER", "Owner{at}").replace("FIX", fix))
      }

      source.add("\n")
      is_failing.push(is_there and is_broken)
    }

    record_page(edit audit, if has_footer { source + "<p>Call us." } else { source })
    expect_own_numbers(audit, is_failing, edit numbers)
  }
}

test "removing a row leaves the one before it its number, though another form has the same rows" {
  (first, second) = each(("<form>", "<form>"), ("<form id=a>", "<form id=b>"))
  rows = "Adults <input name=qty>\nChildren <input name=qty>\nBook</form>"
  shorter = rows.replace("Children <input name=qty>", "")
  first_rows = each(rows, shorter)
  var audit = Audit()
  record_page(edit audit, first + rows + second + rows)
  record_page(edit audit, first + first_rows + second + shorter)
  expect numbers_on_line(audit, 1) == [1] and numbers_on_line(audit, 3) == [3]
}

test "two pictures that trade sections keep their numbers" {
  page = "<header><h1>Farm</h1><img src=A><p>Welcome</p></header>\n"
    + "<main><h2>Visit</h2><img src=B><p>Open daily</p></main>"
  with_pictures = [("barn.jpg", "cow.jpg"), ("cow.jpg", "barn.jpg")]
  expect numbers_after(with_pictures.map(((a, b)) => page.replace("A", a).replace("B", b)))
    == [[2], [1]]
}

type Name = a | b | c | d | e

// The spots share nothing, so an element that moves keeps only its name.
test "whatever moves, the only element with its name keeps its number from one build to the next" (
  kinds: [Kind; 5],
  builds: List<[(Name, State); 4]>,
) {
  var audit = Audit(), numbers = Map<Name, Int>()
  for spots in builds {
    record(edit audit, List.filled_by(spots.size, at => {
      (name, state) = spots[at]
      edits = List.filled(at, Part.parents)
      Section { owner: "{at}", name: name.name, kind: kinds[Int(name)], state, edits }
    }))

    names = spots.filter(spot => spot.1 is not :removed).map(spot => spot.0)
    numbers.retain((name, _) => names.count(other => other == name) == 1)
    for at, (name, state) in spots {
      if state is not :failing or names.count(other => other == name) > 1 { continue }
      [number] = numbers_on_line(audit, at + 1) else panic("a problem has one finding")
      expect numbers.get_or_insert(name, number) == number
    }
  }
}

test "a picture that comes back mended is followed by its name again" {
  mended = apples.replace("png", "png alt=Apples")
  moved =
    apples.replace("soon", "cow") + "<aside><h3>Visit</h3>Here <img src=soon.png> daily</aside>"
  expect numbers_after([apples, "", mended, moved]) == [[2], [1]]
}

test "a name alone doesn't bring back a finding whose element had left the page" {
  moved = "<aside><h3>Visit</h3>Here <img src=soon.png> daily</aside>"
  expect numbers_after([apples, "", moved]) == [[2], []]
}
