import ./checks { Check }
import ./places { Rank }
import ./samples { places_in }

fn finding_at(place: Place, standing: Standing = :open) -> Earlier {
  Earlier { seen: place, failed: place, standing }
}

// Takes each element of the first page as a finding, and names them a, b, c and so on.
// Returns the second page's elements by those names, with ? for one that's new. Findings that
// are lost can't go by their names alone, so they try the likenesses.
fn follow_findings(first: Str, second: Str, standing: Standing) -> Text {
  known = places_in(first)
  earlier = known.map(place => finding_at(place, standing))
  recognize(earlier, places_in(second))
    .map(owner => if owner is some(index) { "{Char(u8('a' + index))}" } else { "?" })
    .join("")
}

fn follow(first: Str, second: Str) -> Text { follow_findings(first, second, each(:open, :lost)) }

const story = "<main><h1>Farm</h1><p>Our barn</p><img src=barn.jpg><p>is red.</p></main>"

test "an element is recognized after an edit to it or around it" {
  edited = each(
    story.replace("<img", "<p>More</p><img"),
    story.replace("is red", "is blue"),
    story.replace("is red", "is blue").replace("Our", "The"),
    story.replace("Farm", "Ranch"),
    story.replace("main", "div"),
    story.replace("<img src=barn.jpg>", "<figure><img src=barn.jpg>A caption</figure>"),
    story.replace("barn.jpg", "barn.3fa9c1.jpg"),
    story.replace("barn.jpg", "barn.3fa9c1.jpg").replace("main", "div"),
    story.replace("<img", "<img alt=Barn"),
  )
  expect follow(story, edited) == "ab"
}

test "one thing in common is enough, but none isn't for a finding that had gone" {
  // The image keeps its heading and the text after it. Nothing around the h1 is the same.
  edited = story.replace("main", "div").replace("Our", "The")
  expect follow_findings(story, edited, :lost) == "?b"
  expect follow_findings(story, edited, :open) == "ab"
}

test "the text on both sides is enough, but on one side it isn't" {
  moved = story.replace("barn.jpg", "shed.jpg").replace("main", "div").replace("Farm", "Ranch")
  expect follow(story, moved) == "ab"
  expect follow("<li>Ann<a><img src=a>Edit</a>", "<article>Bo<a><img src=b>Edit</a>") == "?"
}

test "another element in other surroundings is new" {
  expect follow(story, story.replace("barn", "cow")) == "a?"
  expect follow("<img src=a>", "<img src=b>") == "?"
  expect follow("Hi <img id=a>", "Hi <input id=a>") == "?"
}

test "a name alone is enough only if one element had it in the last build, and one has it now" {
  header = "<header>Hi<img src=logo></header>"
  footer = "<footer>Bye<img src=logo></footer>"
  aside = "<aside>See<img src=logo></aside>"
  expect follow_findings(header, footer, :open) == "a"
  expect follow_findings(header, footer, :lost) == "?"
  expect follow(header, footer + aside) == "??"
  expect follow(header + aside, footer) == "?"

  // The namesake passed, so it has no finding.
  expect recognize([finding_at(places_in(header + aside)[0])], places_in(footer)) == [none]
}

test "pictures that trade places keep their findings" {
  expect follow("A<img src=a>B<img src=b>C", "A<img src=b>B<img src=a>C") == "ba"
}

test "a gallery is followed by its files, or by position if they're all renamed" {
  gallery = "Photos<img src=a><img src=b><img src=c>"
  expect follow(gallery, "Photos<img src=b><img src=c><img src=d>") == "bc?"
  expect follow(gallery, gallery.replace("src=", "src=v2/")) == "abc"
}

test "identical elements side by side are told apart by their order" {
  stars = "<p>Rating<img src=star><img src=star></p>"
  expect follow(stars, stars.replace("Rating", "<img src=new>Score")) == "?ab"
}

test "an open finding is preferred to one that had gone, and two open ones are left alone" {
  known = places_in("<p>Ann<img src=x><p>Bo<img src=x>")
  first = each(Standing.lost, Standing.open)
  earlier = [finding_at(known[0], first), finding_at(known[1])]
  expected: Size? = if first is :open { none } else { 1 }
  expect recognize(earlier, places_in("<p>Cy<img src=x>")) == [expected]
}

test "if a finding's two places fit two elements, the one where it failed has to have its texts" {
  failing = "<form>Join us <input name=a> No spam</form>"
  mended = "<form><label>Email <input name=a></label></form>"
  (failed, seen) = (places_in(failing)[0], places_in(mended)[0])
  earlier = [Earlier { seen, failed, standing: :lost }]
  expect recognize(earlier, places_in(mended + failing)) == [none, 0]

  reworded = mended.replace("Email", "Address") + "<form>Sign in <input name=a> Welcome</form>"
  expect recognize(earlier, places_in(reworded)) == [0, none]
}

type Person = ann | bo | cy | di | ed

// Every row has the same icon, so only the names tell them apart.
table Layout | row: Str {
  list       | "<li><img src=icon>NAME</li>"
  cards      | "<div><div><a><img src=icon></a></div><p>NAME</p></div>"
  rows       | "<tr><td>NAME</td><td><a><img src=icon>Edit</a></td></tr>"
}

fn roster(layout: Layout, people: [Person]) -> Text {
  rows = people.map(person => layout.row.replace("NAME", person.name))
  "<p>People</p><table>{rows.join("")}</table>"
}

test "however rows are added, removed and reordered, each keeps its own finding" (
  layout: Layout,
  first: List<Person>,
  second: List<Person>,
) {
  (were, are) = (Set.of(first).keys(), Set.of(second).keys())
  known = places_in(roster(layout, were))
  owners = recognize(known.map(place => finding_at(place)), places_in(roster(layout, are)))

  // A list's only row can't be told from the same row with its name corrected.
  if were.size == 1 and are.size == 1 {
    expect owners == [0]
  } else {
    expect owners.map(owner => owner.map(index => Int(index)))
      == are.map(person => were.find(person))
  }
}

test "the text on both sides counts for more than the same parents and the text on one side" {
  failed = places_in("<h1>Farm</h1><p>Our barn<img src=a>is red.")[1]
  seen = places_in("<h1>Farm</h1><p>Our barn<a><img src=a>More</a>is red.")[1]
  now = places_in("<h1>Ranch</h1><div>Our barn<img src=b>is red.</div><p><a><img src=c>More</a>")
  expect recognize([Earlier { seen, failed, standing: :lost }], now) == [none, 0, none]
}

// What a namesake shares with a place, besides the text on one side.
data Shared { parents: Bool, heading: Bool }

fn Shared.namesake_of(self, place: Place) -> Place {
  Place {
    ..place,
    parents: if @parents { place.parents } else { "aside" },
    heading: if @heading { place.heading } else { "Pears" },
  }
}

test "between the text before and the text after, the heading decides, and then the kind" {
  check = each(Check.all)
  by_before = Shared { parents: each(false, true), heading: each(false, true) }
  by_after = Shared { parents: each(false, true), heading: each(false, true) }
  place = Place {
    check,
    name: "a",
    parents: "main",
    heading: "Apples",
    before: "Crisp",
    after: "Call",
    rank: Rank { index: 0, count: 3, twins: 1 },
  }

  rank = Rank { index: 0, count: 2, twins: 1 }
  rivals = [
    Place { ..by_before.namesake_of(place), after: "Plums", rank },
    Place { ..by_after.namesake_of(place), before: "Soft", rank },
  ]

  is_before_winner = if by_before.heading != by_after.heading {
    by_before.heading
  } else {
    check is :field_label or (by_before.parents and not by_after.parents)
  }

  // The rivals may be two findings or two elements.
  owner: Size = if is_before_winner { 0 } else { 1 }
  expect recognize(rivals.map(rival => finding_at(rival)), [place]) == [owner]
  expect recognize([finding_at(place)], rivals).find(0) == owner
}
