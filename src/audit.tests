import ./history { build_of, record }
import ./samples { barn }

// Records another build, and returns its changes.
fn Audit.next(edit self, sources: [(Text, Text)], left_out: [Check] = []) -> Text {
  record(edit self, sources, left_out)
  @builds[@builds.size - 1].changes.map(change => "{change.number} {change.kind.name}").join(", ")
}

const cow = "<p>Cow <img src=cow.jpg>"

test "each build lists what's new, fixed and returned" {
  var audit = Audit()
  expect audit.next([("a", barn)]) == "1 new"
  expect audit.next([("a", barn)]) == ""
  expect audit.next([("a", "<input>")]) == "1 fixed, 2 new"
  expect audit.next([("a", "<input>")]) == ""
  expect audit.next([("a", barn + cow)]) == "1 returned, 2 fixed, 3 new"
  expect audit.next([("a", barn)]) == "3 unconfirmed"
  expect audit.next([("a", cow)]) == "1 unconfirmed, 3 returned"
  expect audit.next([("a", "<p>")]) == "1 fixed, 3 fixed"
}

test "a page's absence is reported once, and coming back isn't a return" {
  var audit = Audit()
  _ = audit.next([("a", barn), ("b", barn)])
  _ = audit.next([("a", barn), ("b", "<p>")])
  expect audit.next([]) == "1 absent"
  expect audit.next([]) == "" and not audit.is_present("a")
  expect audit.next([("a", barn), ("b", "<p>")]) == "" and audit.is_present("a")
}

test "a build is recorded once, unless the site goes back to it" {
  var audit = Audit()
  for serial in [1, 1, 2, 2, 1] { audit.record(build_of(serial, []), Moment.epoch()) }
  expect audit.builds.map(build => build.marker.changed.seconds) == [1, 2, 1]
}

test "a comment goes on the finding with that number, and on no other" {
  var audit = Audit()
  _ = audit.next([("a", barn + cow)])
  comment = Comment { author: "ann", time: Moment.epoch(), text: "Name the breed" }
  audit.comment(2, comment)
  expect audit.finding(1).comments == [] and audit.finding(2).comments == [comment]

  number = each(0, 3, Int.min_value())
  expect audit.comment(number, comment) fails NoSuchFinding { .. }
}

test "only a list that has gained a page is recorded again under the same marker" {
  is_listed = each(false, true)
  var audit = Audit()
  for paths in [["a", "a"], ["a", "a"], ["a", "b"], ["b", "b"]] {
    build = build_of(1, paths.map(path => (path, barn)))
    audit.record(Build { ..build, is_listed }, Moment.epoch())
  }

  expect audit.builds.map(build => build.page_count) == if is_listed { [1, 2] } else { [1] }
}

const images = [Check.image_description]

test "a check that's left out fixes nothing, and its problems are new once it runs" {
  var audit = Audit()
  expect audit.next([("a", barn)]) == "1 new"
  before = copy audit.findings[0]
  expect audit.next([("a", "\n{barn}{cow}<input>")], images) == "2 new"
  expect audit.next([("a", "<p>")], images) == "2 fixed"
  expect audit.findings[0] == before
  expect audit.next([("a", barn + cow)]) == "3 new"
  expect audit.next([("a", "<p>")]) == "1 fixed, 3 fixed"
  expect audit.next([("a", barn)], images) == ""
  expect audit.next([("a", barn)]) == "1 returned"
}

test "a page's absence is reported for the findings of a check that's left out too" {
  var audit = Audit()
  _ = audit.next([("a", barn)])
  expect audit.next([], images) == "1 absent"
  expect audit.next([("a", "<p>")], images) == "" and audit.state(audit.findings[0]) is :open
}

test "an element that passed doesn't take over a finding, though its check was left out between" {
  var audit = Audit()
  expect audit.next([("a", "<p>Barn <img src=barn.jpg><p>Cow <img src=barn.jpg alt=A>")]) == "1 new"
  expect audit.next([("a", "<p>")], images) == ""
  expect audit.next([("a", "<p>Cow <img src=barn.jpg>")]) == "1 unconfirmed, 2 new"
}
