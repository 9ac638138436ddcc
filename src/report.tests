import json
import ./findings { Comment }
import ./history { DrawnSite, record, sources_of }

table Piece | markup: Str {
  barn      | "<p>Barn <img src=barn>"
  red_barn  | "<p>Barn <img src=barn alt=Red>"
  red_shed  | "<p>Barn <img src=shed alt=Red>"
  cow       | "<p>Cow <img src=cow>"
  field     | "<p>Join <input name=a>"
  labeled   | "<p>Join <label>Name <input name=a></label>"
}

fn source_of(pieces: [Piece]) -> Text { pieces.map(piece => piece.markup).join("\n") }

type Name = home | about
type Event = built(Map<Name, List<Piece>>) | commented(Int)

// Returns the first two words of each row below the headline.
fn rows_in(report: Str) -> List<(Text, Text)> {
  report.lines()[1..].map(line => {
    [label, number, ..] = line.words().list() else panic("a row is too short: {line}")
    ("{label}", "{number}")
  })
}

// Says how one finding differs between two audits.
fn expected_label(earlier: Audit, later: Audit, index: Int) -> Str? {
  was = earlier.findings.get(index) else return "new"
  if was.status is not :fixed and earlier.is_present(was.page) and not later.is_present(was.page) {
    return "absent"
  }

  status = later.findings[index].status
  if status == was.status { none } else if status is :open { "returned" } else { status.name }
}

test "a build's report has a row and a count for just what changed, and keeps them" (
  events: List<Event>,
) {
  var audit = Audit(), printed = List<List<(Text, Text)>>()
  for event in events {
    earlier = copy audit
    match event {
      :commented(number) => {
        audit.comment(number, Comment {
          author: "ann",
          time: Moment.epoch(),
          text: "Hi",
        }) catch _ {}

        expect rows_in(list(audit, true)) == rows_in(list(earlier, true))
      }
      :built(site) => {
        record(edit audit, site.map((name, pieces) => ("{name.name}", source_of(pieces))))
        report = build(audit, audit.builds.size)
        var expected = List<(Text, Text)>()
        for label in ["new", "returned", "fixed", "unconfirmed", "absent"] {
          indexes = List
            .filled_by(audit.findings.size, index => Int(index))
            .filter(index => expected_label(earlier, audit, index) == label)
          for index in indexes { expected.push(("{label}", "#{index + 1}")) }
          is_shown = label is "new" | "returned" | "fixed" or not indexes.is_empty()
          expect report.lines()[0].contains(" {indexes.size} {label}") == is_shown
        }

        expect rows_in(report) == expected
        printed.push(expected)
      }
    }

    expect json.decode_saved<Audit>(json.encode(audit)) == audit
  }

  for index, rows in printed { expect rows_in(build(audit, index + 1)) == rows }
}

test "until its problem is seen again, a finding is described as it was when it last failed" (
  builds: List<List<Piece>>,
) {
  var audit = Audit(), descriptions = Map<Int, List<Text>>()
  for pieces in builds {
    record(edit audit, [("a", source_of(pieces))])
    for index, finding in audit.findings {
      description = details(audit, index + 1)
        .lines()
        .filter(line => not line.contains("status") and not line.contains("in build"))
        .map(line => { "{line}" })
      if finding.status is :open { descriptions[index] = description }
      expect descriptions[index] == description
    }
  }
}

// Returns the groups' numbers, in order.
fn group_numbers(audit: Audit) -> List<Int> {
  Set.of(audit.groups.membership.values()).keys().sorted()
}

// A row of a plain list or report, taken apart. No drawn page has a space in its path.
data PlainRow { word: Text, group: Int?, wording: Text, line: Text }

fn plain_rows(audit: Audit, printed: Str) -> List<PlainRow> {
  printed.lines()[1..].map(line => {
    words = line.words().list()
    number = words[1].trim_prefix("#").to_int() else panic("a row has no number: {line}")
    PlainRow { word: words[0], group: audit.groups.of(number), wording: words[3..].join(" "), line }
  })
}

// Returns the rows that `list --all` has for a group's findings.
fn member_rows(audit: Audit, group: Int) -> List<PlainRow> {
  plain_rows(audit, list(audit, true)).filter(row => row.group == group)
}

fn expected_group_row(audit: Audit, word: Str, group: Int, counts: Str) -> Text {
  rows = member_rows(audit, group)
  wording = (rows.filter(row => row.word == "open") + rows)[0].wording
  "  {word.pad_end(12)}G{group} {wording}: {counts}"
}

test "after any builds, a grouped list sums up the plain one" (sites: List<DrawnSite>) {
  var audit = Audit()
  for site in sites { record(edit audit, sources_of(site)) }
  for with_fixed in [false, true] {
    plain = list(audit, with_fixed)
    var expected: List<Text> = [plain.lines()[0]]
    for group in group_numbers(audit) {
      words = member_rows(audit, group).map(row => copy row.word)
      used = ["open", "unconfirmed", "absent", "fixed"].filter(word => words.has(word))
      counts = used.map(word => "{words.count(other => other == word)} {word}").join(", ")
      if with_fixed or used[0] != "fixed" {
        expected.push(expected_group_row(audit, used[0], group, counts))
      }
    }

    for row in plain_rows(audit, plain) {
      if row.group is none { expected.push(row.line) }
    }

    expect list(audit, with_fixed, is_grouped: true) == expected.join("\n") + "\n"
  }
}

test "after any builds, each grouped report sums up the plain one, by today's groups" (
  sites: List<DrawnSite>,
) {
  var audit = Audit()
  for site in sites { record(edit audit, sources_of(site)) }
  for number in 1..=audit.builds.size {
    plain = build(audit, number)
    var expected: List<Text> = [plain.lines()[0]]
    for word, rows in plain_rows(audit, plain).group_by(row => copy row.word) {
      for group in group_numbers(audit) {
        count = rows.count(row => row.group == group)
        if count == 0 { continue }
        counts = "{count} of {member_rows(audit, group).size}"
        expected.push(expected_group_row(audit, word, group, counts))
      }

      for row in rows {
        if row.group is none { expected.push(row.line) }
      }
    }

    expect build(audit, number, is_grouped: true) == expected.join("\n") + "\n"
  }
}

test "a report says what its own build left out, and a list what the latest did" {
  is_grouped = each(false, true)
  var audit = Audit()
  history: List<(List<Check>, Text)> = [
    ([:heading_order], ", without heading"),
    ([:heading_order, :image_description], ", without image and heading"),
    ([], ""),
    ([:image_description, :field_label], ", without image and field"),
  ]

  for index, (left_out, words) in history {
    record(edit audit, [("a", "<p>")], left_out)
    expect list(audit, false, is_grouped)
      == "After build {index + 1}{words}: 0 open, 0 unconfirmed, 0 absent, 0 fixed\n"
  }

  for index, (_, words) in history {
    expect build(audit, index + 1, is_grouped)
      == "Build {index + 1} at 1970-01-01 00:00 UTC, 1 page{words}: 0 new, 0 returned, 0 fixed\n"
  }
}
