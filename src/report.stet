// What the auditors read.
import printf
import time
import ./audit { Audit, Change, ChangeKind }
import ./findings { Finding }

// Lists what a build changed. `number` counts from 1.
pub fn build(audit: Audit, number: Int) -> Text {
  record = audit.builds[number - 1]
  pages = record.page_count.with_noun("page", "pages")
  headline = "Build {number} at {time_text(record.time)}, {pages}: {tally(record.changes)}"
  skipped = record.skipped.map(page => "{column("skipped")}{page.path}: {page.reason}")
  printable([headline] + change_rows(audit, record.changes) + skipped)
}

fn tally(changes: [Change]) -> Text {
  var counts = List<Text>()
  for kind in ChangeKind.all {
    count = changes.count(change => change.kind == kind)
    if kind is :new | :returned | :fixed or count > 0 { counts.push("{count} {kind.name}") }
  }

  counts.join(", ")
}

fn change_rows(audit: Audit, changes: [Change]) -> List<Text> {
  // Each change has a row, with its own kind, number and finding, and there are no others.
  claim result.size == changes.size
  claim every change in changes {
    result.has(row(change.kind.name, change.number, audit.findings[change.number - 1]))
  }

  changes.sorted_by(change => Int(change.kind)).map(change => {
    row(change.kind.name, change.number, audit.findings[change.number - 1])
  })
}

// Lists the findings, without the fixed ones unless they're asked for.
pub fn list(audit: Audit, with_fixed: Bool) -> Text {
  var rows = List<Text>()
  for index, finding in audit.findings {
    if with_fixed or finding.status is not :fixed {
      rows.push(row(state(audit, finding), index + 1, finding))
    }
  }

  counts = ["open", "unconfirmed", "absent", "fixed"].map(name => {
    "{audit.findings.count(finding => state(audit, finding) == name)} {name}"
  })

  printable(["After build {audit.builds.size}: {counts.join(", ")}"] + rows)
}

// Shows one finding, with its surroundings, its history and its comments.
pub fn details(audit: Audit, number: Int) -> Text {
  finding = audit.finding(number)
  place = finding.last_failed()
  var lines: List<Text> = ["#{number} {summary(finding)}"]
  for (label, value) in [
    ("status", state(audit, finding)),
    ("inside", place.parents[..]),
    ("under", place.title[..]),
    ("follows", place.before[..]),
    ("precedes", place.after[..]),
  ] {
    if not value.is_empty() { lines.push("{column(label)}{value}") }
  }

  for index, record in audit.builds {
    change = record.changes.first_where(change => change.number == number) else continue
    lines.push("{column(change.kind.name)}in build {index + 1} at {time_text(record.time)}")
  }

  for comment in finding.comments {
    lines.push("{column("comment")}by {comment.author} at {time_text(comment.time)}")
    for line in comment.text.lines() { lines.push("{column("")}> {line}") }
  }

  printable(lines)
}

fn state(audit: Audit, finding: Finding) -> Str {
  is_absent = finding.status is not :fixed and not audit.is_present(finding.page)
  if is_absent { "absent" } else { finding.status.name }
}

fn column(label: Str) -> Text { "  {label.pad_end(12)}" }

fn row(label: Str, number: Int, finding: Finding) -> Text {
  comments = finding.comments.size
  note = if comments == 0 { "" } else { " ({comments.with_noun("comment", "comments")})" }
  "{column(label)}#{number} {summary(finding)}{note}"
}

fn summary(finding: Finding) -> Text {
  element = "{finding.place.check.label} \"{finding.last_failed().subject}\""
  "{finding.page}:{finding.line} {element} {finding.problem}"
}

fn time_text(moment: Moment) -> Text {
  clock = time.time_of_day(moment)
  "{time.date(moment)} {clock.hour.zero_pad(2)}:{clock.minute.zero_pad(2)} UTC"
}

// Pages and their names come from the client, and mustn't be able to forge a line or drive the
// terminal.
fn printable(lines: [Text]) -> Text {
  var text = ""
  for line in lines { text.add("{printf.replace_control_chars(line)}\n") }
  text
}
