// What the auditors read.
import printf
import time
import ./audit { Audit, Change, ChangeKind, State }
import ./checks { Check }
import ./findings { Comment, Finding }
import ./groups { NoSuchGroup }

// Lists what a build changed. `number` counts from 1.
pub fn build(audit: Audit, number: Int, is_grouped: Bool = false) -> Text {
  record = audit.builds[number - 1]
  pages = record.page_count.with_noun("page", "pages")
  scope = pages + without(record.left_out)
  headline = "Build {number} at {time_text(record.time)}, {scope}: {tally(record.changes)}"
  skipped = record.skipped.map(page => "{column("skipped")}{page.path}: {page.reason}")
  rows = if is_grouped {
    grouped_change_rows(audit, record.changes)
  } else {
    change_rows(audit, record.changes)
  }

  printable([headline] + rows + skipped)
}

fn without(left_out: [Check]) -> Text {
  labels = Check.all.filter(check => left_out.has(check)).map(check => check.label)
  if labels.is_empty() { "" } else { ", without {labels.join(" and ")}" }
}

fn tally(changes: [Change]) -> Text {
  var counts = List<Text>()
  for kind in ChangeKind.all {
    count = changes.count(change => change.kind == kind)
    if kind is :new | :returned | :fixed or count > 0 { counts.push("{count} {kind.name}") }
  }

  counts.join(", ")
}

fn change_rows(audit: Audit, changes: [Change]) -> List<Text> {
  // Each change has a row, with its own kind, number and finding, and there are no others.
  claim result.size == changes.size
  claim every change in changes {
    result.has(row(change.kind.name, change.number, audit.findings[change.number - 1]))
  }

  changes.sorted_by(change => Int(change.kind)).map(change => {
    row(change.kind.name, change.number, audit.findings[change.number - 1])
  })
}

fn grouped_change_rows(audit: Audit, changes: [Change]) -> List<Text> {
  members = audit.groups.members()
  ChangeKind.all.flat_map(kind => {
    numbers = changes.filter(change => change.kind == kind).map(change => change.number)
    split = audit.groups.split(numbers)
    group_rows = split.shares.map(share => {
      whole = members[share.group]
      group_row(audit, kind.name, share.group, whole, "{share.findings.size} of {whole.size}")
    })

    group_rows + split.ungrouped.map(number => row(kind.name, number, audit.findings[number - 1]))
  })
}

// Lists the findings, without the fixed ones unless they're asked for.
pub fn list(audit: Audit, with_fixed: Bool, is_grouped: Bool = false) -> Text {
  var numbers = List<Int>()
  for index, finding in audit.findings {
    if with_fixed or finding.status is not :fixed { numbers.push(index + 1) }
  }

  counts = State.all.map(state => {
    "{audit.findings.count(finding => audit.state(finding) == state)} {state.name}"
  })

  rows = if is_grouped { grouped_list_rows(audit, numbers) } else { list_rows(audit, numbers) }
  scope = if audit.builds.last() is some(latest) { without(latest.left_out) } else { "" }
  printable(["After build {audit.builds.size}{scope}: {counts.join(", ")}"] + rows)
}

fn list_rows(audit: Audit, numbers: [Int]) -> List<Text> {
  numbers.map(number => {
    finding = audit.findings[number - 1]
    row(audit.state(finding).name, number, finding)
  })
}

fn grouped_list_rows(audit: Audit, numbers: [Int]) -> List<Text> {
  (split, members) = (audit.groups.split(numbers), audit.groups.members())
  split.shares.map(share => group_list_row(audit, share.group, members[share.group]))
    + list_rows(audit, split.ungrouped)
}

fn group_list_row(audit: Audit, group: Int, members: [Int]) -> Text {
  var counts = List<Text>()
  for state in State.all {
    count = members.count(number => audit.state(audit.findings[number - 1]) == state)
    if count > 0 { counts.push("{count} {state.name}") }
  }

  group_row(audit, audit.group_state(members).name, group, members, counts.join(", "))
}

// Shows one finding, with its surroundings, its history and its comments.
pub fn details(audit: Audit, number: Int) -> Text {
  finding = audit.finding(number)
  place = finding.last_failed()
  group = audit.groups.of(number)
  group_name = if group is some(found) { "G{found}" } else { "" }
  var lines: List<Text> = ["#{number} {summary(finding)}"]
  for (label, value) in [
    ("status", audit.state(finding).name),
    ("group", group_name[..]),
    ("inside", place.parents[..]),
    ("under", place.heading[..]),
    ("follows", place.before[..]),
    ("precedes", place.after[..]),
  ] {
    if not value.is_empty() { lines.push("{column(label)}{value}") }
  }

  for index, record in audit.builds {
    change = record.changes.first_where(change => change.number == number) else continue
    lines.push("{column(change.kind.name)}in build {index + 1} at {time_text(record.time)}")
  }

  lines.append(comment_lines(finding.comments))
  if group is some(found) {
    lines.append(comment_lines(audit.groups.comments_on(found), suffix: " on {group_name}"))
  }

  printable(lines)
}

// Shows a group's row, those of its findings, and its comments.
pub fn group_details(audit: Audit, group: Int) -> Text {
  all_members = audit.groups.members()
  members = all_members.get(group) else fail NoSuchGroup { number: group }
  rows = [group_list_row(audit, group, members)] + list_rows(audit, members)
  printable(rows + comment_lines(audit.groups.comments_on(group)))
}

// `suffix` follows each comment's time.
fn comment_lines(comments: [Comment], suffix: Str = "") -> List<Text> {
  var lines = List<Text>()
  for comment in comments {
    lines.push("{column("comment")}by {comment.author} at {time_text(comment.time)}{suffix}")
    for line in comment.text.lines() { lines.push("{column("")}> {line}") }
  }

  lines
}

fn column(label: Str) -> Text { "  {label.pad_end(12)}" }

fn row(label: Str, number: Int, finding: Finding) -> Text {
  "{column(label)}#{number} {summary(finding)}{comment_count(finding.comments)}"
}

// A group is worded as its first open finding, or else as its first.
fn group_row(audit: Audit, label: Str, group: Int, members: [Int], counts: Str) -> Text {
  open = members.first_where(number => audit.state(audit.findings[number - 1]) is :open)
  finding = audit.findings[(open else members[0]) - 1]
  note = comment_count(audit.groups.comments_on(group))
  "{column(label)}G{group} {wording(finding)}: {counts}{note}"
}

fn comment_count(comments: [Comment]) -> Text {
  if comments.is_empty() { "" } else { " ({comments.size.with_noun("comment", "comments")})" }
}

fn summary(finding: Finding) -> Text { "{finding.page}:{finding.line} {wording(finding)}" }

fn wording(finding: Finding) -> Text {
  "{finding.place.check.label} \"{finding.last_failed().name}\" {finding.problem}"
}

fn time_text(moment: Moment) -> Text {
  clock = time.time_of_day(moment)
  "{time.date(moment)} {clock.hour.zero_pad(2)}:{clock.minute.zero_pad(2)} UTC"
}

// Pages and their names come from the client, and mustn't be able to forge a line or drive the
// terminal.
fn printable(lines: [Text]) -> Text {
  var text = ""
  for line in lines { text.add("{printf.replace_control_chars(line)}\n") }
  text
}
