import json
import ./audit { Audit }
import ./history { DrawnSite, record, sources_of }

// Records a build of pages named a, b and so on, and returns each finding's group, or 0 for none.
// An empty source leaves its page out.
fn groups_after(edit audit: Audit, sources: [Str], left_out: [Check] = []) -> List<Int> {
  var pages = List<(Text, Text)>()
  for at, source in sources {
    if not source.is_empty() { pages.push(("{"abcdef"[at..at + 1]}", "{source}")) }
  }

  record(edit audit, pages, left_out)
  List.filled_by(audit.findings.size, index => audit.groups.of(index + 1) else 0)
}

const logo = "<p>Farm <img src=logo.png></p>"
const badge = "<p>Farm <img src=badge.png></p>"
const search = "<input name=q>"

test "alike findings form a group once they're open on two pages" {
  var audit = Audit()
  expect groups_after(edit audit, [logo + logo]) == [0, 0]
  expect groups_after(edit audit, ["", logo]) == [0, 0, 0]
  expect groups_after(edit audit, [logo + logo, logo]) == [1, 1, 1]
}

test "groups that form together go in order of their lowest findings" {
  var audit = Audit()
  expect groups_after(edit audit, [badge + search, logo, logo + search]) == [0, 1, 2, 2, 1]
  expect groups_after(edit audit, [badge + search, "", "", badge]) == [3, 1, 2, 2, 1, 3]
}

test "a finding joins a group whose findings are all fixed or absent" {
  var audit = Audit()
  _ = groups_after(edit audit, [logo, logo])
  gone = each("", "<p>Farm")
  expect groups_after(edit audit, [gone, gone, logo]) == [1, 1, 1]
}

test "a finding that isn't open joins no group until it returns" {
  var audit = Audit()
  _ = groups_after(edit audit, [logo])
  expect groups_after(edit audit, [each("", "<p>Farm"), logo, logo]) == [0, 1, 1]
  expect groups_after(edit audit, [logo]) == [1, 1, 1]
}

test "a finding joins no group in a build that leaves out its check" {
  var audit = Audit()
  _ = groups_after(edit audit, [logo + search])
  _ = groups_after(edit audit, ["", logo + search])
  expect groups_after(edit audit, [logo + search, logo + search], [:image_description])
    == [0, 1, 0, 1]
  expect groups_after(edit audit, [logo + search, logo + search]) == [2, 1, 2, 1]
}

test "a renamed finding stays in its group, and a newcomer takes the lowest that it fits" {
  var audit = Audit()
  expect groups_after(edit audit, [badge]) == [0]
  expect groups_after(edit audit, ["", logo, logo]) == [0, 1, 1]
  expect groups_after(edit audit, [badge, "", "", badge]) == [2, 1, 1, 2]
  expect groups_after(edit audit, ["", "", badge, "", badge]) == [2, 1, 1, 2, 1]
}

// Resolves the drawn sites' few addresses by hand.
fn plain_name(finding: Finding) -> Text {
  name = finding.last_failed().name
  if finding.place.check is not :image_description { return name }
  if name == "logo.png" and finding.page.starts_with("blog/") {
    "/blog/logo.png"
  } else {
    "/logo.png"
  }
}

fn are_alike(a: Finding, b: Finding) -> Bool {
  a.place.check == b.place.check
    and plain_name(a) == plain_name(b)
    and a.last_failed().parents == b.last_failed().parents
}

// A slow version of `gather`, in which each group is a list of indexes.
fn gather_plainly(edit groups: List<List<Int>>, audit: Audit, left_out: [Check]) {
  all = audit.findings
  var rest = List<Int>()
  for index, finding in all {
    is_open = finding.status is :open and audit.is_present(finding.page)
    if left_out.has(finding.place.check) { continue }
    if not is_open or groups.any(group => group.has(index)) { continue }
    match groups.find_where(group => group.any(member => are_alike(all[member], finding))) {
      some(at) => groups[at].push(index)
      none => rest.push(index)
    }
  }

  for index in rest {
    alike = rest.filter(other => are_alike(all[other], all[index]))
    page_count = Set.of(alike.map(other => copy all[other].page)).size
    if alike[0] == index and page_count >= 2 { groups.push(alike) }
  }
}

test "after any builds, the groups are those of a slow model, and are saved" (
  builds: List<(DrawnSite, Check?)>,
) {
  var audit = Audit(), model = List<List<Int>>()
  for (site, without) in builds {
    left_out = Check.all.filter(check => without == check)
    record(edit audit, sources_of(site), left_out)
    gather_plainly(edit model, audit, left_out)
    for index in 0..audit.findings.size {
      expect audit.groups.of(index + 1)
        == model.find_where(group => group.has(index)).map(at => at + 1)
    }
  }

  expect json.decode_saved<Audit>(json.encode(audit)) == audit
}
