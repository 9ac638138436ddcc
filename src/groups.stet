// Gathers alike findings into groups, so that a template's problem can be followed as one.
import json { Json }
import ./findings { Comment, Finding, Pages, Signature }

// Groups are numbered from 1. A group exists as long as a finding is in it, which is for good.
pub type Groups {
  pub readonly membership: Map<Int, Int> = Map(),  // from a finding's number to its group's
  comments: Map<Int, List<Comment>> = Map(),       // by a group's number
}

pub Groups is Json

pub fn Groups.new() -> Groups { Groups {} }

// Returns the number of this finding's group.
pub fn Groups.of(self, finding: Int) -> Int? { @membership.get(finding) }

// Returns the numbers of each group's findings, in order.
pub fn Groups.members(self) -> Map<Int, List<Int>> {
  @membership.keys().sorted().group_by(finding => @membership[finding])
}

pub data NoSuchGroup { number: Int }

NoSuchGroup is Shown {
  fn text(self) -> LogLine { "there's no group G{@number}" }
}

pub fn Groups.comments_on(self, group: Int) -> [Comment] { @comments.get(group) else [] }

pub fn Groups.comment(edit self, group: Int, take comment: Comment) {
  if not @membership.any((_, other) => other == group) { fail NoSuchGroup { number: group } }
  @comments.get_or_insert(group, []).push(comment)
}

// The part of some findings that's in one group, by their numbers.
pub data Share { group: Int, findings: List<Int> }

// `shares` is in the order of the groups' numbers.
pub data Split { shares: List<Share>, ungrouped: List<Int> }

// Sorts the findings that a plain list or report has rows for into the rows of a grouped one.
pub fn Groups.split(self, findings: [Int]) -> Split {
  grouped = findings.filter(finding => @membership.has(finding))
  by_group = grouped.group_by(finding => @membership[finding])
  Split {
    shares: by_group.keys().sorted().map(group => Share { group, findings: by_group[group] }),
    ungrouped: findings.filter(finding => not @membership.has(finding)),
  }
}

// Finds groups for the open findings on a build's pages, once the build has updated them.
pub fn Groups.gather(edit self, findings: [Finding], pages: Pages) {
  lowest = @lowest_by_signature(findings)
  var latest = @membership.values().max() else 0
  for signature, alike in @waiting_by_signature(findings, pages) {
    if lowest.get(signature) is some(group) {
      @admit(alike, group)
    } else if spans_pages(alike, findings) {
      latest += 1
      @admit(alike, latest)
    }
  }
}

// Returns the lowest group that has a finding with each signature.
fn Groups.lowest_by_signature(self, findings: [Finding]) -> Map<Signature, Int> {
  var lowest = Map<Signature, Int>()
  for index, finding in findings {
    group = @of(index + 1) else continue
    edit best = lowest.get_or_insert(finding.signature(), group)
    best = min(best, group)
  }

  lowest
}

// Returns the numbers of the open findings that have no group, in the order of each list's lowest.
fn Groups.waiting_by_signature(
  self,
  findings: [Finding],
  pages: Pages,
) -> Map<Signature, List<Int>> {
  var waiting = Map<Signature, List<Int>>()
  for index, finding in findings {
    if finding.status is :open and pages.has(finding.page) and @of(index + 1) is none {
      waiting.get_or_insert(finding.signature(), []).push(index + 1)
    }
  }

  waiting
}

fn spans_pages(numbers: [Int], findings: [Finding]) -> Bool {
  numbers.any(number => findings[number - 1].page != findings[numbers[0] - 1].page)
}

fn Groups.admit(edit self, numbers: [Int], group: Int) {
  for number in numbers { @membership[number] = group }
}
