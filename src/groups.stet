// Gathers alike findings into groups, so that a template's problem can be followed as one.
import json { Json }
import ./checks { Check }
import ./findings { Comment, Finding, Pages, Signature }

// Groups are numbered from 1. A group exists as long as a finding is in it, which is for good.
pub type Groups {
  pub readonly membership: Map<Int, Int> = Map(),  // from a finding's number to its group's
  comments: Map<Int, List<Comment>> = Map(),       // by a group's number
}
  claim every method { keeps_groups(old self, self) }

pub Groups is Json

// Each group has kept its number, its findings and its comments.
pub spec fn keeps_groups(earlier: Groups, later: Groups) -> Bool {
  (every finding, group in earlier.membership { later.membership.get(finding) == group })
    and every group, were in earlier.comments {
      later.comments.get(group) is some(now) and now.size >= were.size and now[..were.size] == were
    }
}

pub fn Groups.new() -> Groups { Groups {} }

// Returns the number of this finding's group.
pub fn Groups.of(self, finding: Int) -> Int? { @membership.get(finding) }

// Returns the numbers of each group's findings, in order.
pub fn Groups.members(self) -> Map<Int, List<Int>> {
  claim every finding, group in @membership {
    result.get(group) is some(members) and members.has(finding)
  }

  claim every group, members in result {
    members.size > 0 and every finding in members { @of(finding) == group }
  }

  @membership.keys().sorted().group_by(finding => @membership[finding])
}

pub data NoSuchGroup { number: Int }

NoSuchGroup is Shown {
  fn text(self) -> LogLine { "there's no group G{@number}" }
}

pub fn Groups.comments_on(self, group: Int) -> [Comment] { @comments.get(group) else [] }

pub fn Groups.comment(edit self, group: Int, take comment: Comment) {
  // The comment goes on that group, if there is one, and nothing else changes.
  claim succeeds == any _, other in old @membership { other == group }
  claim if succeeds {
    @comments_on(group) == (old self).comments_on(group) + [old comment]
  }

  claim every other: Int {
    (succeeds and other == group) or @comments.get(other) == (old @comments).get(other)
  }

  claim identical(@membership, old @membership)

  if not @membership.any((_, other) => other == group) { fail NoSuchGroup { number: group } }
  @comments.get_or_insert(group, []).push(comment)
}

// The part of some findings that's in one group, by their numbers.
pub data Share { group: Int, findings: List<Int> }

// `shares` is in the order of the groups' numbers.
pub data Split { shares: List<Share>, ungrouped: List<Int> }

// Sorts the findings that a plain list or report has rows for into the rows of a grouped one.
pub fn Groups.split(self, findings: [Int]) -> Split {
  // Each finding is in its group's one share, or else is ungrouped, as often as it was given.
  claim result.ungrouped == findings.filter(finding => @of(finding) is none)
  claim every share in result.shares {
    share.findings.size > 0
      and share.findings == findings.filter(finding => @of(finding) == share.group)
  }

  claim every finding in findings {
    @of(finding) is none or any share in result.shares { @of(finding) == share.group }
  }

  claim every at in 1..result.shares.size { result.shares[at - 1].group < result.shares[at].group }

  var by_group = Map<Int, List<Int>>()
  for at, finding in findings {
    invariant every group, share in by_group {
      share.size > 0 and share == findings[..at].filter(done => @of(done) == group)
    }

    invariant every done in findings[..at] {
      if @of(done) is some(group) { by_group.has(group) }
    }

    if @of(finding) is some(group) { by_group.get_or_insert(group, []).push(finding) }
  }

  Split {
    shares: by_group.keys().sorted().map(group => Share { group, findings: by_group[group] }),
    ungrouped: findings.filter(finding => @of(finding) is none),
  }
}

// The build with these pages checked this finding, and left it open.
spec fn is_open_in(pages: Pages, left_out: [Check], findings: [Finding], number: Int) -> Bool {
  findings.get(number - 1) is some(finding)
    and finding.status is :open
    and pages.has(finding.page)
    and not left_out.has(finding.place.check)
}

// `signatures` has each finding's.
spec fn has_signature(signatures: [Signature], number: Int, signature: Signature) -> Bool {
  signatures.get(number - 1) == signature
}

spec fn are_alike(signatures: [Signature], a: Int, b: Int) -> Bool {
  signatures.get(a - 1) is some(signature) and has_signature(signatures, b, signature)
}

// Finds groups for the open findings on a build's pages, once the build has updated them. Those of
// a check that it left out have to wait, since an older audit's lack their addresses until then.
pub fn Groups.gather(edit self, findings: [Finding], pages: Pages, left_out: [Check]) {
  claim every number, _ in @membership {
    (old @membership).has(number) or is_open_in(pages, left_out, findings, number)
  }

  // Nothing leaves a group, so nothing unrelated may enter one. Either the group already had an
  // alike finding, or all of its findings are alike.
  spec all = findings.map(finding => finding.signature())
  claim every number, group in @membership {
    (old @membership).has(number)
      or (any other, its in old @membership { its == group and are_alike(all, number, other) })
      or every other, its in @membership { its != group or are_alike(all, number, other) }
  }

  claim identical(@comments, old @comments)

  signatures = findings.map(finding => finding.signature())
  lowest = @lowest_by_signature(signatures)
  var latest = @membership.values().max() else 0
  spec highest = latest
  for signature, alike in @waiting_by_signature(findings, signatures, pages, left_out) {
    invariant every finding, group in old @membership { @of(finding) == group }
    invariant latest >= highest and every _, group in @membership { group <= latest }
    invariant every number, group in @membership {
      (old @membership).has(number)
        or (any other, its in old @membership {
          its == group and are_alike(signatures, number, other)
        })
        or (group > highest and every other, its in @membership {
          its != group or are_alike(signatures, number, other)
        })
    }

    if lowest.get(signature) is some(group) {
      admit(edit @membership, alike, group)
    } else if spans_pages(alike, findings) {
      latest += 1
      admit(edit @membership, alike, latest)
    }
  }
}

// Returns the lowest group that has a finding with each signature.
fn Groups.lowest_by_signature(self, signatures: [Signature]) -> Map<Signature, Int> {
  claim every signature, group in result {
    any number, its in @membership {
      its == group and has_signature(signatures, number, signature)
    }
  }

  var lowest = Map<Signature, Int>()
  for index, signature in signatures {
    group = @of(index + 1) else continue
    edit best = lowest.get_or_insert(signature, group)
    best = min(best, group)
  }

  lowest
}

// Returns the numbers of the open findings that have no group, in the order of each list's lowest.
fn Groups.waiting_by_signature(
  self,
  findings: [Finding],
  signatures: [Signature],
  pages: Pages,
  left_out: [Check],
) -> Map<Signature, List<Int>> {
  claim every signature, numbers in result {
    every number in numbers {
      is_open_in(pages, left_out, findings, number)
        and @of(number) is none
        and has_signature(signatures, number, signature)
    }
  }

  var waiting = Map<Signature, List<Int>>()
  for index, finding in findings {
    is_checked = pages.has(finding.page) and not left_out.has(finding.place.check)
    if finding.status is :open and is_checked and @of(index + 1) is none {
      waiting.get_or_insert(signatures[index], []).push(index + 1)
    }
  }

  waiting
}

fn spans_pages(numbers: [Int], findings: [Finding]) -> Bool {
  numbers.any(number => findings[number - 1].page != findings[numbers[0] - 1].page)
}

fn admit(edit membership: Map<Int, Int>, numbers: [Int], group: Int) {
  claim every number: Int {
    membership.get(number)
      == if numbers.has(number) { some(group) } else { (old membership).get(number) }
  }

  for number in numbers { membership[number] = group }
}
