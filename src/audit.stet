// All that's kept about a site: its findings, their groups, and what each build did to them.
import json { Json }
import ./builds { Build, Skipped, Stamp }
import ./checks { Check }
import ./findings { Bystanders, Comment, Finding, Pages, Status }
import ./groups { Groups }

// `absent` means that the finding's page was in the build before, and isn't in this one.
pub type ChangeKind = new | returned | fixed | unconfirmed | absent

pub data Change { number: Int, kind: ChangeKind }

pub data BuildRecord {
  time: Moment,
  marker: Stamp,
  page_count: Int,
  skipped: List<Skipped>,
  changes: List<Change>,
  left_out: List<Check> = [],
}

// Findings and builds are both numbered from 1, by their positions.
pub type Audit {
  pub readonly findings: List<Finding> = [],
  pub readonly builds: List<BuildRecord> = [],
  pub readonly groups: Groups = Groups(),
  present_pages: Set<Text> = Set(),  // those that were checked in the latest build
  bystanders: Bystanders = Map(),
}
  // A build only lists findings that exist. A saved audit that breaks this is refused as damaged.
  claim every build in @builds {
    every change in build.changes { 1 <= change.number <= @findings.size }
  }

  // The same goes for a group.
  claim every number, _ in @groups.membership { 1 <= number <= @findings.size }

  // Whatever is done to an audit, each number keeps its page, its check and its comments.
  claim every method {
    @findings.size >= (old @findings).size and every index, was in old @findings {
      @findings[index].page == was.page
        and @findings[index].place.check == was.place.check
        and @findings[index].comments.size >= was.comments.size
        and @findings[index].comments[..was.comments.size] == was.comments
    }
  }

  // Each group keeps its number, its findings and its comments too.
  claim every method { groups.keeps_groups(old @groups, @groups) }

  // Only a build changes a status or adds to the history, and nothing rewrites that.
  claim every method except [record] {
    @findings.map(finding => finding.status) == (old @findings).map(finding => finding.status)
      and @builds == old @builds
  }

  claim every method {
    @builds.size >= (old @builds).size and every index, was in old @builds { @builds[index] == was }
  }

pub Audit is Json { is_saved = true }

pub fn Audit.new() -> Audit { Audit {} }

// What an auditor shows or comments on, which is written as 7 or G7.
pub type Target = finding(Int) | group(Int)

pub Target is Shown {
  fn text(self) -> Text {
    match self {
      :finding(number) => "{number}"
      :group(number) => "G{number}"
    }
  }
}

pub Target is FromText {
  misfit = "has to be a finding's number, or a group's such as G1"

  fn read(text: Str) -> Target? {
    digits = text.strip_prefix("G") else return Target.finding(try text.to_int())
    Target.group(try digits.parse_digits(10))
  }
}

pub data NoSuchFinding { number: Int }

NoSuchFinding is Shown {
  fn text(self) -> LogLine { "there's no finding #{@number}" }
}

pub fn Audit.finding(self, number: Int) -> read Finding {
  if not (1 <= number <= @findings.size) { fail NoSuchFinding { number } }
  @findings[number - 1]
}

pub fn Audit.is_present(self, page: Str) -> Bool { @present_pages.has(page) }

// What a list calls a finding or a group.
pub type State = open | unconfirmed | absent | fixed

pub fn Audit.state(self, finding: Finding) -> State {
  match finding.status {
    :fixed => :fixed
    _ if not @is_present(finding.page) => :absent
    :open => :open
    :unconfirmed => :unconfirmed
  }
}

// `members` has the numbers of the group's findings.
pub fn Audit.group_state(self, members: [Int]) -> State {
  claim (result is :fixed) == every number in members { @findings[number - 1].status is :fixed }

  states = members.map(number => @state(@findings[number - 1]))
  if states.has(:open) { return :open }
  if states.has(:unconfirmed) { return :unconfirmed }
  if states.has(:absent) { :absent } else { :fixed }
}

// Returns whether this is the latest build. An older one's marker is a rollback, which counts as
// another build, and so does a list that's read with a page that had to be skipped before.
fn Audit.is_current(self, build: Build) -> Bool {
  @builds.last() is some(latest)
    and latest.marker == build.marker
    and (not build.is_listed or build.pages.all((path, _) => @is_present(path)))
}

// What each kind of row in a build's list means, given the audit before that build, and the
// findings after it.
spec fn is_true_of(change: Change, earlier: Audit, later: [Finding], pages: Pages) -> Bool {
  now = later.get(change.number - 1) else return false
  was = earlier.findings.get(change.number - 1) else return change.kind is :new
  match change.kind {
    :new => false
    :returned => was.status is not :open and now.status is :open
    :fixed => was.status is not :fixed and now.status is :fixed
    :unconfirmed => was.status is :open and now.status is :unconfirmed
    :absent =>
      was.status is not :fixed and earlier.present_pages.has(was.page) and not pages.has(was.page)
  }
}

pub fn Audit.record(edit self, build: Build, time: Moment) {
  proved require findings.leaves_out(build.pages, build.left_out)

  // A finding that this build fixes is on one of its pages, where nothing fails that check.
  claim every index, now in @findings {
    if now.status is :fixed and (old @findings).get(index)?.status != :fixed {
      findings.is_present_and_passes(build.pages, build.left_out, now.page, now.place.check)
    }
  }

  // Unless the build is already recorded, it fixes every such finding.
  claim (old self).is_current(build) or every index, was in old @findings {
    if findings.is_present_and_passes(build.pages, build.left_out, was.page, was.place.check) {
      @findings[index].status is :fixed
    }
  }

  // A page that's absent changes none of its findings.
  claim every index, was in old @findings { build.pages.has(was.page) or @findings[index] == was }

  // A check that's left out changes none of its findings, and gets no new one.
  claim every index, now in @findings {
    not build.left_out.has(now.place.check) or (old @findings).get(index) == now
  }

  // Nor does one of them enter a group.
  claim every number, _ in @groups.membership {
    (old @groups).membership.has(number)
      or not build.left_out.has(@findings[number - 1].place.check)
  }

  // The history says what was left out.
  claim if @builds.get((old @builds).size) is some(added) { added.left_out == build.left_out }

  // The latest build isn't recorded twice, unless it's listed and has gained a page. Any other is
  // added to the history.
  claim if @builds.size == (old @builds).size { identical(self, old self) }
  spec gains_a_page = any path, _ in build.pages { not (old @present_pages).has(path) }
  spec is_another =
    (old @builds).last()?.marker != build.marker or (build.is_listed and gains_a_page)
  claim @builds.size == (old @builds).size + if is_another { 1 } else { 0 }
  claim @builds.last()?.marker == build.marker

  // Its list has exactly the findings that changed, each once and under the right kind.
  claim if @builds.get((old @builds).size) is some(added) {
    (every change: Change {
      added.changes.has(change) == is_true_of(change, old self, @findings, build.pages)
    })
      and every at in 1..added.changes.size {
        added.changes[at - 1].number < added.changes[at].number
      }
  }

  // Its pages are then the present ones, and their problems are exactly their open findings, for
  // each check that was run.
  claim if @builds.size > (old @builds).size {
    (every path: Text { @present_pages.has(path) == build.pages.has(path) })
      and any positions: List<Size?> {
        findings.pair_off(@findings, build.pages, build.left_out, positions)
      }
  }

  // A problem that hasn't moved keeps its number, whatever line it's now on.
  claim if @builds.size > (old @builds).size {
    findings.keeps_unmoved(old @findings, @findings, build.pages)
  }

  // So does the only element with its name, wherever it has moved on its page.
  claim if @builds.size > (old @builds).size {
    findings.keeps_only_names(old @findings, @findings, build.pages)
  }

  if @is_current(build) { return }
  statuses = @findings.map(finding => finding.status)
  findings.apply_build(edit @findings, edit @bystanders, build.pages, build.left_out)
  @groups.gather(@findings, build.pages, build.left_out)

  var changes = List<Change>()
  for index, finding in @findings {
    invariant every at in 1..changes.size { changes[at - 1].number < changes[at].number }
    invariant every change in changes {
      change.number <= index and is_true_of(change, old self, @findings, build.pages)
    }

    has_left = @is_present(finding.page) and not build.pages.has(finding.page)
    kind = change_between(statuses.get(index), finding.status, has_left) else continue
    changes.push(Change { number: index + 1, kind })
  }

  @present_pages = Set.of(build.pages.keys())
  @builds.push(BuildRecord {
    time,
    marker: build.marker,
    page_count: build.pages.size,
    skipped: worth_reporting(build.skipped, @findings),
    changes,
    left_out: build.left_out,
  })
}

// Sites have hundreds of redirects, so only those that hide an unfixed finding get a row.
fn worth_reporting(skipped: [Skipped], findings: [Finding]) -> List<Skipped> {
  claim every page: Skipped {
    result.has(page)
      == (skipped.has(page)
        and (not page.is_redirect() or any finding in findings {
          finding.page == page.path and finding.status is not :fixed
        }))
  }

  var unfixed = Set<Text>()
  for at, finding in findings {
    invariant every path in unfixed {
      any done in findings[..at] { done.page == path and done.status is not :fixed }
    }

    invariant every done in findings[..at] { done.status is :fixed or unfixed.has(done.page) }

    if finding.status is not :fixed { unfixed.add(finding.page) }
  }

  skipped.filter(page => not page.is_redirect() or unfixed.has(page.path))
}

table change_between(was: Status?, now: Status, has_page_left: Bool) -> ChangeKind? {
  none                               | _            | _    => :new
  some(:fixed)                       | :fixed       | _    => none
  _                                  | _            | true => :absent
  some(:fixed) or some(:unconfirmed) | :open        | _    => :returned
  _                                  | :fixed       | _    => :fixed
  some(:open)                        | :unconfirmed | _    => :unconfirmed
  _                                  | _            | _    => none
}

pub fn Audit.comment(edit self, number: Int, take comment: Comment) {
  // The comment goes on the finding with that number, if there is one, and nothing else changes.
  claim succeeds == (1 <= number <= (old @findings).size)
  claim @findings.size == (old @findings).size and every index, was in old @findings {
    @findings[index]
      == if index == number - 1 {
        Finding { ..was, comments: @findings[index].comments }
      } else {
        was
      }
  }

  claim if succeeds {
    @findings[number - 1].comments == (old @findings)[number - 1].comments + [old comment]
  }

  claim @present_pages == old @present_pages and @bystanders == old @bystanders
  claim identical(@groups, old @groups)

  if not (1 <= number <= @findings.size) { fail NoSuchFinding { number } }
  @findings[number - 1].comments.push(comment)
}

pub fn Audit.comment_on_group(edit self, group: Int, take comment: Comment) {
  claim identical(self, Audit { ..old self, groups: @groups })

  @groups.comment(group, comment)
}
