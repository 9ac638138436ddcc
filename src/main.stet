// findings COMMAND [--audit FOLDER]
import cli
import error
import io
import ./audit { Audit, Target }
import ./checks { Check }
import ./findings { Comment }
import ./report
import ./site { NotReady, Site }
import ./store { Store }
import ./watcher

// Whatever is recorded is what the latest read of the site returned.
claim before Store.record(_, build, _, _, _) {
  last Site.read returned reading and identical(reading.build, build)
}

// There's no other way to change the audit.
claim never uses files except [files.read, Store.record, Store.comment, Store.lock_for_builds]

// Follows a site's accessibility problems from one build to the next.
data Options {
  audit: cli.File?,  // where the findings are kept (default: audit)
  command: Command,
}

type Command =
  | watch(site: cli.File, BuildOptions)  // audit each new build, until stopped
  | check(site: cli.File, BuildOptions)  // audit the build that's there now
  | list(ListOptions)  // list the findings that aren't fixed
  | show(number: Target)  // show a finding, or a group such as G1, with its comments
  | comment(number: Target, text: CommentText, CommentOptions)  // comment on a finding or a group
  | report(build: Int?, ReportOptions)  // list what a build changed (default: the latest)

data BuildOptions {
  marker: MarkerName = ".build-complete",  // the file in SITE that a build writes last
  settle: Settle = 200ms,  // how long a build has to stay still before it's read
  grouped: Bool,  // one row for each group of alike findings
  without: CheckNames?,  // leave out one or two of image, field and heading, as in image,heading
}

data ListOptions {
  all: Bool,      // include the fixed ones
  grouped: Bool,  // one row for each group of alike findings
}

data ReportOptions {
  grouped: Bool,  // one row for each group of alike findings
}

data CommentOptions {
  by: Text?,  // who's commenting (default: $USER)
}

type CommentText = Text where not it.is_blank(), "can't be blank"
type MarkerName = Text where is_one_name(it), "has to be the name of a file directly in SITE"
type Settle = Duration where it >= 20ms, "has to be at least 20ms"

fn is_one_name(name: Str) -> Bool { name is not "" | "." | ".." and not name.contains("/") }

const check_names_rule: Literal =
  "has to be image, field or heading, or two of those with a comma between"

// One check or two, written as image,heading.
data CheckNames { checks: List<Check> }

CheckNames is Shown {
  fn text(self) -> Text { @checks.map(check => check.label).join(",") }
}

CheckNames is FromText {
  misfit = check_names_rule

  fn read(text: Str) -> CheckNames? {
    names = text.split(',').list()
    checks = Check.all.filter(check => names.has(check.label))

    // A name that's unknown or repeated adds no check.
    if checks.size == names.size and 1 <= checks.size <= 2 { CheckNames { checks } } else { none }
  }
}

Options is cli.Cli { audit as "--audit FOLDER", command as "COMMAND" }

BuildOptions is cli.Cli {
  marker as "--marker NAME", settle as "--settle DURATION", without as "--without CHECKS"
}

ListOptions is cli.Cli
ReportOptions is cli.Cli
CommentOptions is cli.Cli { by as "--by NAME" }

const not_ready_code: u8 = 3

fn site_at(folder: cli.File, options: BuildOptions) -> Site {
  left_out = options.without?.checks else []
  Site { folder: folder.path(), marker_name: options.marker, settle: options.settle, left_out }
}

fn check(site: Site, store: Store, is_grouped: Bool) -> u8 {
  lock = store.lock_for_builds(site.folder)
  reading = site.read() catch NotReady(reason) {
    return io.report(not_ready_code, "findings: no finished build: {site.explain(reason)}")
  }

  audit = store.record(reading.build, Clock.now(), lock)
  io.write_stdout(report.build(audit, audit.builds.size, is_grouped))
  0
}

// A mistyped folder mustn't look like a site with no problems.
fn expect_audit(store: Store) {
  if not store.has_audit() {
    fail error.other("no build has been audited in {store.folder.display()}")
  }
}

fn load(store: Store) -> Audit {
  expect_audit(store)
  store.load()
}

fn add_comment(store: Store, target: Target, text: Str, by: Text?) {
  expect_audit(store)
  author: Text =
    by else copy Str(Env.get("USER") else fail error.other("say who you are with --by"))
  store.comment(target, Comment { author, time: Clock.now(), text })
}

fn print_report(audit: Audit, build: Int?, is_grouped: Bool) {
  number = build else audit.builds.size
  if not (1 <= number <= audit.builds.size) { fail error.other("there's no build {number}") }
  io.write_stdout(report.build(audit, number, is_grouped))
}

fn run(command: Command, store: Store) -> u8 {
  match command {
    :watch(folder, options) => watcher.run(site_at(folder, options), store, options.grouped)
    :check(folder, options) => return check(site_at(folder, options), store, options.grouped)
    :list(options) => io.write_stdout(report.list(load(store), options.all, options.grouped))
    :show(:finding(number)) => io.write_stdout(report.details(load(store), number))
    :show(:group(number)) => io.write_stdout(report.group_details(load(store), number))
    :comment(target, text, options) => add_comment(store, target, text, options.by)
    :report(build, options) => print_report(load(store), build, options.grouped)
  }

  0
}

fn main() -> u8 {
  options = cli.read<Options>("findings") catch e {
    // An empty shell variable leaves --without with no value at all.
    lacks_checks =
      e.reason is :missing_value | :value_starts_with_dash and "{e.name}" == "--without"
    return cli.report(
      if lacks_checks { cli.invalid("findings", "--without {check_names_rule}") } else { e }
    )
  }

  store = Store { folder: if options.audit is some(folder) { folder.path() } else { "audit" } }
  run(options.command, store) catch e { io.report(1, "findings: {e}") }
}
