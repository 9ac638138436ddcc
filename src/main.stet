// findings COMMAND [--audit FOLDER]
import cli
import error
import io
import ./report
import ./site { NotReady, Site }
import ./store { Store }

// Follows a site's accessibility problems from one build to the next.
data Options {
  audit: cli.File?,  // where the findings are kept (default: audit)
  command: Command,
}

type Command =
  | check(site: cli.File, BuildOptions)  // audit the build that's there now

data BuildOptions {
  marker: MarkerName = ".build-complete",  // the file in SITE that a build writes last
  settle: Settle = 200ms,                  // how long a build has to stay still before it's read
}

type MarkerName = Text where is_one_name(it), "has to be the name of a file directly in SITE"
type Settle = Duration where it >= 20ms, "has to be at least 20ms"

fn is_one_name(name: Str) -> Bool { name is not "" | "." | ".." and not name.contains("/") }

Options is cli.Cli { audit as "--audit FOLDER", command as "COMMAND" }
BuildOptions is cli.Cli { marker as "--marker NAME", settle as "--settle DURATION" }

const not_ready_code: u8 = 3

fn site_at(folder: cli.File, options: BuildOptions, store: Store) -> Site {
  if io.is_within(store.folder, folder.path()) {
    fail error.other("the audit can't be kept inside the site, where a rebuild would wipe it")
  }

  Site { folder: folder.path(), marker_name: options.marker, settle: options.settle }
}

fn check(site: Site, store: Store) -> u8 {
  _lock = store.lock_for_builds()
  build = site.read() catch NotReady(reason) {
    return io.report(not_ready_code, "findings: no finished build: {site.explain(reason)}")
  }

  audit = store.record(build, Clock.now())
  io.write_stdout(report.build(audit, audit.builds.size))
  0
}

fn run(command: Command, store: Store) -> u8 {
  match command {
    :check(folder, options) => check(site_at(folder, options, store), store)
  }
}

fn main() -> u8 {
  options = cli.read<Options>("findings") catch e { return cli.report(e) }
  store = Store { folder: if options.audit is some(folder) { folder.path() } else { "audit" } }
  run(options.command, store) catch e { io.report(1, "findings: {e}") }
}
