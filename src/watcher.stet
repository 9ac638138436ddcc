// Audits each build that appears in the site's folder, until the program is stopped. A stop at any
// moment is safe, since a build is saved in one step.
import error
import io
import tasks
import ./attachment { Attachment }
import ./audit { Audit }
import ./builds { Stamp }
import ./report
import ./site { Changed, NotReady, Site, Snapshot }
import ./store { Store }

// A deep page's change makes no event, and has to be named within ten seconds. A look at 5,000
// pages takes 50 to 150 ms.
const recheck_interval = 5s

// A plain marker whose pages have changed. It stays refused, or a slow wipe that takes the marker
// last could pass for a smaller build.
data Spoiled { marker: Stamp, what: Changed }

type Watcher {
  site: Site,
  store: Store,
  lock: io.Lock,
  known_builds: Int,                // how many the audit had when it was last read
  audited: Stamp?,                  // the marker of the latest build in the audit
  snapshot: Snapshot = Snapshot(),  // that build's
  spoiled: Spoiled? = none,
  next_recheck: MonotonicTime,
  suspect: Text? = none,  // the last page that didn't match a list
  last_notice: Text = "",
}

fn Watcher.new(site: Site, store: Store) -> Watcher {
  lock = store.lock_for_builds(site.folder)
  builds = store.load().builds

  // Obstacles aren't saved, so a build that may have had some is read again.
  audited: Stamp? = if builds.last() is some(latest)
      and latest.skipped.all(entry => entry.is_redirect()) {
    latest.marker
  } else {
    none
  }

  Watcher { site, store, lock, known_builds: builds.size, audited, next_recheck: Clock.monotonic() }
}

// A path such as . or .. leads to the working folder or one above it, but not by its name. So it
// can't be relied on to lead to the next folder that has that name.
fn is_nameless(path: Str) -> Bool {
  var names = 0
  for part in path.split('/') {
    match part {
      "" | "." => {}
      ".." => if names > 0 { names -= 1 }
      else => names += 1
    }
  }

  names == 0 and not path.starts_with("/")
}

pub fn run(site: Site, store: Store, is_grouped: Bool) {
  if is_nameless(site.folder.display()) {
    fail error.other(
      "a watcher inside the site would miss its rebuilds, so start it outside the site"
    )
  }

  var watcher = Watcher(site, store)
  var attachment = Attachment(site.folder)
  Log.line("watching {site.folder.display()}")
  while not tasks.is_canceled() {
    attachment.renew()
    if watcher.audit_new_build() is some(audit) {
      io.write_stdout(report.build(audit, audit.builds.size, is_grouped))
    }

    attachment.wait()
  }
}

// Returns the audit if it now has another build.
fn Watcher.audit_new_build(edit self) -> Audit? {
  marker = @site.marker() catch e { return @postpone("can't read the site: {e}") }
  if marker is some(stamp) {
    if @spoiled?.marker == stamp or (@audited == stamp and @site.has_same_obstacles(@snapshot)) {
      return @recheck(stamp)
    }
  }

  reading = @site.read(@suspect) catch failure {
    if failure is NotReady(:altered(stamp, what)) { @spoiled = Spoiled { marker: stamp, what } }
    if failure is NotReady(:unlike_list(path, _)) { @suspect = path }
    return @postpone(match failure {
      NotReady(reason) => @site.explain(reason)
      io.Error(error) => "can't read the site: {error}"
    })
  }

  // A full disk may clear, but an audit that has been removed won't come back.
  audit = @store.record(reading.build, Clock.now(), @lock, @known_builds) catch io.Error(error) {
    if error.reason is :missing { fail error }
    return @postpone("can't save the audit: {error}")
  }

  is_new = audit.builds.size > @known_builds
  (@known_builds, @last_notice) = (audit.builds.size, "")
  (@audited, @snapshot) = (reading.build.marker, reading.snapshot)
  @next_recheck = Clock.monotonic() + recheck_interval
  if is_new { audit } else { none }
}

// Says so if the site isn't a finished build, under a marker that won't be read again.
fn Watcher.recheck(edit self, marker: Stamp) -> Audit? {
  if Clock.monotonic() < @next_recheck { return none }
  @next_recheck = Clock.monotonic() + recheck_interval
  is_spoiled = @spoiled?.marker == marker
  @site.recheck(marker, edit @snapshot) catch failure {
    if is_spoiled and failure is NotReady(:altered(_, what)) { @spoiled = Spoiled { marker, what } }
    return match failure {
      NotReady(:replaced) => none  // The next look will find what's there instead.
      // A page that's being written is sometimes different and sometimes changing.
      NotReady(:unlike_list(path, :changing)) if @has_said(:unlike_list(path, :different)) => none
      NotReady(reason) => @postpone(@site.explain(reason))
      io.Error(error) => @postpone("can't read the site: {error}")
    }
  }

  // Removing a late page satisfies `check`, but that marker is still refused.
  if is_spoiled and @spoiled is some(spoiled) {
    return @postpone(@site.explain(:altered(marker, spoiled.what)))
  }

  @last_notice = ""
  none
}

fn Watcher.has_said(self, reason: NotReady) -> Bool { "{@site.explain(reason)}" == @last_notice }

// Says why there's nothing to report yet, unless that has just been said.
fn Watcher.postpone(edit self, reason: LogLine) -> Audit? {
  notice = "{reason}"
  if notice != @last_notice { Log.line("waiting: {reason}") }
  @last_notice = notice
  none
}
