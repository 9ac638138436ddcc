// Audits each build that appears in the site's folder, until the program is stopped. A stop at any
// moment is safe, since a build is saved in one step.
import io
import tasks
import ./attachment { Attachment }
import ./audit { Audit }
import ./report
import ./site { NotReady, Obstacles, Site, Stamp }
import ./store { Store }

type Watcher {
  site: Site,
  store: Store,
  lock: io.Lock,
  known_builds: Int,             // how many the audit had when it was last read
  audited: Stamp?,               // the marker of the latest build in the audit
  obstacles: Obstacles = Map(),  // that build's
  // A plain marker whose pages have changed. It stays refused, or a slow wipe that takes the marker
  // last could pass for a smaller build.
  spoiled: Stamp? = none,
  suspect: Text? = none,  // the last page that didn't match a list
  last_notice: Text = "",
}

fn Watcher.new(site: Site, store: Store) -> Watcher {
  lock = store.lock_for_builds(site.folder)
  builds = store.load().builds

  // Obstacles aren't saved, so a build that may have had some is read again.
  audited: Stamp? = if builds.last() is some(latest)
      and latest.skipped.all(entry => entry.is_redirect()) {
    latest.marker
  } else {
    none
  }

  Watcher { site, store, lock, known_builds: builds.size, audited }
}

pub fn run(site: Site, store: Store, is_grouped: Bool) {
  var watcher = Watcher(site, store)
  var attachment = Attachment(site.folder)
  Log.line("watching {site.folder.display()}")
  while not tasks.is_canceled() {
    attachment.renew()
    if watcher.audit_new_build() is some(audit) {
      io.write_stdout(report.build(audit, audit.builds.size, is_grouped))
    }

    attachment.wait()
  }
}

// Returns the audit if it now has another build.
fn Watcher.audit_new_build(edit self) -> Audit? {
  marker = @site.marker() catch e { return @postpone("can't read the site: {e}") }
  if marker is some(stamp) {
    if @spoiled == stamp or (@audited == stamp and @site.still_has(@obstacles)) { return none }
  }

  build = @site.read(@suspect) catch failure {
    if failure is NotReady(:altered(stamp, _)) { @spoiled = stamp }
    if failure is NotReady(:unlike_list(path, _)) { @suspect = path }
    return @postpone(match failure {
      NotReady(reason) => @site.explain(reason)
      io.Error(error) => "can't read the site: {error}"
    })
  }

  // A full disk may clear, but an audit that has been removed won't come back.
  audit = @store.record(build, Clock.now(), @lock, @known_builds) catch io.Error(error) {
    if error.reason is :missing { fail error }
    return @postpone("can't save the audit: {error}")
  }

  is_new = audit.builds.size > @known_builds
  (@known_builds, @last_notice) = (audit.builds.size, "")
  (@audited, @obstacles) = (build.marker, build.obstacles)
  if is_new { audit } else { none }
}

// Says why there's nothing to report yet, unless that has just been said.
fn Watcher.postpone(edit self, reason: LogLine) -> Audit? {
  notice = "{reason}"
  if notice != @last_notice { Log.line("waiting: {reason}") }
  @last_notice = notice
  none
}
