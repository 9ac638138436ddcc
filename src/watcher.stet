// Audits each build that appears in the site's folder, until the program is stopped. A stop at any
// moment is safe, since a build is saved in one step.
import error
import io
import tasks
import ./attachment { Attachment }
import ./builds { Stamp }
import ./findings
import ./lookout { Lookout }
import ./report
import ./site { NotReady, Reading, Site }
import ./store { Store }

// A deep page's change makes no event, and has to be named within ten seconds. A look at 5,000
// pages takes 50 to 150 ms.
const recheck_interval = 5s

// Why the watcher is waiting.
type Delay = not_ready(NotReady) | cant_read(io.Error) | cant_save(io.Error)

fn Delay.explain(self, site: Site) -> LogLine {
  match self {
    :not_ready(reason) => site.explain(reason)
    :cant_read(error) => "can't read the site: {error}"
    :cant_save(error) => "can't save the audit: {error}"
  }
}

type Watcher {
  site: Site,
  store: Store,
  is_grouped: Bool,
  lock: io.Lock,
  lookout: Lookout,
  known_builds: Int,  // how many the audit had when it was last read
  next_recheck: MonotonicTime,
  delay: Delay? = none,  // the one that it last gave, unless that's over
}

fn Watcher.new(site: Site, store: Store, is_grouped: Bool) -> Watcher {
  lock = store.lock_for_builds(site.folder)
  records = store.load().builds
  Watcher {
    site,
    store,
    is_grouped,
    lock,
    lookout: Lookout(site, records),
    known_builds: records.size,
    next_recheck: Clock.monotonic(),
  }
}

// A path such as . or .. leads to the working folder or one above it, but not by its name. So it
// can't be relied on to lead to the next folder that has that name.
fn is_nameless(path: Str) -> Bool {
  var names = 0
  for part in path.split('/') {
    match part {
      "" | "." => {}
      ".." => if names > 0 { names -= 1 }
      else => names += 1
    }
  }

  names == 0 and not path.starts_with("/")
}

pub fn run(site: Site, store: Store, is_grouped: Bool) {
  if is_nameless(site.folder.display()) {
    fail error.other(
      "a watcher inside the site would miss its rebuilds, so start it outside the site"
    )
  }

  var watcher = Watcher(site, store, is_grouped)
  var attachment = Attachment(site.folder)
  Log.line("watching {site.folder.display()}")
  while not tasks.is_canceled() {
    attachment.renew()
    watcher.look()
    attachment.wait()
  }
}

// Audits the site's build if it's new, or says why that has to wait.
fn Watcher.look(edit self) {
  reading = {
    if @lookout.known_marker() is some(marker) { return @recheck(marker) }
    @lookout.read()
  } catch failure {
    return @postpone(match failure {
      NotReady(reason) => :not_ready(reason)
      io.Error(error) => :cant_read(error)
    })
  }

  @audit(reading)
}

fn Watcher.audit(edit self, take reading: Reading) {
  proved require findings.leaves_out(reading.build.pages, reading.build.left_out)

  // A full disk may clear, but an audit that has been removed won't come back.
  audit = @store.record(reading.build, Clock.now(), @lock, @known_builds) catch io.Error(error) {
    if error.reason is :missing { fail error }
    return @postpone(:cant_save(error))
  }

  is_new = audit.builds.size > @known_builds
  (@known_builds, @delay) = (audit.builds.size, none)
  @lookout.note_audited(reading)
  @next_recheck = Clock.monotonic() + recheck_interval
  if is_new {
    io.write_stdout(report.build(audit, audit.builds.size, @is_grouped))
  }
}

// Every so often, fails if the site has stopped being a finished build under a known marker.
fn Watcher.recheck(edit self, marker: Stamp) {
  proved require @lookout.knows(marker)

  if Clock.monotonic() < @next_recheck { return }
  @next_recheck = Clock.monotonic() + recheck_interval
  @lookout.recheck(marker) catch NotReady(reason) {
    if is_news(reason, @delay) { fail reason } else { return }
  }

  @delay = none
}

// A recheck can catch the site in the middle of a change.
fn is_news(reason: NotReady, delay: Delay?) -> Bool {
  match reason {
    :replaced => false  // The next look will find what's there instead.
    // A page that's being written is sometimes different and sometimes changing.
    :unlike_list(path, :changing) => delay != Delay.not_ready(:unlike_list(path, :different))
    else => true
  }
}

// Says why there's nothing to report yet, unless that would print the same line again.
fn Watcher.postpone(edit self, take delay: Delay) {
  line = delay.explain(@site)
  is_repeat = @delay is some(last) and "{last.explain(@site)}" == "{line}"
  if not is_repeat { Log.line("waiting: {line}") }
  @delay = delay
}
