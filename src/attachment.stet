// Keeps an inotify watch on whichever folder a path leads to.
//
// Events only end a wait early, and nothing is concluded from them. So losing some does no harm,
// and a timer covers what Linux doesn't report: the folder's return, a link that's repointed, a
// parent that's moved and a write over NFS.
import tasks
import unix { Watch }

const attached_recheck = 1s
const detached_recheck = 200ms
const burst = 50ms  // A build makes thousands of events, and one look will do for many.

pub type Attachment { folder: Path, inotify: unix.Watcher?, watch_id: Int? = none }

pub fn Attachment.new(folder: Path) -> Attachment {
  match take Watch.open() {
    :ok(inotify) => Attachment { folder, inotify }
    :failed(cause) => {
      Log.line("polling, since inotify isn't available: {cause}")
      Attachment { folder, inotify: none }
    }
  }
}

// Call this before looking in the folder, so that a change after the look ends the next wait.
pub fn Attachment.renew(edit self) {
  inotify = @inotify else return

  // Adding a folder that's already watched returns the same id.
  id: Int? = if Watch.add(inotify, @folder) is :ok(added) { added } else { none }
  if @watch_id is some(previous) and id != previous {
    _ = Watch.remove(inotify, previous)  // This fails if the watch ended with its folder.
  }

  @watch_id = id
}

// Waits until it's worth looking again.
pub fn Attachment.wait(self) {
  if @inotify is some(inotify) and @watch_id is not none {
    events = tasks.limit_waits(attached_recheck, () => Watch.read(inotify))
    if events is not :timed_out { _ = tasks.sleep(burst) }
  } else {
    _ = tasks.sleep(detached_recheck)
  }
}
