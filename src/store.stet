// Keeps the audit in one file, so that a build or a comment is saved whole or not at all.
import error
import file_details
import io
import json
import ./audit { Audit, Target }
import ./builds { Build }
import ./findings { Comment }

pub data Store { folder: Path }

pub data Damaged { path: Text, cause: json.Error }

Damaged is Shown {
  fn text(self) -> LogLine { "can't use {@path}: {@cause}" }
}

fn Store.file(self) -> Path { "{@folder}/audit.json" }

// Only the holder of this lock may record builds. Otherwise a slow reader could record an old
// build on top of a newer one. Comments don't need it.
pub fn Store.lock_for_builds(self, site_folder: Path) -> io.Lock {
  io.make_folders(@folder)

  // Both have to exist first, or is_within would look above them, which the limits don't allow.
  if io.exists(site_folder) and io.is_within(@folder, site_folder) {
    fail error.other("the audit can't be kept inside the site, where a rebuild would wipe it")
  }

  io.lock("{@folder}/", 0s) catch io.Error { reason: :busy, .. } {
    fail error.other("another watch or check is using {@folder.display()}")
  }
}

// A lock stays with its folder, even once another has taken that name.
fn Store.is_locked_by(self, lock: io.Lock) -> Bool {
  file_details.metadata(@folder, follow: true) is some(folder)
    and folder.is_same_file(file_details.metadata_of(lock.file))
}

pub fn Store.has_audit(self) -> Bool { io.exists(@file()) }

pub fn Store.load(self) -> Audit {
  if @has_audit() { @decode(io.read(@file())) } else { Audit() }
}

// Returns the audit as it was saved. The caller has seen it with `known_builds`, and if some of
// those have gone, their numbers would be given out again.
pub fn Store.record(
  self,
  build: Build,
  time: Moment,
  lock: io.Lock,
  known_builds: Int = 0,
) -> Audit {
  proved require findings.leaves_out(build.pages, build.left_out)

  var saved = Audit()
  io.update(@file(), contents => {
    saved = @decode(contents)
    if saved.builds.size < known_builds or not @is_locked_by(lock) {
      fail error.other("the audit in {@folder.display()} has been removed or replaced")
    }

    saved.record(build, time)
    json.encode(saved).into_bytes()
  })

  saved
}

pub fn Store.comment(self, target: Target, comment: Comment) {
  io.update(@file(), contents => {
    var audit = @decode(contents)
    match target {
      :finding(number) => audit.comment(number, comment)
      :group(number) => audit.comment_on_group(number, comment)
    }

    json.encode(audit).into_bytes()
  })
}

// A missing file is an empty audit, but a damaged one isn't, since saving would then erase it.
fn Store.decode(self, contents: [u8]?) -> Audit {
  json.decode_saved<Audit>(contents else return Audit()) catch cause {
    fail Damaged { path: @file().display(), cause }
  }
}
