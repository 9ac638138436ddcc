// Reads one whole build from a folder that may be wiped or rewritten at any moment.
//
// It surveys the folder, reads the pages, and then surveys whatever the path leads to by then. The
// pages count only if the two surveys agree, and the marker vouches for them. A marker that lists
// its pages does that by their bytes, and a plain one by being newer.
part survey, vouching, reasons, snapshot

import file_details
import io
import system { FileTime }
import tasks
import ./builds { Build, Skipped, Stamp }
import ./checks { Check }
import ./findings
import ./listing { BadLine, Listing }
import ./places

// `settle` has to be longer than a tick of the disk's clock, or a page that's rewritten during the
// read could keep its stamp.
pub data Site { folder: Path, marker_name: Text, settle: Duration, left_out: List<Check> = [] }

// A finished build, and what's needed to tell cheaply whether the folder still holds it.
pub data Reading { build: Build, snapshot: Snapshot }

// Returns the stamp of the marker that's there now.
pub fn Site.marker(self) -> Stamp? {
  @marker_in(io.Folder.open_to_read(@folder)) catch e {
    if is_gone(e) { none } else { fail e }
  }
}

fn Site.marker_in(self, folder: io.Folder) -> Stamp? {
  file = try file_details.metadata_in(folder, @marker_name)
  if file.kind is :file { Stamp.of(file) } else { none }
}

// Returns the finished build that's in the folder, or fails with NotReady. `suspect` is a page to
// compare with the list first, so that waiting for it doesn't take a read of all the others.
pub fn Site.read(self, suspect: Str? = none) -> Reading {
  // There were two surveys, which found the same marker and the same pages.
  claim if succeeds { Site.survey.calls.size == 2 }
  claim if succeeds {
    last Site.survey returned second
      and second.marker == result.build.marker
      and every Site.survey returned survey {
        survey.marker == second.marker and survey.pages == second.pages
      }
  }

  // In both, a plain marker vouched for the pages and for every folder above them, and a list had
  // no page that was missing.
  claim if succeeds { Site.read_listing(_, result.build.marker) returned _ }
  claim if succeeds {
    last Site.read_listing returned list
      and every Site.survey returned survey { is_vouched_for(survey, list) }
  }

  // Under a list, every page that's added to the build has the listed bytes.
  claim before Build.add_page(_, path, contents) {
    last Site.read_listing returned list
      and if list is some(listed) { listed.vouches_for(path, contents) }
  }

  // A page is only passed over for being unreadable, and never for having the wrong bytes.
  claim if succeeds {
    every read_page(_, _, _, _) failed problem { problem is io.Error { reason: :denied, .. } }
  }

  // The build has no page that they didn't find.
  claim if succeeds {
    last Site.survey returned survey
      and every path, _ in result.build.pages { survey.pages.has(path) }
  }

  // Every page is read between the two.
  claim before read_pages(_, _, _, _) { Site.survey.calls.size == 1 }

  // A redirect is never checked.
  claim before places.inspect(page, _) { not page.is_redirect }

  // The build says just which checks were left out, and has nothing from them.
  claim before places.inspect(_, left_out) { left_out == @left_out }
  claim if succeeds {
    result.build.left_out == @left_out and findings.leaves_out(result.build.pages, @left_out)
  }

  marker = @marker() else fail NotReady.no_marker
  @under_marker(marker, list => @read_between_surveys(marker, list, suspect))
}

// Calls `look` with the marker's list, if it has one. Whatever shows meanwhile that the build isn't
// finished, or has been replaced, becomes a NotReady.
fn Site.under_marker<T: Owned>(
  self,
  marker: Stamp,
  look: fn(Listing?) -> T fails Changed | NotReady | io.Error,
) -> T {
  var is_listed = false
  {
    list = @read_listing(marker)
    is_listed = list is not none
    look(list)
  } catch failure {
    match failure {
      BadLine(line) => fail NotReady.bad_line(line.number)
      Changed(what) => fail @reason_for(what, marker, is_listed)
      NotReady(reason) => fail reason
      io.Error(error) => if is_gone(error) { fail NotReady.replaced } else { fail error }
    }
  }
}

fn pause(folder: io.Folder, length: Duration) {
  if tasks.sleep(length) is not :woke { fail folder.error("", :canceled) }
}

fn Site.read_between_surveys(self, marker: Stamp, list: Listing?, suspect: Str?) -> Reading {
  folder = io.Folder.open_to_read(@folder)
  first = @survey(folder)
  @expect_finished(folder, first, marker, list)
  if list is not none and suspect is some(path) and first.pages.get(path) is some(stamp) {
    _ = read_unless_denied(folder, path, stamp, list)
  }

  pause(folder, @settle)
  build = read_pages(folder, first, list, @left_out)

  // The second survey comes after this, and notices an obstacle that has already gone.
  snapshot = if build.is_listed { Snapshot.of(folder, first, build.skipped) } else { Snapshot() }
  second = @survey(io.Folder.open_to_read(@folder))
  if second.marker != marker { fail NotReady.replaced }

  // Only the pages are compared, because other files and links may come and go.
  if second.pages != first.pages {
    fail Changed.page(first_difference(first.pages, second.pages))
  }

  second.expect_vouched_for(list)
  Reading { build, snapshot }
}

fn first_difference(a: Map<Text, Stamp>, b: Map<Text, Stamp>) -> Text {
  paths = a.keys() + b.keys()
  copy paths.first_where(path => a.get(path) != b.get(path)) else panic("the two have to differ")
}

fn read_pages(folder: io.Folder, survey: Survey, list: Listing?, left_out: [Check]) -> Build {
  claim if succeeds {
    result.marker == survey.marker and every path, _ in result.pages { survey.pages.has(path) }
  }

  claim if succeeds {
    result.left_out == left_out and findings.leaves_out(result.pages, left_out)
  }

  // Every page is read, and the build's pages all come from add_page.
  claim if succeeds {
    (every path, _ in survey.pages { read_page(_, path) called })
      and every path, _ in result.pages { Build.add_page(_, path) called }
  }

  var build = Build {
    marker: survey.marker,
    pages: Map(),
    skipped: survey.skipped,
    is_listed: list is not none,
    left_out: copy left_out,
  }

  for path, stamp in survey.pages {
    contents = read_unless_denied(folder, path, stamp, list) else {
      build.skipped.push(Skipped { path, reason: "{system.FsError.denied}" })
      continue
    }

    build.add_page(path, contents)
  }

  build
}

// A page that the program may not read is passed over, whatever a list says of it.
fn read_unless_denied(folder: io.Folder, path: Str, surveyed: Stamp, list: Listing?) -> List<u8>? {
  read_page(folder, path, surveyed, list) catch io.Error { reason: :denied, .. } { none }
}

// The surveys alone would miss a subfolder that's swapped for another, and then swapped back.
fn read_page(folder: io.Folder, path: Str, surveyed: Stamp, list: Listing?) -> List<u8> {
  file = folder.open(path) catch e {
    if is_gone(e) { fail Changed.page(path) }
    fail e
  }

  bytes = file.read_all()
  if Stamp.of(file_details.metadata_of(file)) != surveyed { fail Changed.page(path) }
  if list is some(listed) and not listed.vouches_for(path, bytes) {
    fail NotReady.unlike_list(path, if listed.digests.has(path) { :different } else { :unlisted })
  }

  bytes
}
