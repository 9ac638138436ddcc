// Reads one whole build from a folder that may be wiped or rewritten at any moment.
//
// It surveys the folder, reads the pages, and then surveys whatever the path leads to by then. The
// pages count only if the two surveys agree, and the marker vouches for them. A marker that lists
// its pages does that by their bytes, and a plain one by being newer.
import file_details
import io
import system { FileTime }
import tasks
import unix { Metadata }
import extra/mime
import ./checks { Check }
import ./findings { Page, Pages }
import ./listing { BadLine, Listing }
import ./outline
import ./places

// `settle` has to be longer than a tick of the disk's clock, or a page that's rewritten during the
// read could keep its stamp.
pub data Site { folder: Path, marker_name: Text, settle: Duration, left_out: List<Check> = [] }

// One version of one file. It has the time of the last change and not the modification time, which
// `cp -p` and reproducible builds set to what they like. An inode isn't enough, since a new file
// often gets the one that a wipe has just freed.
pub data Stamp { inode: Int, size: Int, changed: FileTime }

fn Stamp.of(file: Metadata) -> Stamp {
  Stamp { inode: file.inode, size: file.size, changed: file.changed }
}

// A page or a folder that wasn't checked, and so counts as absent.
pub data Skipped { path: Text, reason: Text }

const redirect_reason = "it's a redirect"

pub fn Skipped.is_redirect(self) -> Bool { @reason == redirect_reason }

pub data Build {
  marker: Stamp,
  pages: Pages,
  skipped: List<Skipped>,
  is_listed: Bool = false,
  obstacles: Obstacles = Map(),
  compared: Compared = Map(),
  left_out: List<Check> = [],  // the checks that weren't run on its pages
}

// What was skipped under a list, apart from redirects. If one of these changes, the same marker may
// vouch for more pages, as when a copy sets its modes last.
pub type Obstacles = Map<Text, Stamp?>

// The versions of pages that have been compared with a list, and needn't be read for it again.
pub type Compared = Map<Text, Stamp>

// Something in the folder that isn't as the marker left it.
pub type Changed = page(path: Text) | folder(path: Text)

pub table Mismatch | words: LogLine {
  missing          | "is missing, but is listed in"
  different        | "is different from what's listed in"
  unlisted         | "isn't listed in"
  changing         | "changed while it was being compared with"
}

// Why there's no finished build to audit.
pub type NotReady =
  | no_marker
  | still_writing(path: Text)
  | altered(marker: Stamp, what: Changed)  // This plain marker no longer vouches for the pages.
  | bad_line(number: Int)
  | unlike_list(path: Text, how: Mismatch)
  | replaced

pub fn Site.explain(self, reason: NotReady) -> LogLine {
  match reason {
    :no_marker => "{@folder.display()} has no {@marker_name}"
    :still_writing(path) => "{path} is still open for writing"
    :altered(_, :page(path)) =>
      "{path} has changed since {@marker_name} was written, so write the marker again"
    :altered(_, :folder(path)) =>
      "the folder {path} may have moved since {@marker_name} was written, so write the marker again"
    :bad_line(number) => "line {number} of {@marker_name} isn't in the form that sha256sum prints"
    :unlike_list(path, how) => "{path} {how.words} {@marker_name}"
    :replaced => "the build was replaced while it was being read"
  }
}

// Returns the stamp of the marker that's there now.
pub fn Site.marker(self) -> Stamp? {
  @marker_in(io.Folder.open_to_read(@folder)) catch e {
    if is_gone(e) { none } else { fail e }
  }
}

fn Site.marker_in(self, folder: io.Folder) -> Stamp? {
  file = try file_details.metadata_in(folder, @marker_name)
  if file.kind is :file { Stamp.of(file) } else { none }
}

// If it can't tell, it returns false, and a read will say why.
pub fn Site.still_has(self, obstacles: Obstacles) -> Bool {
  if obstacles.is_empty() { return true }
  (stamps_of(io.Folder.open_to_read(@folder), obstacles.keys()) == obstacles) catch _ { false }
}

fn stamps_of(folder: io.Folder, paths: [Text]) -> Map<Text, Stamp?> {
  Map.of(
    paths,
    path => (copy path, file_details.metadata_in(folder, path).map(file => Stamp.of(file))),
  )
}

// Returns none if the marker is a plain one.
fn Site.read_listing(self, marker: Stamp) -> Listing? {
  // A marker that's this short needn't be readable.
  if marker.size < listing.shortest_line { return none }
  {
    file = io.Folder.open_to_read(@folder).open(@marker_name)
    start = file.read_exact(0, listing.shortest_line) else fail NotReady.replaced
    contents = if listing.may_start_list(start) { file.read_all() } else { start }
    if Stamp.of(file_details.metadata_of(file)) != marker { fail NotReady.replaced }
    listing.parse(contents)
  } catch failure {
    match failure {
      BadLine(line) => fail NotReady.bad_line(line.number)
      NotReady(reason) => fail reason
      io.Error(error) => if is_gone(error) { fail NotReady.replaced } else { fail error }
    }
  }
}

// Returns the finished build that's in the folder, or fails with NotReady. `suspect` is a page to
// compare with the list first, so that waiting for it doesn't take a read of all the others.
pub fn Site.read(self, suspect: Str? = none) -> Build {
  // There were two surveys, which found the same marker and the same pages.
  claim if succeeds { Site.survey.calls.size == 2 }
  claim if succeeds {
    last Site.survey returned second
      and second.marker == result.marker
      and every Site.survey returned survey {
        survey.marker == second.marker and survey.pages == second.pages
      }
  }

  // In both, a plain marker vouched for the pages and for every folder above them, and a list had
  // no page that was missing.
  claim if succeeds { Site.read_listing(_, result.marker) returned _ }
  claim if succeeds {
    last Site.read_listing returned list
      and every Site.survey returned survey { is_vouched_for(survey, list) }
  }

  // Under a list, every page that's added to the build has the listed bytes.
  claim before Build.add_page(_, path, contents) {
    last Site.read_listing returned list
      and if list is some(listed) { listed.vouches_for(path, contents) }
  }

  // A page is only passed over for being unreadable, and never for having the wrong bytes.
  claim if succeeds {
    every read_page(_, _, _, _) failed problem { problem is io.Error { reason: :denied, .. } }
  }

  // The build has no page that they didn't find.
  claim if succeeds {
    last Site.survey returned survey and every path, _ in result.pages { survey.pages.has(path) }
  }

  // Every page is read between the two.
  claim before read_pages(_, _, _, _) { Site.survey.calls.size == 1 }

  // A redirect is never checked.
  claim before places.inspect(page, _) { not page.is_redirect }

  // The build says just which checks were left out, and has nothing from them.
  claim before places.inspect(_, left_out) { left_out == @left_out }
  claim if succeeds {
    result.left_out == @left_out and findings.leaves_out(result.pages, @left_out)
  }

  marker = @marker() else fail NotReady.no_marker
  list = @read_listing(marker)
  @read_between_surveys(marker, list, suspect) catch failure {
    match failure {
      Changed(what) => fail @reason_for(what, marker, list)
      NotReady(reason) => fail reason
      io.Error(error) => if is_gone(error) { fail NotReady.replaced } else { fail error }
    }
  }
}

fn Site.reason_for(self, what: Changed, marker: Stamp, list: Listing?) -> NotReady {
  if @marker() != marker { return :replaced }
  if list is none { return :altered(marker, what) }
  :page(path) | :folder(path) = what
  :unlike_list(path, :changing)
}

const longest_tick = 3s  // FAT's times are the coarsest, and are 2 seconds apart.

// Fails as a read of this marker's build now would, but is cheap enough to repeat while nothing
// happens. It reads a page only under a list, and only if `compared` lacks that version.
pub fn Site.recheck(self, marker: Stamp, edit compared: Compared) {
  list = @read_listing(marker)
  {
    folder = io.Folder.open_to_read(@folder)
    survey = @survey(folder)
    @expect_finished(folder, survey, marker, list)
    if list is none { return }

    changed = survey.pages.filter((path, stamp) => compared.get(path) != stamp)
    if not changed.is_empty() { pause(folder, min(@settle, longest_tick)) }
    for path, stamp in changed {
      _ = read_page(folder, path, stamp, list) catch io.Error { reason: :denied, .. } {}
      compared[path] = stamp
    }
  } catch failure {
    match failure {
      Changed(what) => fail @reason_for(what, marker, list)
      NotReady(reason) => fail reason
      io.Error(error) => if is_gone(error) { fail NotReady.replaced } else { fail error }
    }
  }
}

// This is all that can be told without reading a page.
fn Site.expect_finished(self, folder: io.Folder, survey: Survey, marker: Stamp, list: Listing?) {
  proved require leads_to_top(survey.pages.keys(), survey.folders)
  claim if succeeds { survey.marker == marker and is_vouched_for(survey, list) }

  if survey.marker != marker { fail NotReady.replaced }
  survey.expect_vouched_for(list)

  // A listed page's bytes show whether it's whole.
  for path in [@marker_name] + if list is none { survey.pages.keys() } else { [] } {
    if folder.is_open_for_writing(path) == true { fail NotReady.still_writing(path) }
  }
}

fn pause(folder: io.Folder, length: Duration) {
  if tasks.sleep(length) is not :woke { fail folder.error("", :canceled) }
}

fn Site.read_between_surveys(self, marker: Stamp, list: Listing?, suspect: Str?) -> Build {
  folder = io.Folder.open_to_read(@folder)
  first = @survey(folder)
  @expect_finished(folder, first, marker, list)
  if list is not none and suspect is some(path) and first.pages.get(path) is some(stamp) {
    _ = read_page(folder, path, stamp, list) catch io.Error { reason: :denied, .. } {}
  }

  pause(folder, @settle)
  build = read_pages(folder, first, list, @left_out)
  second = @survey(io.Folder.open_to_read(@folder))
  if second.marker != marker { fail NotReady.replaced }

  // Only the pages are compared, because other files and links may come and go.
  if second.pages != first.pages {
    fail Changed.page(first_difference(first.pages, second.pages))
  }

  second.expect_vouched_for(list)
  build
}

fn first_difference(a: Map<Text, Stamp>, b: Map<Text, Stamp>) -> Text {
  paths = a.keys() + b.keys()
  copy paths.first_where(path => a.get(path) != b.get(path)) else panic("the two have to differ")
}

// These are what a path gives once it has been removed, or has become something else.
fn is_gone(error: io.Error) -> Bool {
  error.reason is :missing | :not_folder | :is_folder | :not_file | :link | :changed
}

data Survey {
  marker: Stamp,
  pages: Map<Text, Stamp> = Map(),
  // When each folder that holds a page, at any depth, last changed. The site's own folder is "".
  folders: Map<Text, FileTime> = Map(),
  skipped: List<Skipped> = [],
}

// The folders include every one on the way from the top to a page.
spec fn leads_to_top(pages: [Text], folders: Map<Text, FileTime>) -> Bool {
  (every path in pages { folders.has(parent_of(path)) })
    and every path, _ in folders { folders.has(parent_of(path)) }
}

// Each of those, or else its parent, is as the marker left it, so none has been moved in since.
spec fn stayed_in_place(survey: Survey) -> Bool {
  leads_to_top(survey.pages.keys(), survey.folders) and every path, changed in survey.folders {
    path == ""
      or changed <= survey.marker.changed
      or survey.folders[parent_of(path)] <= survey.marker.changed
  }
}

spec fn is_within(path: Str, place: Str) -> Bool {
  path == place or (path.starts_with(place) and path.get(place.size) == '/')
}

// Each listed page is there, unless it's skipped, or is below something that is.
spec fn lacks_no_page(survey: Survey, list: Listing) -> Bool {
  every path, _ in list.digests {
    not is_page(path)
      or survey.pages.has(path)
      or any skipped in survey.skipped { is_within(path, skipped.path) }
  }
}

spec fn is_vouched_for(survey: Survey, list: Listing?) -> Bool {
  if list is some(listed) { return lacks_no_page(survey, listed) }
  stayed_in_place(survey)
    and every _, page in survey.pages { page.changed <= survey.marker.changed }
}

fn Survey.expect_vouched_for(self, list: Listing?) {
  proved require leads_to_top(@pages.keys(), @folders)
  claim if succeeds { is_vouched_for(self, list) }

  if list is some(listed) { @expect_listed_pages(listed) } else { @expect_marker_last() }
}

fn Survey.expect_listed_pages(self, list: Listing) {
  claim if succeeds { lacks_no_page(self, list) }

  skipped = Set.of(@skipped.map(entry => copy entry.path))
  for path, _ in list.digests {
    if is_page(path) and not @pages.has(path) and not is_within_any(path, skipped) {
      fail NotReady.unlike_list(path, :missing)
    }
  }
}

fn is_within_any(path: Str, places: Set<Text>) -> Bool {
  claim if result {
    any place in places { is_within(path, place) }
  }

  var above = path
  while not above.is_empty() {
    invariant above.is_empty() or is_within(path, above)

    if places.has(above) { return true }
    above = parent_of(above)
  }

  false
}

// A build that writes over the last one leaves the old marker in place meanwhile.
fn Survey.expect_marker_last(self) {
  for path, page in @pages {
    if page.changed > @marker.changed { fail Changed.page(path) }
  }

  for path, _ in @folders {
    if @may_have_moved(path) { fail Changed.folder(path) }
  }
}

// Moving a folder leaves its pages' times alone, but changes its own and its new parent's. One of
// the two alone only means that some other file came or went. The site's own folder may move, since
// it takes the marker along.
fn Survey.may_have_moved(self, folder: Str) -> Bool {
  not folder.is_empty()
    and @folders[folder] > @marker.changed
    and @folders[parent_of(folder)] > @marker.changed
}

fn parent_of(path: Str) -> Str {
  claim if path.has('/') {
    path.starts_with(result)
      and path[result.size] == '/'
      and not path.bytes[result.size + 1..].has('/')
  } else {
    result == ""
  }

  if path.cut_last('/') is (parent, some(_)) { parent } else { "" }
}

fn is_page(path: Str) -> Bool {
  name = path.lower_ascii()
  name.ends_with(".html") or name.ends_with(".htm")
}

// This doesn't follow the link, which may leave what the program is allowed to read.
fn is_link_to_own_file(site: io.Folder, link: Str) -> Bool {
  target = file_details.link_target_in(site, link).utf8_lossy()
  if target.starts_with("/") { return false }
  path = "{parent_of(link)}/{target}"
  var names = List<Str>()
  for name in path.split('/') {
    match name {
      "" | "." => {}
      ".." => if names.pop() is none { return false }
      else => names.push(name)
    }
  }

  site.stat(names.join("/"))?.kind == :file
}

fn Site.survey(self, folder: io.Folder) -> Survey {
  claim if succeeds { leads_to_top(result.pages.keys(), result.folders) }

  var survey = Survey { marker: @marker_in(folder) else fail NotReady.replaced }
  entries = folder.walk(enter: _ => true, on_failure: (path, error) => {
    if error.reason is not :denied { fail error }
    survey.skipped.push(Skipped { path, reason: "{error.reason}" })
  })

  for entry in entries {
    // A linked folder's pages mustn't be missed silently.
    if entry.stat.kind is :link and not is_page(entry.name) {
      is_file = is_link_to_own_file(folder, entry.name) catch _ { false }
      if not is_file {
        survey.skipped.push(Skipped { path: entry.name, reason: "links aren't followed" })
      }
    }

    if not is_page(entry.name) or entry.stat.kind is :folder { continue }
    if entry.stat.kind is :file {
      file = file_details.metadata_in(folder, entry.name) else fail Changed.page(entry.name)
      survey.pages[entry.name] = Stamp.of(file)
    } else {
      survey.skipped.push(Skipped { path: entry.name, reason: "it isn't a regular file" })
    }
  }

  // The folders come last, so that one that was moved in before its pages were seen is noticed.
  survey.folders = survey_folders(folder, survey.pages.keys())
  survey
}

fn survey_folders(site: io.Folder, pages: [Text]) -> Map<Text, FileTime> {
  claim if succeeds { leads_to_top(pages, result) }

  var folders = Map<Text, FileTime>()
  for at, page in pages {
    var path = parent_of(page)
    while not folders.has(path) {
      invariant every done in pages[..at + 1] {
        folders.has(parent_of(done)) or parent_of(done) == path
      }

      invariant every done, _ in folders { folders.has(parent_of(done)) or parent_of(done) == path }

      folders[path] = (file_details.metadata_in(site, path) else fail Changed.folder(path)).changed
      path = parent_of(path)
    }
  }

  folders
}

fn read_pages(folder: io.Folder, survey: Survey, list: Listing?, left_out: [Check]) -> Build {
  claim if succeeds {
    result.marker == survey.marker and every path, _ in result.pages { survey.pages.has(path) }
  }

  claim if succeeds {
    result.left_out == left_out and findings.leaves_out(result.pages, left_out)
  }

  // Every page is read, and the build's pages all come from add_page.
  claim if succeeds {
    (every path, _ in survey.pages { read_page(_, path) called })
      and every path, _ in result.pages { Build.add_page(_, path) called }
  }

  var build = Build {
    marker: survey.marker,
    pages: Map(),
    skipped: survey.skipped,
    left_out: copy left_out,
  }

  for path, stamp in survey.pages {
    contents = read_page(folder, path, stamp, list) catch io.Error { reason: :denied, .. } {
      build.skipped.push(Skipped { path, reason: "{system.FsError.denied}" })
      continue
    }

    build.add_page(path, contents)
  }

  // The second survey comes after this, and notices an obstacle that has already gone.
  if list is not none {
    paths = build.skipped.filter(entry => not entry.is_redirect()).map(entry => copy entry.path)
    (build.is_listed, build.obstacles) = (true, stamps_of(folder, paths))
    build.compared = survey.pages
  }

  build
}

fn Build.add_page(edit self, path: Str, contents: [u8]) {
  source = mime.decode_web_page_lossy(contents, "text/html")

  // A generator that fails on a page often leaves it empty, and that's no fix.
  if source.is_blank() {
    @skipped.push(Skipped { path, reason: "it's empty" })
  } else if is_binary(source) {
    @skipped.push(Skipped { path, reason: "it isn't text" })
  } else {
    page = outline.parse(source)
    if page.is_redirect {
      @skipped.push(Skipped { path, reason: redirect_reason })
    } else {
      @pages[path] = Page(places.inspect(page, @left_out))
    }
  }
}

const sniffed_bytes = 1445  // This is as far as a browser looks to guess a file's type.

// A page that's compressed or zeroed has no tags, and would pass every check. One that starts with
// a tag is HTML, whatever stray bytes it has.
fn is_binary(source: Str) -> Bool {
  start = source.trim_start().first_bytes(sniffed_bytes).bytes
  if start is ['<', next, ..] and (next.is_letter() or next is '!' | '?') { return false }
  start.any(byte => byte is 0..=8 | 0x0e..=0x1a | 0x1c..=0x1f)
}

// The surveys alone would miss a subfolder that's swapped for another, and then swapped back.
fn read_page(folder: io.Folder, path: Str, surveyed: Stamp, list: Listing?) -> List<u8> {
  file = folder.open(path) catch e {
    if is_gone(e) { fail Changed.page(path) }
    fail e
  }

  bytes = file.read_all()
  if Stamp.of(file_details.metadata_of(file)) != surveyed { fail Changed.page(path) }
  if list is some(listed) and not listed.vouches_for(path, bytes) {
    fail NotReady.unlike_list(path, if listed.digests.has(path) { :different } else { :unlisted })
  }

  bytes
}
