import system { FakeDisk }
import ./machine { list_of }
import ./outline
import ./samples { barn }

with Fs, Disk, FileInfo, FileControl = FakeDisk.new()

fn site() -> Site { Site { folder: "site", marker_name: "done", settle: 200ms } }

fn read_build(suspect: Str? = none) -> Build { site().read(suspect).build }

// Each file is written a moment after the one before it.
fn write(path: Str, contents: [u8]) {
  Fs.time += 1_000_000
  folder = io.Folder.open_or_create(".")
  if path.cut_last('/') is (parent, some(_)) { folder.make_folders(parent) }
  folder.save(path, contents)
}

fn build_in(folder: Str) {
  write("{folder}/index.html", "<img>")
  write("{folder}/blog/POST.HTM", "<input>")
  write("{folder}/logo.svg", "<img>")
  write("{folder}/done", "")
}

// Reads the site, and runs `disturb` after the first survey.
fn read_while(disturb: concurrent fn() fails io.Error) -> Build {
  (build, _) = tasks.all(
    () => read_build(),
    () => {
      _ = tasks.sleep(100ms)
      disturb()
    },
  )
  build
}

test "a finished build's pages are read, at any depth" {
  build_in("site")
  build = read_build()
  expect build.pages.keys() == ["blog/POST.HTM", "index.html"] and build.skipped == []
  expect site().marker() == build.marker
}

test "a build isn't read until it has its marker" {
  expect read_build() fails NotReady.no_marker
  write("site/index.html", "<img>")
  expect read_build() fails NotReady.no_marker
}

test "the last build's marker doesn't vouch for a newer page" {
  build_in("site")
  write("site/index.html", "<p>Half a pa")
  expect read_build() fails NotReady.altered(_, :page("index.html"))
  write("site/done", "")
  expect read_build().pages.size == 2
}

fn path_of(text: Str) -> Path {
  here: Path = "."
  here.inside(text) else panic("the path leaves the working folder")
}

fn rename(from: Path, to: Path) {
  Fs.time += 1_000_000
  io.rename(from, to)
}

test "the marker doesn't vouch for an older page in a folder that was moved in after it" {
  write("staging/2027/a.html", "<img>")
  build_in("site")
  folder = each("blog", "news", "blog/drafts")
  io.remove_tree("site/blog/POST.HTM")
  rename("staging", path_of("site/{folder}"))

  // This makes the folder look as if only its contents had changed.
  if each(false, true) { write("site/{folder}/feed.xml", "") }
  expect read_build() fails NotReady.altered(_, :folder(path)) and path == folder
  write("site/done", "")
  expect read_build().pages.has("{folder}/2027/a.html")
}

test "a build that still has a page or its marker open isn't finished" {
  build_in("site")
  name = each("index.html", "done")
  _file = io.open_to_write("site/{name}")
  expect read_build() fails NotReady.still_writing(path) and path == name
}

test "a build that's wiped, rebuilt or moved aside during the read is replaced" {
  build_in("site")
  (is_moved, is_rebuilt) = (each(false, true), each(false, true))
  expect read_while(() => {
    if is_moved { io.rename("site", "old") } else { io.remove_tree("site") }
    if is_rebuilt { build_in("site") }
  }) fails NotReady.replaced
}

test "a page that's added, removed or rewritten during the read spoils the build" {
  build_in("site")
  way = each("add", "remove", "rewrite")
  expect read_while(() => match way {
    "add" => write("site/new.html", "<img>")
    "remove" => io.remove("site/index.html")
    else => write("site/index.html", "<br/>")
  }) fails NotReady.altered(_, :page(path))
    and path == if way == "add" { "new.html" } else { "index.html" }
}

test "a folder that's moved away and back during the read spoils the build" {
  build_in("site")
  expect read_while(() => {
    rename("site/blog", "aside")
    rename("aside", "site/blog")
  }) fails NotReady.altered(_, :folder("blog"))
}

test "other files may come and go" {
  write("site/blog/2027/a.html", "<img>")
  build_in("site")
  path = each("site/sitemap.xml", "site/blog/2027/feed.xml", "site/pictures/barn.jpg")
  expect read_while(() => write(path, "")).pages.size == 3
  expect read_build().pages.size == 3
}

test "a whole site may be moved into place after its marker" {
  build_in("next")
  rename("next", "site")
  expect read_build().pages.size == 2
}

test "a page that's empty, linked or unreadable is skipped" {
  write("site/empty.html", " \n")
  write("site/private/a.html", "<img>")
  write("site/secret.html", "<img>")
  file_details.make_symlink("index.html", "site/link.html")
  file_details.chmod("site/private", 0)
  file_details.chmod("site/secret.html", 0)
  build_in("site")
  build = read_build()
  expect build.pages.size == 2
  expect build.skipped.map(skipped => skipped.path).sorted()
    == ["empty.html", "link.html", "private", "secret.html"]
}

test "a link to a folder is reported, and one to a picture isn't" {
  build_in("site")
  file_details.make_symlink("blog", "site/news")
  file_details.make_symlink("logo.svg", "site/icon.svg")
  expect read_build().skipped == [Skipped { path: "news", reason: "links aren't followed" }]
}

test "a link to a folder is reported though its name has a dot" {
  build_in("site")
  file_details.make_symlink("blog", "site/v1.2")
  expect read_build().skipped == [Skipped { path: "v1.2", reason: "links aren't followed" }]
}

test "whatever a link is called, it's reported if it leads to a folder" {
  build_in("site")
  write("manual/a.html", "<img>")
  name = each("news", "v1.2", "chart.js", ".well-known", "pictures/a.png")
  target = each("site/blog", "manual", "site/logo.svg")
  io.make_folders("site/pictures")
  way_up = if name.contains("/") { "../" } else { "" }
  relative = way_up
    + if target.strip_prefix("site/") is some(rest) { "{rest}" } else { "../{target}" }
  file_details.make_symlink(system.any_path(relative), path_of("site/{name}"))
  expect read_build().skipped.any(skipped => skipped.path == name) == (target != "site/logo.svg")
}

test "a page is read in its own encoding" {
  write("site/a.html", concat(["<meta charset=latin1><h1>Caf", [0xe9]]))
  write("site/done", "")
  expect read_build().pages["a.html"].elements[0].place.name == "Café"
}

type Garbling = compressed(List<u8>) | zeroed | unmarked_utf16(is_big_endian: Bool)

fn Garbling.apply(self, source: Str) -> List<u8> {
  match self {
    :compressed(rest) => concat([[0x1f, 0x8b, 8], rest])
    :zeroed => List.filled(source.size, u8(0))
    :unmarked_utf16(is_big_endian) => source.bytes.flat_map(byte => {
      pair: List<u8> = if is_big_endian { [0, byte] } else { [byte, 0] }
      pair
    })
  }
}

test "a page that can't be read as HTML is skipped, and one with a stray byte is checked" (
  garbling: Garbling,
  stray: u8,
) {
  write("site/garbled.html", garbling.apply(barn))
  write("site/stray.html", concat(["\n<!doctype html><p>Barn ", [stray], " <img src=barn.jpg>"]))
  write("site/done", "")
  build = read_build()
  expect build.skipped.map(skipped => skipped.path) == ["garbled.html"]
  expect build.pages.keys() == ["stray.html"] and build.pages["stray.html"].elements.size == 1
}

table Subfolder | path: Str {
  blog          | "site/blog"
  year          | "site/blog/2027"
  news          | "site/news"
  staging       | "staging"
  staged_year   | "staging/2027"
}

type Step =
  | write_page(Subfolder)
  | write_feed(Subfolder)
  | remove(Subfolder)
  | replace(Subfolder, by: Subfolder)
  | write_marker

type Steps = List<Step> where it.size <= 12

// No two pages are alike, since each has `serial` for its picture.
fn Step.perform(self, serial: Int) {
  match self {
    :write_page(folder) => write("{folder.path}/a.html", "<img src={serial}>")
    :write_feed(folder) => write("{folder.path}/feed.xml", "")
    :remove(folder) => io.remove_tree(path_of(folder.path))
    :replace(to, from) => {
      is_nested = to.path.starts_with(from.path) or from.path.starts_with(to.path)
      if is_nested or not io.exists(path_of(from.path)) { return }
      io.make_folders(path_of(to.path))
      io.remove_tree(path_of(to.path))
      rename(path_of(from.path), path_of(to.path))
    }
    :write_marker => write("site/done", "")
  }
}

fn pages_on_disk() -> Map<Text, Text> {
  Map.of_pairs(Fs.files.filter_map((path, contents) => {
    if not path.ends_with(".html") { return none }
    (copy try path.strip_prefix("site/"), contents.utf8_lossy())
  }))
}

test "whatever is moved or written, a page that's read was at its path when the marker was" (
  steps: Steps,
) {
  start: List<Step> = [:write_page(:blog), :write_page(:staging), :write_page(:staged_year)]
  var vouched = Map<Text, Text>()
  for serial, step in start + [Step.write_marker] + steps {
    step.perform(serial)
    if step is :write_marker { vouched = pages_on_disk() }
    build = read_build() catch NotReady(_) {
      expect step is not :write_marker
      continue
    }

    expect build.pages.keys().sorted() == pages_on_disk().keys().sorted()
    for path, page in build.pages {
      expect vouched.get(path) == "<img src={page.elements[0].place.name}>"
    }
  }
}

fn refusal_of(attempt: fn() -> Build fails NotReady | io.Error) -> Text? {
  _ = attempt() catch NotReady(reason) { return "{site().explain(reason)}" }
  none
}

fn is_newer_than_marker(path: Str) -> Bool {
  times = [path, "done"].map(name => file_details.metadata(path_of("site/{name}"), follow: false))
  times is [some(file), some(marker)] and file.changed > marker.changed
}

fn folders_with_pages() -> List<Text> {
  pages_on_disk().keys().flat_map(path => {
    names = path.split('/').list()
    List.filled_by(names.size - 1, depth => names[..depth + 1].join("/"))
  })
}

const write_again = "since done was written, so write the marker again"

test "whatever is moved or written, the reason for waiting names a page that changed, or a folder" (
  steps: Steps,
) {
  start: List<Step> = [:write_page(:blog), :write_page(:staging), :write_page(:staged_year)]
  for serial, step in start + [Step.write_marker] + steps {
    step.perform(serial)
    if serial < start.size { continue }
    reason = refusal_of(() => read_build()) else continue
    changed = pages_on_disk().keys().filter(path => is_newer_than_marker(path))
    true_reasons = if changed.is_empty() {
      folders_with_pages()
        .filter(folder => is_newer_than_marker(folder))
        .map(folder => "the folder {folder} may have moved {write_again}")
    } else {
      changed.map(path => "\"{path}\" has changed {write_again}")
    }

    expect true_reasons.has(reason)
  }
}

table Name | path: Str {
  home     | "index.html"
  post     | "blog/a.html"
}

table Version | source: Str {
  first       | "<h1>Barn</h1><img src=first>"
  second      | "<h1>Barn</h1><img src=second>"
  half        | "<h1>Barn</h1>"
  empty       | ""
}

type Copying =
  | write(Name, Version)
  | remove(Name)
  | list(Map<Name, Version>)
  | chmod(Name)
  | chmod_marker
  | move_blog_away_and_back
  | finish  // This makes the pages match the list.

type Copyings = List<Copying> where it.size <= 12

fn chmod(path: Str) {
  Fs.time += 1_000_000
  if io.exists(path_of(path)) { file_details.chmod(path_of(path), 0x1b4) }
}

fn Copying.perform(self, edit listed: Map<Name, Version>) {
  match self {
    :write(name, version) => write("site/{name.path}", version.source)
    :remove(name) => io.remove(path_of("site/{name.path}"))
    :list(pages) => {
      listed = pages
      write(
        "site/done",
        list_of([("feed.xml", "")] + pages.map((name, version) => (name.path, version.source))),
      )
    }
    :chmod(name) => chmod("site/{name.path}")
    :chmod_marker => chmod("site/done")
    :move_blog_away_and_back => if io.exists("site/blog") {
      rename("site/blog", "aside")
      rename("aside", "site/blog")
    }
    :finish => for name in Name.all {
      step: Copying = if listed.get(name) is some(version) {
        :write(name, version)
      } else {
        :remove(name)
      }

      step.perform(edit listed)
    }
  }
}

test "in whatever order its files come, a listed build is read just when it matches its list" (
  first_list: Map<Name, Version>,
  steps: Copyings,
  suspect: Name?,
) {
  var listed = Map<Name, Version>()
  for step in [Copying.list(first_list)] + steps {
    step.perform(edit listed)
    on_disk = pages_on_disk()
    wrong = Name.all.filter(name => on_disk.get(name.path) != listed.get(name)?.source)
    build = read_build(suspect?.path) catch NotReady(reason) {
      expect wrong.any(name => "{site().explain(reason)}".contains(name.path))
      continue
    }

    expect wrong.is_empty()
    expect build.pages.size + build.skipped.size == listed.size
    for name, version in listed {
      expected = places.inspect(outline.parse(version.source))
      expect build.pages.get(name.path)?.elements
        == if version is :empty { none } else { some(expected) }
    }
  }
}

// Lists what build_in writes, and these pages too.
fn write_list(more: [(Str, Str)] = []) {
  write("site/done", list_of([("index.html", "<img>"), ("blog/POST.HTM", "<input>")] + more))
}

test "under a list, what can't be read is still skipped, whether or not it's listed" {
  build_in("site")
  for path in ["private/deep/a.html", "secret.html"] { write("site/{path}", "<img>") }
  write("site/empty.html", "")
  file_details.make_symlink("index.html", "site/link.html")
  file_details.make_symlink("blog", "site/news")
  file_details.chmod("site/private", each(0, 0x124, 0x49))  // ---, r-- and --x
  file_details.chmod("site/secret.html", 0)
  unread = each([], ["private/deep/a.html", "secret.html", "link.html", "news/POST.HTM"])
  write_list([("empty.html", "")] + unread.map(path => (path, "<img>")))
  build = read_build()
  expect build.pages.size == 2
  expect build.skipped.map(skipped => skipped.path).sorted()
    == ["empty.html", "link.html", "news", "private", "secret.html"]
}

test "a listed page is missing unless that very page, or a folder above it, is skipped" {
  build_in("site")
  file_details.make_symlink("blog", "site/news")
  write("outside.html", "<img>")
  write("site/folder.html/feed.xml", "")
  name = each("news.html", "newsletter/a.html", "folder.html", "../outside.html", "/index.html")
  write_list([(name, "<img>")])
  expect read_build() fails NotReady.unlike_list(path, :missing) and path == name
}

test "a list has to be closed, but a page with the listed bytes needn't be" {
  build_in("site")
  write_list()
  _page = io.open_to_write("site/index.html")
  expect read_build().pages.size == 2
  _marker = io.open_to_write("site/done")
  expect read_build() fails NotReady.still_writing("done")
}

test "a page that's touched during the read only delays a listed build" {
  build_in("site")
  write_list()
  expect read_while(() => chmod("site/index.html")) fails NotReady.unlike_list(
    "index.html",
    :changing,
  )
  expect read_build().pages.size == 2
}

test "an unreadable marker is only taken for a plain one if it's too short to be a list" {
  build_in("site")
  write("site/done", "build 42\n")
  file_details.chmod("site/done", 0)
  expect read_build().pages.size == 2
  io.remove("site/done")
  write_list()
  file_details.chmod("site/done", 0)
  expect read_build() fails io.Error { reason: :denied, .. }
}

test "a long marker that isn't a list is a plain one" {
  build_in("site")
  write("site/done", "build 42\n{list_of([("gone.html", "")])}")
  expect read_build().pages.size == 2
  write("site/index.html", "<img>")
  expect read_build() fails NotReady.altered(_, _)
}

test "a suspect is compared with the list before any other page" {
  build_in("site")
  write_list()
  for path in ["blog/POST.HTM", "index.html"] { write("site/{path}", "<p>Half a pa") }
  expect read_build() fails NotReady.unlike_list("blog/POST.HTM", :different)
  expect read_build("index.html") fails NotReady.unlike_list("index.html", :different)
}
