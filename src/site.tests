import system { FakeDisk }

with Fs, Disk, FileInfo, FileControl = FakeDisk.new()

fn site() -> Site { Site { folder: "site", marker_name: "done", settle: 200ms } }

// Each file is written a moment after the one before it.
fn write(path: Str, contents: [u8]) {
  Fs.time += 1_000_000
  folder = io.Folder.open_or_create(".")
  if path.cut_last('/') is (parent, some(_)) { folder.make_folders(parent) }
  folder.save(path, contents)
}

fn build_in(folder: Str) {
  write("{folder}/index.html", "<img>")
  write("{folder}/blog/POST.HTM", "<input>")
  write("{folder}/logo.svg", "<img>")
  write("{folder}/done", "")
}

// Reads the site, and runs `disturb` after the first survey.
fn read_while(disturb: concurrent fn() fails io.Error) -> Build {
  (build, _) = tasks.all(
    () => site().read(),
    () => {
      _ = tasks.sleep(100ms)
      disturb()
    },
  )
  build
}

test "a finished build's pages are read, at any depth" {
  build_in("site")
  build = site().read()
  expect build.pages.keys() == ["blog/POST.HTM", "index.html"] and build.skipped == []
  expect site().marker() == build.marker
}

test "a build isn't read until it has its marker" {
  expect site().read() fails NotReady.no_marker
  write("site/index.html", "<img>")
  expect site().read() fails NotReady.no_marker
}

test "the last build's marker doesn't vouch for a newer page" {
  build_in("site")
  write("site/index.html", "<p>Half a pa")
  expect site().read() fails NotReady.altered(_)
  write("site/done", "")
  expect site().read().pages.size == 2
}

test "a build that still has a page or its marker open isn't finished" {
  build_in("site")
  name = each("index.html", "done")
  _file = io.open_to_write("site/{name}")
  expect site().read() fails NotReady.still_writing(path) and path == name
}

test "a build that's wiped, rebuilt or moved aside during the read is replaced" {
  build_in("site")
  (is_moved, is_rebuilt) = (each(false, true), each(false, true))
  expect read_while(() => {
    if is_moved { io.rename("site", "old") } else { io.remove_tree("site") }
    if is_rebuilt { build_in("site") }
  }) fails NotReady.replaced
}

test "a page that's added, removed or rewritten during the read spoils the build" {
  build_in("site")
  way = each("add", "remove", "rewrite")
  expect read_while(() => match way {
    "add" => write("site/new.html", "<img>")
    "remove" => io.remove("site/index.html")
    else => write("site/index.html", "<br/>")
  }) fails NotReady.altered(_)
}

test "other files may come and go" {
  build_in("site")
  expect read_while(() => write("site/sitemap.xml", "")).pages.size == 2
}

test "a page that's empty, linked or unreadable is skipped" {
  write("site/empty.html", " \n")
  write("site/private/a.html", "<img>")
  write("site/secret.html", "<img>")
  file_details.make_symlink("index.html", "site/link.html")
  file_details.chmod("site/private", 0)
  file_details.chmod("site/secret.html", 0)
  build_in("site")
  build = site().read()
  expect build.pages.size == 2
  expect build.skipped.map(skipped => skipped.path).sorted()
    == ["empty.html", "link.html", "private", "secret.html"]
}

test "a link to a folder is reported, and one to a picture isn't" {
  build_in("site")
  file_details.make_symlink("blog", "site/news")
  file_details.make_symlink("logo.svg", "site/icon.svg")
  expect site().read().skipped == [Skipped { path: "news", reason: "links aren't followed" }]
}

test "a page is read in its own encoding" {
  write("site/a.html", concat(["<meta charset=latin1><h1>Caf", [0xe9]]))
  write("site/done", "")
  expect site().read().pages["a.html"].elements[0].place.subject == "Café"
}
