// Looks at what's in the site's folder, without reading any page.
part of site

data Survey {
  marker: Stamp,
  pages: Map<Text, Stamp> = Map(),
  // When each folder that holds a page, at any depth, last changed. The site's own folder is "".
  folders: Map<Text, FileTime> = Map(),
  skipped: List<Skipped> = [],
}

// The folders include every one on the way from the top to a page.
spec fn leads_to_top(pages: [Text], folders: Map<Text, FileTime>) -> Bool {
  (every path in pages { folders.has(parent_of(path)) })
    and every path, _ in folders { folders.has(parent_of(path)) }
}

fn Site.survey(self, folder: io.Folder) -> Survey {
  claim if succeeds { leads_to_top(result.pages.keys(), result.folders) }

  var survey = Survey { marker: @marker_in(folder) else fail NotReady.replaced }
  entries = folder.walk(enter: _ => true, on_failure: (path, error) => {
    if error.reason is not :denied { fail error }
    survey.skipped.push(Skipped { path, reason: "{error.reason}" })
  })

  for entry in entries {
    // A linked folder's pages mustn't be missed silently.
    if entry.stat.kind is :link and not is_page(entry.name) {
      is_file = is_link_to_own_file(folder, entry.name) catch _ { false }
      if not is_file {
        survey.skipped.push(Skipped { path: entry.name, reason: "links aren't followed" })
      }
    }

    if not is_page(entry.name) or entry.stat.kind is :folder { continue }
    if entry.stat.kind is :file {
      file = file_details.metadata_in(folder, entry.name) else fail Changed.page(entry.name)
      survey.pages[entry.name] = Stamp.of(file)
    } else {
      survey.skipped.push(Skipped { path: entry.name, reason: "it isn't a regular file" })
    }
  }

  // The folders come last, so that one that was moved in before its pages were seen is noticed.
  survey.folders = survey_folders(folder, survey.pages.keys())
  survey
}

fn survey_folders(site: io.Folder, pages: [Text]) -> Map<Text, FileTime> {
  claim if succeeds { leads_to_top(pages, result) }

  var folders = Map<Text, FileTime>()
  for at, page in pages {
    var path = parent_of(page)
    while not folders.has(path) {
      invariant every done in pages[..at + 1] {
        folders.has(parent_of(done)) or parent_of(done) == path
      }

      invariant every done, _ in folders { folders.has(parent_of(done)) or parent_of(done) == path }

      folders[path] = (file_details.metadata_in(site, path) else fail Changed.folder(path)).changed
      path = parent_of(path)
    }
  }

  folders
}

fn parent_of(path: Str) -> Str {
  claim if path.has('/') {
    path.starts_with(result)
      and path[result.size] == '/'
      and not path.bytes[result.size + 1..].has('/')
  } else {
    result == ""
  }

  if path.cut_last('/') is (parent, some(_)) { parent } else { "" }
}

fn is_page(path: Str) -> Bool {
  name = path.lower_ascii()
  name.ends_with(".html") or name.ends_with(".htm")
}

// This doesn't follow the link, which may leave what the program is allowed to read.
fn is_link_to_own_file(site: io.Folder, link: Str) -> Bool {
  target = file_details.link_target_in(site, link).utf8_lossy()
  if target.starts_with("/") { return false }
  path = "{parent_of(link)}/{target}"
  var names = List<Str>()
  for name in path.split('/') {
    match name {
      "" | "." => {}
      ".." => if names.pop() is none { return false }
      else => names.push(name)
    }
  }

  site.stat(names.join("/"))?.kind == :file
}
