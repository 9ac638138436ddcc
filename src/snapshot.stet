// Lets a watcher look at a build again, cheaply enough to repeat while nothing happens.
part of site

// What was seen under a list. A plain marker's is empty, since its own time says enough.
pub type Snapshot {
  // What was skipped, apart from redirects. If one of these changes, the same marker may vouch for
  // more pages, as when a copy sets its modes last.
  obstacles: Map<Text, Stamp?> = Map(),
  // The versions of pages that have been compared with the list, and needn't be read for it again.
  compared: Map<Text, Stamp> = Map(),
}

pub fn Snapshot.new() -> Snapshot { Snapshot {} }

fn Snapshot.of(folder: io.Folder, survey: Survey, skipped: [Skipped]) -> Snapshot {
  paths = skipped.filter(entry => not entry.is_redirect()).map(entry => copy entry.path)
  Snapshot { obstacles: stamps_of(folder, paths), compared: survey.pages }
}

fn stamps_of(folder: io.Folder, paths: [Text]) -> Map<Text, Stamp?> {
  Map.of(
    paths,
    path => (copy path, file_details.metadata_in(folder, path).map(file => Stamp.of(file))),
  )
}

// If it can't tell, it returns false, and a read will say why.
pub fn Site.has_same_obstacles(self, snapshot: Snapshot) -> Bool {
  obstacles = snapshot.obstacles
  if obstacles.is_empty() { return true }
  (stamps_of(io.Folder.open_to_read(@folder), obstacles.keys()) == obstacles) catch _ { false }
}

const longest_tick = 3s  // FAT's times are the coarsest, and are 2 seconds apart.

// Fails as a read of this marker's build now would. It reads a page only under a list, and only if
// that version hasn't been compared yet.
pub fn Site.recheck(self, marker: Stamp, edit snapshot: Snapshot) {
  @under_marker(marker, list => {
    folder = io.Folder.open_to_read(@folder)
    survey = @survey(folder)
    @expect_finished(folder, survey, marker, list)
    if list is none { return }

    changed = survey.pages.filter((path, stamp) => snapshot.compared.get(path) != stamp)
    if not changed.is_empty() { pause(folder, min(@settle, longest_tick)) }
    for path, stamp in changed {
      _ = read_unless_denied(folder, path, stamp, list)
      snapshot.compared[path] = stamp
    }
  })
}
