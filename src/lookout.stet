// Reads a site for a watcher, and remembers the markers whose builds needn't be read again.
import ./audit { BuildRecord }
import ./builds { Stamp }
import ./site { Changed, NotReady, Reading, Site, Snapshot }

// The marker of the latest build in the audit.
data Audited { marker: Stamp, snapshot: Snapshot }

// The latest plain marker whose pages have changed. It stays refused, or a slow wipe that takes the
// marker last could pass for a smaller build.
data Refused { marker: Stamp, what: Changed }

// It knows both at once, since either one's folder may be moved back into place.
pub type Lookout {
  site: Site,
  audited: Audited? = none,
  refused: Refused? = none,
  suspect: Text? = none,  // the last page that didn't match a list
}

pub fn Lookout.new(site: Site, records: [BuildRecord]) -> Lookout {
  // A snapshot isn't saved, so a build that may have had obstacles is read again.
  if records.last() is some(latest) and latest.skipped.all(entry => entry.is_redirect()) {
    return Lookout { site, audited: Audited { marker: latest.marker, snapshot: Snapshot() } }
  }

  Lookout { site }
}

pub spec fn Lookout.knows(self, marker: Stamp) -> Bool {
  @refused?.marker == marker or @audited?.marker == marker
}

// Returns the site's marker, if reading its build again would give nothing new to audit.
pub fn Lookout.known_marker(self) -> Stamp? {
  marker = try @site.marker()
  if @refused?.marker == marker { return marker }
  audited = try @audited
  if audited.marker == marker and @site.has_same_obstacles(audited.snapshot) {
    marker
  } else {
    none
  }
}

pub fn Lookout.read(edit self) -> Reading {
  @site.read(@suspect) catch NotReady(reason) {
    if reason is :altered(marker, what) { @refused = Refused { marker, what } }
    if reason is :unlike_list(path, _) { @suspect = path }
    fail reason
  }
}

// Call this only once the build is saved, so that it's read again until then.
pub fn Lookout.note_audited(edit self, take reading: Reading) {
  @audited = Audited { marker: reading.build.marker, snapshot: reading.snapshot }
}

// Fails with NotReady if the site isn't a finished build under this known marker.
pub fn Lookout.recheck(edit self, marker: Stamp) {
  proved require @knows(marker)

  if edit @refused is some(refused) and refused.marker == marker {
    var snapshot = Snapshot()
    @site.recheck(marker, edit snapshot) catch NotReady(:altered(_, what)) { refused.what = what }

    // Removing a late page satisfies `check`, but the marker is still refused.
    fail NotReady.altered(marker, refused.what)
  }

  edit audited = @audited else panic("a known marker is either refused or audited")
  @site.recheck(marker, edit audited.snapshot)
}
