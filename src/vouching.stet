// Judges whether a marker vouches for the pages that a survey found. A list needs each of its pages
// to be there, and a plain marker has to be the last thing that was written.
part of site

// Returns none if the marker is a plain one.
fn Site.read_listing(self, marker: Stamp) -> Listing? {
  // A marker that's this short needn't be readable.
  if marker.size < listing.shortest_line { return none }
  file = io.Folder.open_to_read(@folder).open(@marker_name)
  start = file.read_exact(0, listing.shortest_line) else fail NotReady.replaced
  contents = if listing.may_start_list(start) { file.read_all() } else { start }
  if Stamp.of(file_details.metadata_of(file)) != marker { fail NotReady.replaced }
  listing.parse(contents)
}

// This is all that can be told without reading a page.
fn Site.expect_finished(self, folder: io.Folder, survey: Survey, marker: Stamp, list: Listing?) {
  proved require leads_to_top(survey.pages.keys(), survey.folders)
  claim if succeeds { survey.marker == marker and is_vouched_for(survey, list) }

  if survey.marker != marker { fail NotReady.replaced }
  survey.expect_vouched_for(list)

  // A listed page's bytes show whether it's whole.
  for path in [@marker_name] + if list is none { survey.pages.keys() } else { [] } {
    if folder.is_open_for_writing(path) == true { fail NotReady.still_writing(path) }
  }
}

// Each of those, or else its parent, is as the marker left it, so none has been moved in since.
spec fn stayed_in_place(survey: Survey) -> Bool {
  leads_to_top(survey.pages.keys(), survey.folders) and every path, changed in survey.folders {
    path == ""
      or changed <= survey.marker.changed
      or survey.folders[parent_of(path)] <= survey.marker.changed
  }
}

spec fn is_within(path: Str, place: Str) -> Bool {
  path == place or (path.starts_with(place) and path.get(place.size) == '/')
}

// Each listed page is there, unless it's skipped, or is below something that is.
spec fn lacks_no_page(survey: Survey, list: Listing) -> Bool {
  every path, _ in list.digests {
    not is_page(path)
      or survey.pages.has(path)
      or any skipped in survey.skipped { is_within(path, skipped.path) }
  }
}

spec fn is_vouched_for(survey: Survey, list: Listing?) -> Bool {
  if list is some(listed) { return lacks_no_page(survey, listed) }
  stayed_in_place(survey)
    and every _, page in survey.pages { page.changed <= survey.marker.changed }
}

fn Survey.expect_vouched_for(self, list: Listing?) {
  proved require leads_to_top(@pages.keys(), @folders)
  claim if succeeds { is_vouched_for(self, list) }

  if list is some(listed) { @expect_listed_pages(listed) } else { @expect_marker_last() }
}

fn Survey.expect_listed_pages(self, list: Listing) {
  claim if succeeds { lacks_no_page(self, list) }

  skipped = Set.of(@skipped.map(entry => copy entry.path))
  for path, _ in list.digests {
    if is_page(path) and not @pages.has(path) and not is_within_any(path, skipped) {
      fail NotReady.unlike_list(path, :missing)
    }
  }
}

fn is_within_any(path: Str, places: Set<Text>) -> Bool {
  claim if result {
    any place in places { is_within(path, place) }
  }

  var above = path
  while not above.is_empty() {
    invariant above.is_empty() or is_within(path, above)

    if places.has(above) { return true }
    above = parent_of(above)
  }

  false
}

// A build that writes over the last one leaves the old marker in place meanwhile.
fn Survey.expect_marker_last(self) {
  for path, page in @pages {
    if page.changed > @marker.changed { fail Changed.page(path) }
  }

  for path, _ in @folders {
    if @may_have_moved(path) { fail Changed.folder(path) }
  }
}

// Moving a folder leaves its pages' times alone, but changes its own and its new parent's. One of
// the two alone only means that some other file came or went. The site's own folder may move, since
// it takes the marker along.
fn Survey.may_have_moved(self, folder: Str) -> Bool {
  not folder.is_empty()
    and @folders[folder] > @marker.changed
    and @folders[parent_of(folder)] > @marker.changed
}
