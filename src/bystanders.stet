// Remembers the elements that have no finding, but could be taken for one that does. When a
// finding's element goes, the picture beside it or a field of the same name mustn't take its place.
part of findings

// Their places when each page was last checked, by its path.
pub type Bystanders = Map<Text, List<Place>>

// `sightings` has the index in its page of each finding's element, apart from the new findings'.
fn note_bystanders(
  edit bystanders: Bystanders,
  findings: [Finding],
  sightings: [Size?],
  pages: Pages,
  left_out: [Check],
) {
  for path, indexes in index_by_page(findings) {
    page = pages.get(path) else continue
    var owned = Set<Size>(), seen_clues = Set<Place>(), lost_clues = Set<Place>()
    for index in indexes {
      sighting = sightings.get(index)
      if sighting is some(some(at)) { owned.add(at) }
      edit clues = if sighting is some(none) { lost_clues } else { seen_clues }
      clues.extend(matching.clues(findings[index].place))
      clues.extend(matching.clues(findings[index].last_failed()))
    }

    // Those of a check that's left out will be needed when it next runs.
    var were = List<Place>()
    for place in take bystanders.swap_remove(path) else [] {
      if left_out.has(place.check) {
        bystanders.get_or_insert(path, []).push(place)
      } else {
        were.push(place)
      }
    }

    carried = matching.recognize(were.map(place => Earlier.of_bystander(place)), page.places())
    for at, element in page.elements {
      if element.problem is not none or owned.has(at) { continue }

      // A newcomer that resembles a lost finding may be its element, changed by the fix.
      is_lookalike =
        shares_clue(element.place, seen_clues) and not shares_clue(element.place, lost_clues)
      if is_lookalike or carried[at] is not none {
        bystanders.get_or_insert(path, []).push(element.place)
      }
    }
  }
}

fn shares_clue(place: Place, clues: Set<Place>) -> Bool {
  matching.clues(place).any(clue => clues.has(clue))
}
