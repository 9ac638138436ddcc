// Recognizes a page's earlier findings among its elements in a new build.
//
// It tries one rule after another, from the surest to the loosest, and never guesses between two
// candidates. A new number is a nuisance, but a comment on the wrong element misleads.
part matcher, names, likenesses, twins, sides, proofs/matching

import ./places { NamesakeKey, Parts, Place, Rank, is_alike }

// What was known of an element when its page was last checked.
pub type Standing =
  | open       // It was there, and failed.
  | followed   // It was there, and passed.
  | lost       // Its finding had stopped following it.
  | bystander  // It has no finding, and is only here to keep the findings from taking it.

// Where a finding's element was last seen, and where it last failed. They differ after a fix that
// changed its surroundings, and the problem may come back in either place.
pub data Earlier { seen: read Place, failed: read Place, standing: Standing }

pub fn Earlier.of_bystander(place: Place) -> Earlier {
  Earlier { seen: place, failed: place, standing: :bystander }
}

type Sighting = seen | failed

fn Earlier.place(self, sighting: Sighting) -> read Place {
  if sighting is :seen { @seen } else { @failed }
}

// Returns, for each place in `now`, the index in `earlier` of its finding if it has one.
pub fn recognize(earlier: [Earlier], now: [Place]) -> List<Size?> {
  claim result.size == now.size
  claim every owner in result {
    if owner is some(index) { index < earlier.size }
  }

  claim gives_each_once(result)
  claim keeps_unmoved(earlier, now, result)
  claim keeps_only_names(earlier, now, result)

  var matcher = Matcher.by_names(earlier, now)
  matcher.match_by(:exact)
  matcher.match_split_twins()
  matcher.match_alike(:same_texts)
  matcher.settle_sides()
  matcher.match_alike(:same_name)
  matcher.match_alike(:renamed)
  matcher.owners
}

// Every rule needs the name or both texts, so places that share neither clue can't match.
pub fn clues(place: Place) -> [Place; 2] {
  [place.only(Parts { name: true }), place.only(Parts { before: true, after: true })]
}

// No finding is given to two elements.
pub spec fn gives_each_once(owners: [Size?]) -> Bool {
  every at, owner in owners {
    every other in 0..at { owner is none or owners[other] != owner }
  }
}

// An open finding stays with an element that's exactly where it was.
pub spec fn keeps_unmoved(earlier: [Earlier], now: [Place], owners: [Size?]) -> Bool {
  owners.size == now.size and every index in 0..earlier.size {
    every at in 0..now.size {
      not is_unmoved(earlier, now, index, at) or owners[at] == index
    }
  }
}

// A finding stays with the only element that has its name.
pub spec fn keeps_only_names(earlier: [Earlier], now: [Place], owners: [Size?]) -> Bool {
  owners.size == now.size and every index in 0..earlier.size {
    every at in 0..now.size {
      not has_only_name(earlier, now, index, at) or owners[at] == index
    }
  }
}

pub spec fn is_unmoved(earlier: [Earlier], now: [Place], index: Int, at: Int) -> Bool {
  0 <= index < earlier.size
    and 0 <= at < now.size
    and earlier[index].standing is :open
    and is_alike(earlier[index].failed, now[at])
    and (every other, place in now { other == at or not is_alike(place, now[at]) })
    and every other, finding in earlier {
      other == index or finding.standing is not :open or not is_alike(finding.failed, now[at])
    }
}
