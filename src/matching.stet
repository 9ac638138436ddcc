// Recognizes a page's earlier findings among its elements in a new build.
//
// The only element with its name goes by that. For the rest, it tries one likeness after another,
// from the closest to the loosest, and never guesses between two candidates. A new number is a
// nuisance, but a comment on the wrong element misleads.
part names, sides, proofs/matching

import ./places { NamesakeKey, Parts, Place, Rank, is_alike }

// What was known of an element when its page was last checked.
pub type Standing =
  | open       // It was there, and failed.
  | followed   // It was there, and passed.
  | lost       // Its finding had stopped following it.
  | bystander  // It has no finding, and is only here to keep the findings from taking it.

// Where a finding's element was last seen, and where it last failed. They differ after a fix that
// changed its surroundings, and the problem may come back in either place.
pub data Earlier { seen: read Place, failed: read Place, standing: Standing }

pub fn Earlier.of_bystander(place: Place) -> Earlier {
  Earlier { seen: place, failed: place, standing: :bystander }
}

type Sighting = seen | failed

fn Earlier.place(self, sighting: Sighting) -> read Place {
  if sighting is :seen { @seen } else { @failed }
}

// The parts of two places that have to be equal. Parents alone say less than any text does, since
// every form or list on a page may have the same ones.
table Likeness      | name: Bool | parents: Bool | heading: Bool | before: Bool | after: Bool {
  exact             | true       | true          | true          | true         | true
  regrouped         | true       | false         | true          | false        | false
  rewrapped         | true       | false         | true          | true         | true
  retitled          | true       | true          | false         | true         | true
  moved_with_text   | true       | false         | false         | true         | true
  new_text_before   | true       | true          | false         | false        | true
  new_text_after    | true       | true          | false         | true         | false
  moved_in_section  | true       | true          | true          | false        | false
  same_text_after   | true       | false         | false         | false        | true
  same_text_before  | true       | false         | false         | true         | false
  same_section      | true       | false         | true          | false        | false
  same_parents      | true       | true          | false         | false        | false
  renamed           | false      | true          | true          | true         | true
  renamed_rewrapped | false      | false         | true          | true         | true
  renamed_moved     | false      | false         | false         | true         | true
  renamed_retitled  | false      | true          | false         | true         | true
}

claim every likeness: Likeness { likeness.name or (likeness.before and likeness.after) }

// Returns a place with only the parts that count, or none if those say too little.
fn Likeness.key(self, place: Place) -> Place? {
  key = place.only(Parts {
    name: @name,
    parents: @parents,
    heading: @heading,
    before: @before,
    after: @after,
    slot: not @name,
    twin: @name,
  })

  if self is :regrouped {
    return Place { ..key, twin: 0, rank: Rank { ..(try place.rank), twins: 0 } }
  }

  // With nothing else to go by, a text on just one side, such as "Edit", is too little.
  if self is :renamed_moved and (key.before.is_empty() or key.after.is_empty()) { return none }
  has_text = not (key.heading.is_empty() and key.before.is_empty() and key.after.is_empty())
  if has_text or (@name and @parents) { key } else { none }
}

// Every likeness needs the name or both texts, so places that share neither clue can't match.
pub fn clues(place: Place) -> [Place; 2] {
  [place.only(Parts { name: true }), place.only(Parts { before: true, after: true })]
}

// A finding's two places may each fit an element. One that's between the texts where it failed is
// probably the fix undone. On less than that, the mended element is likelier to be still there.
fn Likeness.sightings(self) -> [Sighting; 2] {
  if @before and @after { [:failed, :seen] } else { [:seen, :failed] }
}

// Returns, for each place in `now`, the index in `earlier` of its finding if it has one.
pub fn recognize(earlier: [Earlier], now: [Place]) -> List<Size?> {
  claim result.size == now.size
  claim every owner in result {
    if owner is some(index) { index < earlier.size }
  }

  claim gives_each_once(result)
  claim keeps_unmoved(earlier, now, result)
  claim keeps_only_names(earlier, now, result)

  var owners = follow_names(earlier, now)
  named = Set.of(owners)
  var waiting = List.filled_by(earlier.size, index => Size(index))
  waiting.retain(index => not named.has(some(index)))
  for round, likeness in Likeness.all {
    invariant is_partial(owners, waiting, earlier, now) and keeps_only_names(earlier, now, owners)
    invariant if round == 0 {
      is_start(owners, waiting, earlier, now)
    } else {
      keeps_unmoved(earlier, now, owners)
    }

    if waiting.is_empty() or owners.all(owner => owner is not none) { break }

    // This is the first likeness that has the text on just one side.
    if likeness is :new_text_before { settle_sides(edit owners, edit waiting, earlier, now) }

    // Elements that are taken still count. A key that fits several says nothing about any of them,
    // as when every row of a table has the same icon.
    elements = bucket_elements(now, likeness)
    for turn, sighting in likeness.sightings() {
      invariant is_partial(owners, waiting, earlier, now) and keeps_only_names(earlier, now, owners)
      invariant if round == 0 and turn == 0 {
        is_start(owners, waiting, earlier, now)
      } else {
        keeps_unmoved(earlier, now, owners)
      }

      candidates = if likeness is :regrouped {
        waiting.filter(index => is_regrouped(earlier[index].place(sighting), now, elements))
      } else {
        likeness.candidates(earlier, waiting)
      }

      findings = bucket_findings(earlier, candidates, likeness, sighting)
      prove if round == 0 and turn == 0 {
        singles_out_unmoved(earlier, now, waiting, elements, findings)
      } by {
        exact_keys_single_out(earlier, now, candidates, elements, findings)
      }

      found = give_out(edit owners, elements, findings, earlier)
      waiting.retain(index => not found.has(index))
    }
  }

  owners
}

// No finding is given to two elements.
pub spec fn gives_each_once(owners: [Size?]) -> Bool {
  every at, owner in owners {
    every other in 0..at { owner is none or owners[other] != owner }
  }
}

// An open finding stays with an element that's exactly where it was.
pub spec fn keeps_unmoved(earlier: [Earlier], now: [Place], owners: [Size?]) -> Bool {
  owners.size == now.size and every index in 0..earlier.size {
    every at in 0..now.size {
      not is_unmoved(earlier, now, index, at) or owners[at] == index
    }
  }
}

// A finding stays with the only element that has its name.
pub spec fn keeps_only_names(earlier: [Earlier], now: [Place], owners: [Size?]) -> Bool {
  owners.size == now.size and every index in 0..earlier.size {
    every at in 0..now.size {
      not has_only_name(earlier, now, index, at) or owners[at] == index
    }
  }
}

pub spec fn is_unmoved(earlier: [Earlier], now: [Place], index: Int, at: Int) -> Bool {
  0 <= index < earlier.size
    and 0 <= at < now.size
    and earlier[index].standing is :open
    and is_alike(earlier[index].failed, now[at])
    and (every other, place in now { other == at or not is_alike(place, now[at]) })
    and every other, finding in earlier {
      other == index or finding.standing is not :open or not is_alike(finding.failed, now[at])
    }
}

// Returns those of `waiting` that this likeness may be tried on.
fn Likeness.candidates(self, earlier: [Earlier], waiting: [Size]) -> List<Size> {
  claim every index in result { waiting.has(index) }
  claim if self is :exact { result == waiting }

  if @before or @after { return copy waiting }

  // With no text to go by, an element that has a missing bystander's name may be that bystander, so
  // the name decides nothing.
  bystanders = waiting.filter(index => earlier[index].standing is :bystander)
  names = Set.of(bystanders.map(index => earlier[index].seen.namesake_key()))
  waiting.filter(index => not names.has(earlier[index].seen.namesake_key()))
}

// Identical elements are counted within their surroundings, so a label that comes between them, or
// goes, makes those counts useless. They then go by their order on the whole page.
fn is_regrouped(was: Place, now: [Place], by_rank: Buckets) -> Bool {
  some([at]) = by_rank.get(Likeness.regrouped.key(was)) else return false
  was.twin != now[at].twin or was.rank != now[at].rank or is_in_label(was) != is_in_label(now[at])
}

fn is_in_label(place: Place) -> Bool { place.parents.ends_with("label") }

// Indexes, by their places' keys.
type Buckets = Map<Place?, List<Size>>

fn bucket_elements(now: [Place], likeness: Likeness) -> Buckets {
  claim holds_elements(result, now, likeness) and are_disjoint(result)

  List.filled_by(now.size, at => Size(at)).group_by(at => likeness.key(now[at]))
}

fn bucket_findings(
  earlier: [Earlier],
  waiting: [Size],
  likeness: Likeness,
  sighting: Sighting,
) -> Buckets {
  proved require every index in waiting { index < earlier.size }
  claim holds_findings(result, earlier, waiting, likeness, sighting) and are_disjoint(result)

  waiting.group_by(index => likeness.key(earlier[index].place(sighting)))
}

// Gives each free element that's alone in having its key to the finding with that key. Returns the
// findings that it gave.
fn give_out(
  edit owners: List<Size?>,
  elements: Buckets,
  findings: Buckets,
  earlier: [Earlier],
) -> Set<Size> {
  proved require gives_each_once(owners)
  proved require every _, bucket in findings {
    every index in bucket { not owners.has(index) }
  }

  proved require are_disjoint(findings) and are_disjoint(elements)

  claim owners.size == (old owners).size and gives_each_once(owners)
  claim every at, owner in owners {
    owner == (old owners)[at]
      or ((old owners)[at] is none
        and owner is some(index)
        and result.has(index)
        and any _, bucket in findings { bucket.has(index) })
  }

  claim every key, _ in findings {
    is_settled(key, old owners, owners, elements, findings, earlier)
  }

  var found = Set<Size>()
  for key, bucket in findings {
    invariant every other, _ in findings {
      if _rest.has(other) {
        every at in elements.get(other) else [] { owners.get(at) == (old owners).get(at) }
      } else {
        is_settled(other, old owners, owners, elements, findings, earlier)
      }
    }

    invariant every later_key, later in findings {
      not _rest.has(later_key) or every index in later { not owners.has(index) }
    }

    if key is none { continue }
    [at] = (elements.get(key) else continue) else continue
    if owners[at] is not none { continue }
    owner = sole_candidate(bucket, earlier) else continue
    owners[at] = owner
    found.add(owner)
  }

  found
}

// An open finding was there in the last build, so it's likelier than one that's lost. So is a
// mended one that's followed, which its name may have taken to just where another was lost.
fn sole_candidate(findings: [Size], earlier: [Earlier]) -> Size? {
  claim if result is some(index) { findings.has(index) }
  claim every index in findings {
    not is_only_open(index, findings, earlier) or result == index
  }

  if findings is [only] { return only }
  if findings.filter(index => earlier[index].standing is :open) is [open] { return open }
  [there] = findings.filter(index => earlier[index].standing is not :lost) else return none
  if earlier[there].standing is :bystander { none } else { there }
}
