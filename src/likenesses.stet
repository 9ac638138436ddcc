// Matches an element with a finding if some parts of their places are equal.
part of matching

// `recognize` tries the stages in this order, with other rules between them. All but the last need
// the same name.
type Stage = exact | same_texts | same_name | renamed

// Which of the texts beside an element are compared.
type Texts = both | before | after | neither

// The text that a place must have in the parts that are compared. A name and parents are enough
// without any. With nothing else to go by, a text on just one side, such as "Edit", is too little.
type Need = nothing | any_text | both_texts

// The parts of two places that have to be equal, from the closest likeness to the loosest. Parents
// alone say less than any text does, since every form or list on a page may have the same ones.
table Likeness      | stage: Stage | parents: Bool | heading: Bool | texts: Texts | need: Need {
  exact             | :exact       | true          | true          | :both        | :nothing
  rewrapped         | :same_texts  | false         | true          | :both        | :any_text
  new_heading       | :same_texts  | true          | false         | :both        | :nothing
  moved_with_text   | :same_texts  | false         | false         | :both        | :any_text
  new_text_before   | :same_name   | true          | false         | :after       | :nothing
  new_text_after    | :same_name   | true          | false         | :before      | :nothing
  moved_in_section  | :same_name   | true          | true          | :neither     | :nothing
  same_text_after   | :same_name   | false         | false         | :after       | :any_text
  same_text_before  | :same_name   | false         | false         | :before      | :any_text
  same_section      | :same_name   | false         | true          | :neither     | :any_text
  same_parents      | :same_name   | true          | false         | :neither     | :nothing
  renamed           | :renamed     | true          | true          | :both        | :any_text
  renamed_rewrapped | :renamed     | false         | true          | :both        | :any_text
  renamed_moved     | :renamed     | false         | false         | :both        | :both_texts
  renamed_reheaded  | :renamed     | true          | false         | :both        | :any_text
}

claim every likeness: Likeness {
  likeness.parts().name or (likeness.parts().before and likeness.parts().after)
}

// Elements that are otherwise equal go by their order.
fn Likeness.parts(self) -> Parts {
  is_renamed = @stage is :renamed
  Parts {
    name: not is_renamed,
    parents: @parents,
    heading: @heading,
    before: @texts is :both | :before,
    after: @texts is :both | :after,
    slot: is_renamed,
    twin: not is_renamed,
  }
}

fn Need.is_met_by(self, key: Place) -> Bool {
  match self {
    :nothing => true
    :any_text => not (key.heading.is_empty() and key.before.is_empty() and key.after.is_empty())
    :both_texts => not (key.before.is_empty() or key.after.is_empty())
  }
}

// Returns a place with only the parts that count, or none if those say too little.
fn Likeness.key(self, place: Place) -> Place? {
  key = place.only(@parts())
  if @need.is_met_by(key) { key } else { none }
}

// A finding's two places may each fit an element. One that's between the texts where it failed is
// probably the fix undone. On less than that, the mended element is likelier to be still there.
fn Likeness.sightings(self) -> [Sighting; 2] {
  if @texts is :both { [:failed, :seen] } else { [:seen, :failed] }
}

fn Matcher.match_alike(edit self, stage: Stage) {
  if @is_done() { return }
  for likeness in Likeness.all {
    if likeness.stage == stage { @match_by(likeness) }
  }
}

fn Matcher.match_by(edit self, likeness: Likeness) {
  // An exact likeness gives every unmoved element its finding, if only the names came before it.
  spec is_first = likeness is :exact and is_start(old @owners, old @waiting, old @earlier, old @now)
  claim if is_first { keeps_unmoved(@earlier, @now, @owners) }

  if @is_done() { return }

  // Elements that are taken still count. A key that fits several says nothing about any of them,
  // as when every row of a table has the same icon.
  elements = bucket_elements(@now, likeness)
  for turn, sighting in likeness.sightings() {
    invariant if is_first and turn == 0 { is_start(@owners, @waiting, @earlier, @now) }
    invariant if is_first and turn > 0 { keeps_unmoved(@earlier, @now, @owners) }

    candidates = likeness.candidates(@earlier, @waiting)
    findings = bucket_findings(@earlier, candidates, likeness, sighting)
    prove if is_first and turn == 0 {
      singles_out_unmoved(@earlier, @now, @waiting, elements, findings)
    } by {
      exact_keys_single_out(@earlier, @now, candidates, elements, findings)
    }

    @pair_up(elements, findings)
  }
}

// Returns those of `waiting` that this likeness may be tried on.
fn Likeness.candidates(self, earlier: [Earlier], waiting: [Size]) -> List<Size> {
  claim every index in result { waiting.has(index) }
  claim if self is :exact { result == waiting }

  if @texts is not :neither { return copy waiting }

  // With no text to go by, an element that has a missing bystander's name may be that bystander, so
  // the name decides nothing.
  bystanders = waiting.filter(index => earlier[index].standing is :bystander)
  names = Set.of(bystanders.map(index => earlier[index].seen.namesake_key()))
  waiting.filter(index => not names.has(earlier[index].seen.namesake_key()))
}

fn bucket_elements(now: [Place], likeness: Likeness) -> Buckets {
  claim holds_elements(result, now, likeness) and are_disjoint(result)

  indexes_of(now).group_by(at => likeness.key(now[at]))
}

fn bucket_findings(
  earlier: [Earlier],
  waiting: [Size],
  likeness: Likeness,
  sighting: Sighting,
) -> Buckets {
  proved require every index in waiting { index < earlier.size }
  claim holds_findings(result, earlier, waiting, likeness, sighting) and are_disjoint(result)

  waiting.group_by(index => likeness.key(earlier[index].place(sighting)))
}
