// Decides between two matches of namesakes, where one shares only the text before and the other
// only the text after. A section or a row that comes or goes leaves such a pair, since the element
// before it takes over its text after, or hands that on.
part of matching

type Side = before | after

fn Side.opposite(self) -> Side {
  if self is :before { :after } else { :before }
}

fn Side.text(self, place: Place) -> Str {
  if self is :before { place.before } else { place.after }
}

// Namesakes share this side if they have these parts in common. Having no text there says little,
// so that only counts in the same parents.
fn Side.parts(self, place: Place) -> Parts {
  has_no_text = @text(place).is_empty()
  Parts { name: true, parents: has_no_text, before: self is :before, after: self is :after }
}

fn Side.key(self, place: Place) -> Place { place.only(@parts(place)) }

// The strongest match on the opposite side that either place of a match has.
type Rival = nobody | other_heading | same_heading

// Where neither of two matches wins, the likenesses choose.
table beats(is_same_heading: Bool, is_field_by_text_before: Bool, rival: Rival) -> Bool {
  true  | _    | :other_heading => true
  true  | true | :same_heading  => true
  false | true | :other_heading => true
  _     | _    | _              => false
}

// The matches that can win, strongest first. Each is tried with the same parents and order before
// it's tried without, in case its text is repeated.
table Contender       | side: Side | heading: Bool | is_close: Bool {
  close_headed_before | :before    | true          | true
  headed_before       | :before    | true          | false
  close_headed_after  | :after     | true          | true
  headed_after        | :after     | true          | false
  close_before        | :before    | false         | true
  any_before          | :before    | false         | false
}

fn Contender.key(self, place: Place) -> Place? {
  parts = Parts { ..@side.parts(place), heading: @heading }
  place.only(if @is_close { Parts { ..parts, parents: true, twin: true } } else { parts })
}

// The headings that some places are under, by their keys on one side.
type Headings = Map<Place, Set<Text>>

fn Side.headings(self, places: [Place]) -> Headings {
  var headings = Headings()
  for place in places {
    headings.get_or_insert(@key(place), Set()).add(place.heading)
  }

  headings
}

fn Side.rival_of(self, place: Place, others: Headings) -> Rival {
  headings = others.get(@key(place)) else return :nobody
  if headings.has(place.heading) { :same_heading } else { :other_heading }
}

// `findings` and `elements` are those that are still free, by the opposite side.
fn Side.wins(self, was: Place, now: Place, findings: Headings, elements: Headings) -> Bool {
  opposite = @opposite()
  if opposite.text(was) == opposite.text(now) { return false }

  (one, other) = (opposite.rival_of(was, elements), opposite.rival_of(now, findings))
  rival = if one is :same_heading or other is :nobody { one } else { other }
  is_text_before = self is :before and not now.before.is_empty()
  beats(was.heading == now.heading, now.check is :field_label and is_text_before, rival)
}

// Returns the free elements, and the waiting findings whose match wins, by their keys.
fn Contender.winners(
  self,
  earlier: [Earlier],
  waiting: [Size],
  sighting: Sighting,
  now: [Place],
  free: [Size],
) -> (Buckets, Buckets) {
  claim are_disjoint(result.0) and are_disjoint(result.1)
  claim every _, bucket in result.1 {
    every index in bucket { waiting.has(index) }
  }

  were = @side.opposite().headings(waiting.map(index => copy earlier[index].place(sighting)))
  are = @side.opposite().headings(free.map(at => copy now[at]))
  elements = free.group_by(at => @key(now[at]))
  var findings = waiting.group_by(index => @key(earlier[index].place(sighting)))
  findings.retain((key, bucket) => {
    elements.get(key) is some([at])
      and sole_candidate(bucket, earlier) is some(index)
      and @side.wins(earlier[index].place(sighting), now[at], were, are)
  })

  (elements, findings)
}

// Gives out the matches that win, and leaves the rest for the likenesses.
fn Matcher.settle_sides(edit self) {
  if @is_done() { return }
  for sighting in Sighting.all {
    names = Set.of(@waiting.map(index => @earlier[index].place(sighting).namesake_key()))
    var free = indexes_of(@now).filter(at => names.has(@now[at].namesake_key()))
    for contender in Contender.all {
      free.retain(at => @owners[at] is none)
      if free.is_empty() { break }

      (elements, findings) = contender.winners(@earlier, @waiting, sighting, @now, free)
      @pair_up(elements, findings)
    }
  }
}
