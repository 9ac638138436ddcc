// Twins are identical elements, which are counted within their surroundings. A label that comes
// between them, or goes, splits or joins those, and makes the counts useless. They then go by their
// order among the page's elements of that name.
part of matching

// This is the same for two places under one heading that are, say, the second of four namesakes.
fn rank_key(place: Place) -> Place? {
  rank = Rank { ..(try place.rank), twins: 0 }
  Place { ..place.only(Parts { name: true, heading: true }), rank }
}

fn has_other_twins(was: Place, now: Place) -> Bool {
  was.twin != now.twin or was.rank != now.rank or is_in_label(was) != is_in_label(now)
}

fn is_in_label(place: Place) -> Bool { place.parents.ends_with("label") }

fn Matcher.match_split_twins(edit self) {
  if @is_done() { return }
  elements = indexes_of(@now).group_by(at => rank_key(@now[at]))
  for sighting in [Sighting.seen, Sighting.failed] {
    split = @waiting.filter(index => {
      was = @earlier[index].place(sighting)
      elements.get(rank_key(was)) is some([at]) and has_other_twins(was, @now[at])
    })

    @pair_up(elements, split.group_by(index => rank_key(@earlier[index].place(sighting))))
  }
}
