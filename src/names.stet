// Follows an element by its name alone, if no other had that name in the last build or has it now.
part of matching

// Returns its element's place when the page was last checked, or none if that isn't known.
fn Earlier.last_seen(self) -> read Place? {
  match @standing {
    :open => @failed
    :followed => @seen
    :lost | :bystander => none
  }
}

spec fn was_there_as(finding: Earlier, namesake: Place) -> Bool {
  finding.last_seen() is some(place) and places.are_namesakes(place, namesake)
}

// The finding's rank tells of the namesakes that passed, and so had no finding.
spec fn has_only_name(earlier: [Earlier], now: [Place], index: Int, at: Int) -> Bool {
  0 <= index < earlier.size
    and 0 <= at < now.size
    and was_there_as(earlier[index], now[at])
    and earlier[index].last_seen()?.rank is none
    and (every other, place in now { other == at or not places.are_namesakes(place, now[at]) })
    and every other, finding in earlier { other == index or not was_there_as(finding, now[at]) }
}

// Starts with the matches that the names make.
fn Matcher.by_names(earlier: [Earlier], now: [Place]) -> Matcher {
  claim result.earlier == earlier and result.now == now
  claim keeps_only_names(earlier, now, result.owners)
  claim is_start(result.owners, result.waiting, earlier, now)

  owners = follow_names(earlier, now)
  named = Set.of(owners)
  var waiting = indexes_of(earlier)
  waiting.retain(index => not named.has(some(index)))
  Matcher { earlier, now, owners, waiting }
}

// Returns, for each place in `now`, the index in `earlier` of the finding that its name gives it.
fn follow_names(earlier: [Earlier], now: [Place]) -> List<Size?> {
  claim result.size == now.size
  claim every at, owner in result {
    if owner is some(index) { has_only_name(earlier, now, index, at) }
  }

  claim keeps_only_names(earlier, now, result)

  findings =
    find_sole(earlier.map(finding => finding.last_seen().map(place => place.namesake_key())))
  elements = find_sole(now.map(place => some(place.namesake_key())))
  now.map(place => {
    index = try (try findings.get(place.namesake_key()))
    is_only_one =
      elements[place.namesake_key()] is not none and earlier[index].last_seen()?.rank is none
    if is_only_one { some(index) } else { none }
  })
}

// Returns each name's index, or none for one that's there several times.
fn find_sole(names: [NamesakeKey?]) -> Map<NamesakeKey, Size?> {
  claim tells_sole(result, names, names.size)

  var sole = Map<NamesakeKey, Size?>()
  for index, entry in names {
    invariant tells_sole(sole, names, index)

    name = entry else continue
    sole[name] = if sole.has(name) { none } else { some(index) }
  }

  sole
}

spec fn tells_sole(sole: Map<NamesakeKey, Size?>, names: [NamesakeKey?], count: Int) -> Bool {
  0 <= count <= names.size
    and (every index in 0..count {
      if names[index] is some(name) {
        sole.get(name) is some(found)
          and if found is some(only) {
            only == index
          } else {
            any other in 0..count { other != index and names[other] == name }
          }
      }
    })
    and every name, found in sole {
      (any index in 0..count { names[index] == name })
        and if found is some(only) { only < count and names[only] == name }
    }
}
