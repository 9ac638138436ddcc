// The matches that have been made so far on one page. Each rule adds to them, and none undoes one.
part of matching

type Matcher {
  earlier: [Earlier],
  now: [Place],
  owners: List<Size?>,  // the index in `earlier` of each element's finding
  waiting: List<Size>,  // the findings that have no element yet
}
  claim is_partial(@owners, @waiting, @earlier, @now)
  claim every method {
    @earlier == old @earlier and @now == old @now and keeps_owners(old @owners, @owners)
  }

fn Matcher.is_done(self) -> Bool {
  @waiting.is_empty() or @owners.all(owner => owner is not none)
}

// Indexes, by their places' keys. Those under none can't be matched by this rule.
type Buckets = Map<Place?, List<Size>>

fn indexes_of<T>(items: [T]) -> List<Size> { List.filled_by(items.size, index => Size(index)) }

// Matches each free element that's alone in its bucket with the finding that has the same key.
fn Matcher.pair_up(edit self, elements: Buckets, findings: Buckets) {
  proved require are_disjoint(elements) and are_disjoint(findings)
  proved require every _, bucket in findings {
    every index in bucket { @waiting.has(index) }
  }

  claim every key, _ in findings {
    is_settled(key, old @owners, @owners, elements, findings, @earlier)
  }

  found = give_out(edit @owners, elements, findings, @earlier)
  @waiting.retain(index => not found.has(index))
}

// Returns the findings that it gave to elements.
fn give_out(
  edit owners: List<Size?>,
  elements: Buckets,
  findings: Buckets,
  earlier: [Earlier],
) -> Set<Size> {
  proved require gives_each_once(owners)
  proved require every _, bucket in findings {
    every index in bucket { not owners.has(index) }
  }

  proved require are_disjoint(findings) and are_disjoint(elements)

  claim owners.size == (old owners).size and gives_each_once(owners)
  claim every at, owner in owners {
    owner == (old owners)[at]
      or ((old owners)[at] is none
        and owner is some(index)
        and result.has(index)
        and any _, bucket in findings { bucket.has(index) })
  }

  claim every key, _ in findings {
    is_settled(key, old owners, owners, elements, findings, earlier)
  }

  var found = Set<Size>()
  for key, bucket in findings {
    invariant every other, _ in findings {
      if _rest.has(other) {
        every at in elements.get(other) else [] { owners.get(at) == (old owners).get(at) }
      } else {
        is_settled(other, old owners, owners, elements, findings, earlier)
      }
    }

    invariant every later_key, later in findings {
      not _rest.has(later_key) or every index in later { not owners.has(index) }
    }

    if key is none { continue }
    [at] = (elements.get(key) else continue) else continue
    if owners[at] is not none { continue }
    owner = sole_candidate(bucket, earlier) else continue
    owners[at] = owner
    found.add(owner)
  }

  found
}

// An open finding was there in the last build, so it's likelier than one that's lost. So is a
// mended one that's followed, which its name may have taken to just where another was lost.
fn sole_candidate(findings: [Size], earlier: [Earlier]) -> Size? {
  claim if result is some(index) { findings.has(index) }
  claim every index in findings {
    not is_only_open(index, findings, earlier) or result == index
  }

  if findings is [only] { return only }
  if findings.filter(index => earlier[index].standing is :open) is [open] { return open }
  [there] = findings.filter(index => earlier[index].standing is not :lost) else return none
  if earlier[there].standing is :bystander { none } else { there }
}
