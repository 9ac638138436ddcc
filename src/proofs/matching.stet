// Why the first likeness that's tried gives every unmoved element its own finding.
part of matching

// The names have given no unmoved element to another finding, nor its finding to another element.
spec fn is_start(owners: [Size?], waiting: [Size], earlier: [Earlier], now: [Place]) -> Bool {
  owners.size == now.size and is_rising(waiting) and every index in 0..earlier.size {
    every at in 0..now.size {
      not is_unmoved(earlier, now, index, at)
        or owners[at] == index
        or (owners[at] is none and waiting.has(index))
    }
  }
}

// Each finding that has been given out has one element, and is no longer waiting.
spec fn is_partial(owners: [Size?], waiting: [Size], earlier: [Earlier], now: [Place]) -> Bool {
  owners.size == now.size
    and gives_each_once(owners)
    and (every owner in owners {
      if owner is some(index) { index < earlier.size }
    })
    and every index in waiting { index < earlier.size and not owners.has(index) }
}

spec fn keeps_owners(were: [Size?], owners: [Size?]) -> Bool {
  owners.size == were.size and every at, owner in were { owner is none or owners[at] == owner }
}

spec fn is_rising(indexes: [Size]) -> Bool {
  every at, index in indexes {
    every other in 0..at { indexes[other] < index }
  }
}

spec fn are_disjoint(buckets: Buckets) -> Bool {
  every key, bucket in buckets {
    every other_key, other in buckets {
      key == other_key or every index in bucket { not other.has(index) }
    }
  }
}

spec fn holds_elements(buckets: Buckets, now: [Place], likeness: Likeness) -> Bool {
  (every at, place in now {
    buckets.get(likeness.key(place)) is some(bucket) and any member in bucket { member == at }
  })
    and every key, bucket in buckets {
      is_rising(bucket) and every at in bucket { at < now.size and likeness.key(now[at]) == key }
    }
}

spec fn holds_findings(
  buckets: Buckets,
  earlier: [Earlier],
  waiting: [Size],
  likeness: Likeness,
  sighting: Sighting,
) -> Bool {
  (every index in waiting {
    index < earlier.size
      and buckets.get(likeness.key(earlier[index].place(sighting))) is some(bucket)
      and bucket.has(index)
  })
    and every key, bucket in buckets {
      (is_rising(bucket) or not is_rising(waiting)) and every index in bucket {
        waiting.has(index) and likeness.key(earlier[index].place(sighting)) == key
      }
    }
}

spec fn singles_out(
  earlier: [Earlier],
  elements: Buckets,
  findings: Buckets,
  key: Place?,
  index: Int,
  at: Int,
) -> Bool {
  key is not none
    and elements.get(key) is some([only])
    and only == at
    and findings.get(key) is some(bucket)
    and any owner in bucket { owner == index and is_only_open(owner, bucket, earlier) }
}

spec fn is_only_open(index: Size, bucket: [Size], earlier: [Earlier]) -> Bool {
  is_rising(bucket) and every other in bucket {
    earlier.get(other) is some(finding) and (finding.standing is :open) == (other == index)
  }
}

// If this key singles out an element that was free, and a finding, then they're now together.
spec fn is_settled(
  key: Place?,
  were: [Size?],
  owners: [Size?],
  elements: Buckets,
  findings: Buckets,
  earlier: [Earlier],
) -> Bool {
  some([at]) = elements.get(key) else return true
  bucket = findings.get(key) else return true
  if key is none or at >= were.size or at >= owners.size or were[at] is not none { return true }
  every index in bucket {
    not is_only_open(index, bucket, earlier) or owners[at] == index
  }
}

spec fn singles_out_unmoved(
  earlier: [Earlier],
  now: [Place],
  waiting: [Size],
  elements: Buckets,
  findings: Buckets,
) -> Bool {
  every index in 0..earlier.size {
    every at in 0..now.size {
      not is_unmoved(earlier, now, index, at)
        or not waiting.has(index)
        or singles_out(earlier, elements, findings, Likeness.exact.key(now[at]), index, at)
    }
  }
}

proof fn exact_keys_single_out(
  earlier: [Earlier],
  now: [Place],
  waiting: [Size],
  elements: Buckets,
  findings: Buckets,
) {
  require is_rising(waiting)
  require holds_elements(elements, now, :exact)
  require holds_findings(findings, earlier, waiting, :exact, :failed)
  claim singles_out_unmoved(earlier, now, waiting, elements, findings)

  prove every index: Int, at: Int {
    if is_unmoved(earlier, now, index, at) and waiting.has(index) {
      singles_out(earlier, elements, findings, Likeness.exact.key(now[at]), index, at)
    }
  } by {
    spec same = elements[Likeness.exact.key(now[at])]
    prove same[0] == at and same[same.size - 1] == at
  }
}
