// Finds each finding's element in a build, a page at a time.
part of findings

// An element, by its page's path and its index there.
data Spot { path: Text, at: Size }

// Each sighting is an element of its finding's page, and each unknown spot is an element that
// fails. No element is in the two lists more than once.
spec fn is_located(findings: [Finding], pages: Pages, sightings: [Size?], unknown: [Spot]) -> Bool {
  shares_no_element(findings, sightings)
    and (every index, finding in findings {
      if sightings[index] is some(at) {
        pages.get(finding.page) is some(page) and at < page.elements.size
      }
    })
    and (every index, spot in unknown {
      pages.get(spot.path) is some(page)
        and spot.at < page.elements.size
        and page.elements[spot.at].problem is not none
        and (every other in 0..index { unknown[other] != spot })
        and every other, finding in findings {
          finding.page != spot.path or sightings[other] != spot.at
        }
    })
}

// This element is in one of the two lists.
spec fn is_accounted_for(
  findings: [Finding],
  sightings: [Size?],
  unknown: [Spot],
  path: Text,
  at: Int,
) -> Bool {
  (any spot in unknown { spot.path == path and spot.at == at }) or any index, finding in findings {
    finding.page == path and sightings.get(index) is some(some(seen)) and seen == at
  }
}

spec fn must_keep(findings: [Finding], index: Int, page: Page, at: Int) -> Bool {
  is_unmoved(findings, index, page, at) or has_only_name(findings, index, page, at)
}

spec fn stays_if_it_must(findings: [Finding], index: Int, page: Page, sighting: Size?) -> Bool {
  every at in 0..page.elements.size {
    not must_keep(findings, index, page, at) or (sighting is some(seen) and seen == at)
  }
}

// Returns the index in its page of each finding's element, and the failing elements that have no
// finding. Nothing here can mark a finding fixed, however wrong a match is.
fn locate(findings: [Finding], bystanders: Bystanders, pages: Pages) -> (List<Size?>, List<Spot>) {
  claim is_located(findings, pages, result.0, result.1)
  claim every path, page in pages {
    every at, element in page.elements {
      element.problem is none or is_accounted_for(findings, result.0, result.1, path, at)
    }
  }

  claim every index, finding in findings {
    if pages.get(finding.page) is some(page) {
      stays_if_it_must(findings, index, page, result.0[index])
    }
  }

  by_page = index_by_page(findings)
  var sightings: List<Size?> = List.filled(findings.size, none), unknown = List<Spot>()
  for path, page in pages {
    invariant is_located(findings, pages, sightings, unknown)
    invariant every index, finding in findings {
      sightings[index] is none or not _rest.has(finding.page)
    }

    invariant every spot in unknown { not _rest.has(spot.path) }
    invariant every done, done_page in pages {
      _rest.has(done) or every at, element in done_page.elements {
        element.problem is none or is_accounted_for(findings, sightings, unknown, done, at)
      }
    }

    invariant every index, finding in findings {
      if pages.get(finding.page) is some(done) and not _rest.has(finding.page) {
        stays_if_it_must(findings, index, done, sightings[index])
      }
    }

    spec earlier_sightings = sightings
    spec earlier_spots = unknown
    owners =
      owners_in(path, page, findings, by_page.get(path) else [], bystanders.get(path) else [])
    prove every owner in owners {
      if owner is some(index) { index < findings.size and findings[index].page == path }
    }

    for at, element in page.elements {
      invariant every index, finding in findings {
        finding.page == path or sightings[index] == earlier_sightings[index]
      }

      invariant every index, finding in findings {
        if finding.page == path and sightings[index] is some(seen) {
          seen < at and owners[seen] == index
        }
      }

      invariant every seen in 0..at {
        if owners[seen] is some(index) { sightings[index] == seen }
      }

      invariant unknown.size >= earlier_spots.size
        and every index in 0..earlier_spots.size { unknown[index] == earlier_spots[index] }
      invariant every index in earlier_spots.size..unknown.size {
        unknown[index].path == path
          and unknown[index].at < at
          and owners[unknown[index].at] is none
          and page.elements[unknown[index].at].problem is not none
      }

      invariant every index in earlier_spots.size..unknown.size {
        every other in earlier_spots.size..index { unknown[other].at < unknown[index].at }
      }

      invariant every seen in 0..at {
        owners[seen] is not none
          or page.elements[seen].problem is none
          or any spot in unknown { spot.path == path and spot.at == seen }
      }

      if owners[at] is some(owner) {
        sightings[owner] = at
      } else if element.problem is not none {
        unknown.push(Spot { path, at })
      }
    }
  }

  (sightings, unknown)
}

fn index_by_page(findings: [Finding]) -> Map<Text, List<Size>> {
  claim every path, indexes in result {
    every at, index in indexes {
      index < findings.size
        and findings[index].page == path
        and every other in 0..at { indexes[other] < index }
    }
  }

  claim every index, finding in findings {
    result.get(finding.page) is some(indexes) and indexes.has(index)
  }

  var by_page = Map<Text, List<Size>>()
  for index, finding in findings {
    invariant every done, seen in findings[..index] {
      by_page.get(seen.page) is some(indexes) and indexes.has(done)
    }

    invariant every path, indexes in by_page {
      every at, done in indexes {
        done < index
          and findings[done].page == path
          and every other in 0..at { indexes[other] < done }
      }
    }

    by_page.get_or_insert(finding.page, []).push(index)
  }

  by_page
}

// Returns the index of each element's finding, which is one of `indexes`, if it has one.
fn owners_in(
  path: Str,
  page: Page,
  findings: [Finding],
  indexes: [Size],
  bystanders: [Place],
) -> List<Size?> {
  proved require every at, index in indexes {
    index < findings.size
      and findings[index].page == path
      and every other in 0..at { indexes[other] < index }
  }

  claim every index in indexes {
    every at in 0..page.elements.size {
      not must_keep(findings, index, page, at) or result[at] == index
    }
  }

  claim result.size == page.elements.size and matching.gives_each_once(result)
  claim every owner in result {
    if owner is some(index) { indexes.has(index) }
  }

  // The bystanders compete for their elements as the findings do.
  earlier = indexes.map(index => findings[index].as_earlier())
    + bystanders.map(place => Earlier.of_bystander(place))
  owners = matching.recognize(earlier, page.places())
  owners.map(owner => if owner is some(at) and at < indexes.size {
    some(indexes[at])
  } else {
    none
  })
}

fn Finding.as_earlier(self) -> Earlier {
  standing: Standing = if @status is :open { :open } else if @is_lost { :lost } else { :followed }
  Earlier { seen: @place, failed: @last_failed(), standing }
}
