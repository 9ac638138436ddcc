// The findings, and how a finished build changes them.
part locating, bystanders

import ./addresses
import ./checks { Check }
import ./matching { Earlier, Standing }
import ./places { Element, Place }

// A finding is unconfirmed when its element has gone or passes, but its page still fails the check.
pub type Status = open | unconfirmed | fixed

pub data Comment { author: Text, time: Moment, text: Text }

// `line`, `problem` and `relative_address` are from the last build that had the problem.
pub data Finding {
  page: Text,
  place: Place,
  failed_place: Place? = none,  // where it last failed, if a fix has since changed `place`
  is_lost: Bool = false,        // whether it has stopped following its element
  line: Int,
  problem: Text,
  relative_address: Text? = none,
  status: Status = :open,
  comments: List<Comment> = [],
}

// One page of a finished build.
pub type Page { pub readonly elements: List<Element>, failed_checks: List<Check> }
  claim every element in @elements {
    if element.problem is not none { @failed_checks.has(element.place.check) }
  }
  claim every check in @failed_checks {
    any element in @elements { element.place.check == check and element.problem is not none }
  }

pub fn Page.new(take elements: List<Element>) -> Page {
  claim result.elements == old elements

  var failed_checks = List<Check>()
  for element in elements {
    if element.problem is not none { failed_checks.push_unique(element.place.check) }
  }

  Page { elements, failed_checks }
}

fn Page.places(self) -> List<Place> { @elements.map(element => copy element.place) }

// A finished build's pages, by their paths in the site.
pub type Pages = Map<Text, Page>

pub spec fn leaves_out(pages: Pages, left_out: [Check]) -> Bool {
  every _, page in pages {
    every element in page.elements { not left_out.has(element.place.check) }
  }
}

// No page passes a check that wasn't run.
pub spec fn is_present_and_passes(
  pages: Pages,
  left_out: [Check],
  path: Text,
  check: Check,
) -> Bool {
  not left_out.has(check)
    and pages.get(path) is some(page)
    and every element in page.elements { element.place.check != check or element.problem is none }
}

pub spec fn is_open_for(finding: Finding, element: Element) -> Bool {
  finding.status is :open
    and finding.place == element.place
    and finding.failed_place is none
    and finding.line == element.line
    and element.problem == finding.problem
    and finding.relative_address == element.relative_address
}

// On the build's pages, the problems and the open findings of the checks that were run pair off one
// to one. `positions` has the index in its page of each finding's element.
pub spec fn pair_off(
  findings: [Finding],
  pages: Pages,
  left_out: [Check],
  positions: [Size?],
) -> Bool {
  positions.size == findings.size
    and (every index, finding in findings {
      if finding.status is :open
          and not left_out.has(finding.place.check)
          and pages.get(finding.page) is some(page) {
        positions[index] is some(at)
          and at < page.elements.size
          and is_open_for(finding, page.elements[at])
      }
    })
    and (every path, page in pages {
      every at, element in page.elements {
        element.problem is none or any index, finding in findings {
          finding.page == path and positions[index] == at and is_open_for(finding, element)
        }
      }
    })
    and shares_no_element(findings, positions)
}

pub spec fn shares_no_element(findings: [Finding], positions: [Size?]) -> Bool {
  positions.size == findings.size and every index in 0..findings.size {
    every other in 0..index {
      positions[index] is none
        or positions[other] != positions[index]
        or findings[other].page != findings[index].page
    }
  }
}

// An open finding has this element's place, which no other element on the page has, and no
// other open finding. Lines don't come into it.
pub spec fn is_unmoved(findings: [Finding], index: Int, page: Page, at: Int) -> Bool {
  finding = findings.get(index) else return false
  element = page.elements.get(at) else return false
  finding.status is :open
    and places.is_alike(finding.last_failed(), element.place)
    and (every other, rival in page.elements {
      other == at or not places.is_alike(rival.place, element.place)
    })
    and every other, rival in findings {
      other == index
        or rival.page != finding.page
        or rival.status is not :open
        or not places.is_alike(rival.last_failed(), element.place)
    }
}

pub spec fn keeps_unmoved(earlier: [Finding], later: [Finding], pages: Pages) -> Bool {
  later.size >= earlier.size and every index, was in earlier {
    if pages.get(was.page) is some(page) {
      every at, element in page.elements {
        if element.problem is not none and is_unmoved(earlier, index, page, at) {
          is_open_for(later[index], element)
        }
      }
    }
  }
}

// This finding's element was the only one with its name when the page was last checked, and this
// element is the only one with that name now. Surroundings don't come into it.
pub spec fn has_only_name(findings: [Finding], index: Int, page: Page, at: Int) -> Bool {
  finding = findings.get(index) else return false
  element = page.elements.get(at) else return false
  was_there_as(finding, element.place)
    and finding.last_seen().rank is none
    and (every other, rival in page.elements {
      other == at or not places.are_namesakes(rival.place, element.place)
    })
    and every other, rival in findings {
      other == index or rival.page != finding.page or not was_there_as(rival, element.place)
    }
}

spec fn was_there_as(finding: Finding, namesake: Place) -> Bool {
  (finding.status is :open or not finding.is_lost)
    and places.are_namesakes(finding.last_seen(), namesake)
}

// A finding is open for its element if that fails, and otherwise goes on following it.
spec fn stays_with(was: Finding, now: Finding, element: Element) -> Bool {
  if element.problem is not none { return is_open_for(now, element) }
  was.is_lost or (not now.is_lost and now.place == element.place)
}

pub spec fn keeps_only_names(earlier: [Finding], later: [Finding], pages: Pages) -> Bool {
  later.size >= earlier.size and every index, was in earlier {
    if pages.get(was.page) is some(page) {
      every at, element in page.elements {
        if has_only_name(earlier, index, page, at) { stays_with(was, later[index], element) }
      }
    }
  }
}

// Updates the findings of each page in the build, and adds one for each new problem. Findings are
// never removed or reordered, since a finding's number is its index plus one.
pub fn apply_build(
  edit findings: List<Finding>,
  edit bystanders: Bystanders,
  pages: Pages,
  left_out: [Check] = [],
) {
  proved require leaves_out(pages, left_out)

  // Each number stays with the same page, the same check and the same comments.
  claim findings.size >= (old findings).size
  claim every index, was in old findings {
    findings[index].page == was.page
      and findings[index].place.check == was.place.check
      and findings[index].comments == was.comments
  }

  // A page that's absent changes none of its findings.
  claim every index, was in old findings { pages.has(was.page) or findings[index] == was }

  // A check that's left out changes none of its findings, and gets no new one.
  claim every index, now in findings {
    not left_out.has(now.place.check) or (old findings).get(index) == now
  }

  // A finding becomes fixed only when its page is present and passes that check, and no finding
  // starts out fixed.
  claim every index, was in old findings {
    if findings[index].status is :fixed and was.status is not :fixed {
      is_present_and_passes(pages, left_out, was.page, was.place.check)
    }
  }

  claim every index in (old findings).size..findings.size { findings[index].status is :open }

  // It always does then.
  claim every index, was in old findings {
    if is_present_and_passes(pages, left_out, was.page, was.place.check) {
      findings[index].status is :fixed
    }
  }

  // Every problem has an open finding of its own, and no other finding that was checked is open.
  claim any positions: List<Size?> { pair_off(findings, pages, left_out, positions) }

  // A problem that hasn't moved keeps its finding, whatever line it's now on.
  claim keeps_unmoved(old findings, findings, pages)

  // The only element with its name keeps its finding, wherever it has moved on its page.
  claim keeps_only_names(old findings, findings, pages)

  (sightings, unknown) = locate(findings, bystanders, pages)
  for index in 0..findings.size {
    invariant every done in 0..index {
      if left_out.has(findings[done].place.check) {
        sightings[done] is none
      } else {
        follows_sighting(findings[done], pages, sightings[done])
      }
    }

    invariant every done in 0..index {
      if pages.get((old findings)[done].page) is some(page)
          and sightings[done] is some(at)
          and was_there_as((old findings)[done], page.elements[at].place) {
        stays_with((old findings)[done], findings[done], page.elements[at])
      }
    }

    page = pages.get(findings[index].page) else continue
    findings[index].update(page, sightings[index], left_out)
  }

  findings.append(unknown.map(spot => Finding.of(spot.path, pages[spot.path].elements[spot.at])))
  note_bystanders(edit bystanders, findings, sightings, pages, left_out)

  spec positions = sightings + unknown.map(spot => some(spot.at))
  prove every index, spot in unknown {
    positions[sightings.size + index] == spot.at
      and findings[sightings.size + index].page == spot.path
      and is_open_for(findings[sightings.size + index], pages[spot.path].elements[spot.at])
  }

  prove shares_no_element(findings, positions)
  prove pair_off(findings, pages, left_out, positions)
}

// On a page of the build, a finding is open just when its element was seen to fail.
spec fn follows_sighting(finding: Finding, pages: Pages, sighting: Size?) -> Bool {
  page = pages.get(finding.page) else return true
  if sighting is some(at)
      and page.elements.get(at) is some(element)
      and element.problem is not none {
    return is_open_for(finding, element)
  }

  finding.status is not :open
}

pub fn Finding.last_failed(self) -> read Place { @failed_place else @place }

spec fn Finding.last_seen(self) -> Place {
  if @status is :open { @last_failed() } else { @place }
}

// Findings are alike if they have the same signature, on whichever pages they are.
pub data Signature { check: Check, name: Text, parents: Text }

pub fn Finding.signature(self) -> Signature {
  place = @last_failed()
  name = @relative_address.map(address => addresses.resolve(address, @page)) else copy place.name
  Signature { check: place.check, name, parents: place.parents }
}

fn Finding.of(path: Str, element: Element) -> Finding {
  problem = element.problem else panic("only an element that fails gets a finding")
  Finding {
    page: path,
    place: element.place,
    line: element.line,
    problem,
    relative_address: element.relative_address,
  }
}

// `sighting` is the index of this finding's element in its page, if it's still there.
fn Finding.update(edit self, page: Page, sighting: Size?, left_out: [Check]) {
  require if sighting is some(at) { page.elements[at].place.check == @place.check }

  // Its element wasn't looked for, so it's neither fixed nor lost.
  if left_out.has(@place.check) { return }

  @is_lost = not (sighting is some(seen) and @can_follow(page.elements[seen]))
  if sighting is some(at) and not @is_lost {
    element = page.elements[at]
    if element.problem is some(problem) {
      (@status, @place, @line, @problem) = (:open, element.place, element.line, problem)
      (@relative_address, @failed_place) = (element.relative_address, none)
      return
    }

    if element.place != @place {
      @failed_place = copy @last_failed()
      @place = element.place
    }
  }

  if not page.failed_checks.has(@place.check) {
    @status = :fixed
  } else if @status is :open {
    @status = :unconfirmed
  }
}

// A finding follows its mended element, so that it's known if the problem returns. It stops once
// the trail is doubtful, or each rebuild could attach it to something else.
fn Finding.can_follow(self, element: Element) -> Bool {
  if element.problem is not none { return true }

  // There's no doubt about the only element with its name, if it's back just where it was.
  if element.place == @place and @place.rank is none { return true }

  is_close = element.place.name == @place.name or element.place.heading == @place.heading
  not @is_lost and (@status is :open or is_close)
}
