// The findings, and how a finished build changes them.
import ./checks { Check }
import ./matching { Earlier }
import ./places { Element, Place }

// A finding is unconfirmed when its element has gone or passes, but its page still fails the check.
pub type Status = open | unconfirmed | fixed

pub data Comment { author: Text, time: Moment, text: Text }

// `line` and `problem` are from the last build that had the problem.
pub data Finding {
  page: Text,
  place: Place,
  failed_place: Place? = none,  // where it last failed, if a fix has since changed `place`
  line: Int,
  problem: Text,
  status: Status = :open,
  comments: List<Comment> = [],
}

// One page of a finished build.
pub type Page { pub readonly elements: List<Element>, failed_checks: List<Check> }
  claim every element in @elements {
    if element.problem is not none { @failed_checks.has(element.place.check) }
  }
  claim every check in @failed_checks {
    any element in @elements { element.place.check == check and element.problem is not none }
  }

pub fn Page.new(take elements: List<Element>) -> Page {
  claim result.elements == old elements

  var failed_checks = List<Check>()
  for element in elements {
    if element.problem is not none { failed_checks.push_unique(element.place.check) }
  }

  Page { elements, failed_checks }
}

// A finished build's pages, by their paths in the site.
pub type Pages = Map<Text, Page>

pub spec fn is_present_and_passes(pages: Pages, path: Text, check: Check) -> Bool {
  pages.get(path) is some(page)
    and every element in page.elements { element.place.check != check or element.problem is none }
}

// Updates the findings of each page in the build, and adds one for each new problem. Findings are
// never removed or reordered, since a finding's number is its index plus one.
pub fn apply_build(edit findings: List<Finding>, pages: Pages) {
  // Each number stays with the same page, the same check and the same comments.
  claim findings.size >= (old findings).size
  claim every index, was in old findings {
    findings[index].page == was.page
      and findings[index].place.check == was.place.check
      and findings[index].comments == was.comments
  }

  // A page that's absent changes none of its findings.
  claim every index, was in old findings { pages.has(was.page) or findings[index] == was }

  // A finding becomes fixed only when its page is present and passes that check, and no finding
  // starts out fixed.
  claim every index, was in old findings {
    if findings[index].status is :fixed and was.status is not :fixed {
      is_present_and_passes(pages, was.page, was.place.check)
    }
  }

  claim every index in (old findings).size..findings.size { findings[index].status is :open }

  // It always does then.
  claim every index, was in old findings {
    if is_present_and_passes(pages, was.page, was.place.check) { findings[index].status is :fixed }
  }

  (sightings, unknown) = locate(findings, pages)
  for index in 0..findings.size {
    page = pages.get(findings[index].page) else continue
    findings[index].update(page, sightings[index])
  }

  for (path, element) in unknown {
    problem = element.problem else continue
    findings.push(Finding { page: path, place: element.place, line: element.line, problem })
  }
}

// Returns the index in its page of each finding's element, and the failing elements that have no
// finding. Nothing here can mark a finding fixed, however wrong a match is.
fn locate(findings: [Finding], pages: Pages) -> (List<Size?>, List<(Text, Element)>) {
  var by_page = Map<Text, List<Size>>()
  for index, finding in findings { by_page.get_or_insert(finding.page, []).push(index) }

  var sightings: List<Size?> = List.filled(findings.size, none), unknown = List<(Text, Element)>()
  for path, page in pages {
    indexes = by_page.get(path) else []
    owners = matching.recognize(
      indexes.map(index => findings[index].as_earlier()),
      page.elements.map(element => copy element.place),
    )

    for at, element in page.elements {
      if owners[at] is some(owner) {
        sightings[indexes[owner]] = at
      } else if element.problem is not none {
        unknown.push((path, element))
      }
    }
  }

  (sightings, unknown)
}

fn Finding.as_earlier(self) -> Earlier {
  Earlier { seen: @place, failed: @failed_place else @place, is_open: @status is :open }
}

// `sighting` is the index of this finding's element in its page, if it's still there.
fn Finding.update(edit self, page: Page, sighting: Size?) {
  require if sighting is some(at) { page.elements[at].place.check == @place.check }

  if sighting is some(at) {
    element = page.elements[at]
    if element.problem is some(problem) {
      (@status, @place, @line, @problem) = (:open, element.place, element.line, problem)
      @failed_place = none
      return
    }

    // An open finding follows its element into the fix, so that it's known if the problem returns.
    // The others mustn't, or each rebuild of the same page could attach them to something else.
    if @status is :open and element.place != @place {
      @failed_place = replace(edit @place, element.place)
    }
  }

  if not page.failed_checks.has(@place.check) {
    @status = :fixed
  } else if @status is :open {
    @status = :unconfirmed
  }
}
