// The findings, and how a finished build changes them.
import ./checks { Check }
import ./matching { Earlier }
import ./places { Element, Place }

// A finding is unconfirmed when its element has gone or passes, but its page still fails the check.
pub type Status = open | unconfirmed | fixed

pub data Comment { author: Text, time: Moment, text: Text }

// `line` and `problem` are from the last build that had the problem.
pub data Finding {
  page: Text,
  place: Place,
  line: Int,
  problem: Text,
  status: Status = :open,
  comments: List<Comment> = [],
}

// A finished build's pages, by their paths in the site.
pub type Pages = Map<Text, List<Element>>

// Updates the findings of each page in the build, and adds one for each new problem. Findings are
// never removed or reordered, since a finding's number is its index plus one.
pub fn apply_build(edit findings: List<Finding>, pages: Pages) {
  var by_page = Map<Text, List<Size>>()
  for index, finding in findings { by_page.get_or_insert(finding.page, []).push(index) }
  for page, elements in pages {
    apply_page(edit findings, by_page.get(page) else [], page, elements)
  }
}

// `indexes` are those of the page's findings.
fn apply_page(edit findings: List<Finding>, indexes: [Size], page: Str, elements: [Element]) {
  owners = matching.recognize(
    indexes.map(index => Earlier {
      place: findings[index].place,
      is_open: findings[index].status is :open,
    }),
    elements.map(element => copy element.place),
  )

  // An open finding follows its element into the fix, so that it's known if the problem returns.
  // The others mustn't, or each rebuild of the same page could attach them to something else.
  for at, element in elements {
    edit finding = findings[indexes[owners[at] else continue]]
    if finding.status is :open { finding.place = element.place }
  }

  // Every finding starts as one that wasn't seen, until its problem turns up below.
  failed_checks = Check.all.filter(check => not passes(elements, check))
  for index in indexes {
    edit finding = findings[index]
    if not failed_checks.has(finding.place.check) {
      finding.status = :fixed
    } else if finding.status is :open {
      finding.status = :unconfirmed
    }
  }

  for at, element in elements {
    problem = element.problem else continue
    if owners[at] is some(owner) {
      edit finding = findings[indexes[owner]]
      finding.status = :open
      (finding.place, finding.line, finding.problem) = (element.place, element.line, problem)
    } else {
      findings.push(Finding { page, place: element.place, line: element.line, problem })
    }
  }
}

fn passes(elements: [Element], check: Check) -> Bool {
  elements.all(element => element.place.check != check or element.problem is none)
}
