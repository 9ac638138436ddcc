import ./samples { barn, mended_barn, pages_of }

fn build(
  edit findings: List<Finding>,
  edit bystanders: Bystanders,
  sources: [(Text, Text)],
) -> List<Status> {
  apply_build(edit findings, edit bystanders, pages_of(sources))
  findings.map(finding => finding.status)
}

test "a problem is found, is fixed and returns as one finding" {
  var findings = List<Finding>(), bystanders = Bystanders()
  expect build(edit findings, edit bystanders, [("a", barn)]) == [:open]
  expect build(edit findings, edit bystanders, [("a", mended_barn)]) == [:fixed]
  expect build(edit findings, edit bystanders, [("a", "\n\n{barn}")]) == [:open]
  expect findings[0].line == 3
}

test "an absent page's findings stay as they were" {
  var findings = List<Finding>(), bystanders = Bystanders()
  _ = build(edit findings, edit bystanders, [("a", barn), ("b", barn)])
  expect build(edit findings, edit bystanders, [("b", mended_barn)]) == [:open, :fixed]
  before = copy findings
  _ = build(edit findings, edit bystanders, [("c", mended_barn)])
  expect findings == before
}

test "a finding isn't fixed while its page still fails that check" {
  var findings = List<Finding>(), bystanders = Bystanders()
  _ = build(edit findings, edit bystanders, [("a", "{barn}<p>Cow <img src=cow.jpg><input>")])
  expect build(edit findings, edit bystanders, [("a", "{mended_barn}<p>Cow <img src=cow.jpg>")])
    == [:unconfirmed, :open, :fixed]
  expect build(edit findings, edit bystanders, [("a", "{mended_barn}<input>")])
    == [:fixed, :fixed, :open]
}

test "a fixed finding stays fixed when another element fails its check" {
  var findings = List<Finding>(), bystanders = Bystanders()
  _ = build(edit findings, edit bystanders, [("a", barn)])
  _ = build(edit findings, edit bystanders, [("a", mended_barn)])
  expect build(edit findings, edit bystanders, [("a", "{mended_barn}<p>Cow <img src=barn.jpg>")])
    == [:fixed, :open]
}

test "a problem is recognized on its return, though the fix changed its element too" {
  var findings = List<Finding>(), bystanders = Bystanders()
  _ = build(edit findings, edit bystanders, [("a", barn)])
  _ = build(edit findings, edit bystanders, [("a", "<p>Barn <img src=new.jpg alt=Red>")])
  expect build(edit findings, edit bystanders, [("a", "<p>Shed <img src=new.jpg>")]) == [:open]
}

table Piece | markup: Str {
  image     | "<img src=a>"
  described | "<img src=a alt=A>"
  other     | "<img src=b>"
  field     | "<input name=a>"
  label     | "<label>Name"
  words     | "<p>Words"
  title     | "<h1>Title</h1>"
  deep      | "<h3>Deep</h3>"
  item      | "<li>"
}

type Name = home | about

// Each piece has its own line, so a line number stands for an element.
fn drawn_pages(site: Map<Name, List<Piece>>, gap: Str, left_out: [Check] = []) -> Pages {
  sources = site.map((page, pieces) => {
    ("{page.name}", gap + pieces.map(piece => piece.markup).join(gap))
  })

  pages_of(sources, left_out)
}

test "after any builds, a page's open findings are exactly its problems" (
  builds: List<Map<Name, List<Piece>>>,
) {
  var findings = List<Finding>(), bystanders = Bystanders()
  for site in builds {
    pages = drawn_pages(site, "\n")
    apply_build(edit findings, edit bystanders, pages)
    for path, page in pages {
      open = findings.filter(finding => finding.page == path and finding.status is :open)
      expect open.map(finding => (finding.line, finding.problem)).sorted()
        == page.elements.filter_map(element => (element.line, copy try element.problem))
    }
  }
}

test "after any builds, one that only shifts lines changes only lines" (
  builds: List<Map<Name, List<Piece>>>,
) {
  var findings = List<Finding>(), bystanders = Bystanders()
  for site in builds {
    apply_build(edit findings, edit bystanders, drawn_pages(site, "\n"))
    before = findings.map(finding => Finding { ..finding, line: 0 })
    apply_build(edit findings, edit bystanders, drawn_pages(site, "\n\n<!-- -->\n"))
    expect findings.map(finding => Finding { ..finding, line: 0 }) == before
  }
}

test "a finding whose element was lost doesn't take up with another in a rebuild" {
  first: List<Piece> = [:item, :deep, :image, :title, :image, :title]
  second: List<Piece> = [:described, :title, :image]
  var findings = List<Finding>(), bystanders = Bystanders()
  for pieces in [first, second] {
    apply_build(
      edit findings,
      edit bystanders,
      drawn_pages(Map.of_pairs([(Name.home, pieces)]), "\n"),
    )
  }

  before = copy findings
  apply_build(
    edit findings,
    edit bystanders,
    drawn_pages(Map.of_pairs([(Name.home, second)]), "\n"),
  )
  expect findings == before
}

test "a finding that has moved to where another was lost is still followed after a rebuild" {
  history: List<List<Piece>> = [
    [:image, :image, :label],
    [:deep, :image],
    [],
    [:image],
    [:deep, :image],
    [:deep, :described, :described],
  ]

  var findings = List<Finding>(), bystanders = Bystanders()
  for pieces in history {
    pages = drawn_pages(Map.of_pairs([(Name.home, copy pieces)]), "\n")
    apply_build(edit findings, edit bystanders, pages)
    before = copy findings
    apply_build(edit findings, edit bystanders, pages)
    expect findings == before
  }
}

test "wrapping a line inside an attribute changes no finding" {
  source =
    each(`<img src="data:image/png;base64,iVBO~Rw0K">`, `<input type=radio value="Extra ~large">`)
  var findings = List<Finding>(), bystanders = Bystanders()
  _ = build(edit findings, edit bystanders, [("a", source.replace("~", ""))])
  expect build(edit findings, edit bystanders, [("a", source.replace("~", "\n"))]) == [:open]
}

test "a problem is recognized on its return, after its mended element was edited bit by bit" {
  var findings = List<Finding>(), bystanders = Bystanders()
  for source in [
    barn,
    mended_barn,
    "<p>Barn <img src=new.jpg alt=Red>",
    "<p>Shed <img src=new.jpg alt=Red>",
  ] {
    _ = build(edit findings, edit bystanders, [("a", source)])
  }

  expect build(edit findings, edit bystanders, [("a", "<p>Shed <img src=new.jpg>")]) == [:open]
}

test "labeling the first of three identical fields leaves the others their numbers" {
  var findings = List<Finding>(), bystanders = Bystanders()
  form = "<form>Code FIRST <input name=digit> <input name=digit></form>"
  _ = build(edit findings, edit bystanders, [("a", form.replace("FIRST", "<input name=digit>"))])
  labeled = form.replace("FIRST", "<label>First <input name=digit></label>")
  expect build(edit findings, edit bystanders, [("a", labeled)]) == [:unconfirmed, :open, :open]
}

// Returns whether the one problem on a page at the top is alike to the one on a page in blog/.
fn are_alike(top: Str, in_blog: Str) -> Bool {
  var findings = List<Finding>(), bystanders = Bystanders()
  expect build(edit findings, edit bystanders, [("a", top), ("blog/a", in_blog)]) == [:open, :open]
  findings[0].signature() == findings[1].signature()
}

test "findings are alike by their check, their name and what they're inside" {
  expect are_alike("<p>Find <input name=q>", "<h1>Blog</h1>\n<p><input name=q> Go")
  expect are_alike("<h1>A</h1><h3>More</h3>", "<h2>B</h2><h5>More</h5>")
  expect not are_alike("<input name=q>", "<input name=r>")
  expect not are_alike("<p><input name=q>", "<p id=top><input name=q>")
  expect not are_alike("<input name=q>", "<img id=q>")
}

test "images are alike if their addresses lead to the same picture, however long they are" {
  name = each("logo.png", "{"long/".repeat(40)}logo.png")
  expect are_alike("<img src={name}>", "<img src=../{name}>")
  expect are_alike("<img src=/{name}?v=1>", "<img srcset='../{name}?v=2 2x'>")
  expect are_alike("<img src=//a.example/{name}>", "<img src=//a.example/{name}>")
  expect not are_alike("<img src={name}>", "<img src={name}>")
}

test "an image with no address goes by its name" {
  image = each("<img>", "<svg role=img></svg>", "<span role=img id=logo.png></span>")
  expect are_alike(image, image)
}

test "a finding's signature is from when it last failed" {
  var findings = List<Finding>(), bystanders = Bystanders()
  for source in [barn, "<p>Barn <img src=new.jpg>", "<main><p>Barn <img src=red.jpg alt=Red>"] {
    _ = build(edit findings, edit bystanders, [("blog/a", source)])
  }

  expect findings.map(finding => finding.signature())
    == [Signature { check: :image_description, name: "/blog/new.jpg", parents: "p" }]
}

// Returns all that's known for one check, which is its findings and each page's bystanders.
fn known_for(
  check: Check,
  findings: [Finding],
  bystanders: Bystanders,
) -> (List<Finding>, List<List<Place>>) {
  (
    findings.filter(finding => finding.place.check == check),
    Name.all.map(name => (bystanders.get(name.name) else []).filter(place => place.check == check)),
  )
}

test "whatever is left out, a check's findings are those of full audits of the builds that ran it" (
  check: Check,
  builds: List<(Map<Name, List<Piece>>, Check?, Check?)>,
) {
  var findings = List<Finding>(), bystanders = Bystanders()
  var full_findings = List<Finding>(), full_bystanders = Bystanders()
  for (site, first, second) in builds {
    left_out = Check.all.filter(named => first == named or second == named)
    apply_build(edit findings, edit bystanders, drawn_pages(site, "\n", left_out), left_out)
    if not left_out.has(check) {
      apply_build(edit full_findings, edit full_bystanders, drawn_pages(site, "\n"))
    }

    expect known_for(check, findings, bystanders)
      == known_for(check, full_findings, full_bystanders)
  }
}
