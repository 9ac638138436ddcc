// Numbers and comments stay with their elements from one run to the next.
import server/scenarios
import ../machine { audit_build, output_of, with_machine }
import ../samples { barn, mended_barn }

with scenarios

const with_barn = "<header><h1>Farm</h1><img src=barn.jpg><p>Welcome</p></header>\n"
const visit = "<main><h2>Visit</h2>PICTURE<p>Open daily</p></main>\n"

const swapped_farm = "<header><h1>Farm</h1><img src=cow.jpg><p>Welcome</p></header>\n"
  + visit.replace("PICTURE", "<img src=barn.jpg>")

const short_form = "<form>Adults <input name=qty[]><br>\n<button>Book</button></form>\n"
const long_form = short_form.replace("<button>", "Children <input name=qty[]><br>\n<button>")
const apples = "<h2>Apples</h2><p>Crisp.</p><img src=soon.png>\n<p>Call us to order.</p>\n"

const both_fruits =
  apples.replace("<p>Call", "<h2>Pears</h2><p>Soft.</p><img src=soon.png>\n<p>Call")

test "a number and its comments carry over a move, an absence, a fix and a return" {
  with_machine(() => {
    audit_build([("a.html", barn)])
    expect output_of("USER=ann comment 1 'Say that it is red.\nKeep it short.'") == ""
    audit_build([("a.html", "<h1>Farm</h1>\n<img src=cow.jpg>\n<main>\n{barn} is old")])
    audit_build([])
    audit_build([("a.html", "<h1>Farm</h1><main>{mended_barn} is old")])
    expect output_of("USER=ann comment 1 Thanks --by bo") == ""
    audit_build([("a.html", "<h1>Farm</h1>\n<main>{barn} is old")])
    expect output_of("show 1") == """
      #1 a.html:2 image "barn.jpg" has no description
        status      open
        inside      main > p
        under       Farm
        follows     Barn
        precedes    is old
        new         in build 1
        absent      in build 3
        fixed       in build 4
        returned    in build 5
        comment     by ann
                    > Say that it is red.
                    > Keep it short.
        comment     by bo
                    > Thanks

      """
  })
}

test "where a problem last failed is remembered from one run to the next" {
  with_machine(() => {
    failing = "<h1>News</h1><form><p>Join us</p><input name=email><p>No spam</p></form>"
    mended = failing.replace("<input name=email>", "<label>Email <input name=email></label>")
    for source in [failing, mended, failing.replace("News", "Updates")] {
      audit_build([("a.html", source)])
    }

    expect output_of("report") == """
      Build 3, 1 page: 0 new, 1 returned, 0 fixed
        returned    #1 a.html:1 field "email" has no label

      """
  })
}

test "a removed element's number doesn't pass to one that was beside it all along" {
  (removed, other) = each(
    ("<img src=a.jpg>", "<img src=b.jpg title=B>"),
    ("<form>News <input name=email> No spam</form>", "<form>Hi <input name=email title=B></form>"),
  )
  with_machine(() => {
    audit_build([("a.html", "<h1>Farm</h1>{removed}{other}")])
    audit_build([("a.html", "<h1>Farm</h1>{other}")])
    audit_build([("a.html", "<h1>Farm</h1>{other.replace(" title=B", "")}")])
    expect output_of("report").starts_with("Build 3, 1 page: 1 new, 0 returned, 0 fixed")
  })
}

test "numbers and comments stay put through a swap and removals, and an icon's alt fixes nothing" {
  search = "<label for=q><i class=icon-search></i></label><input id=q>"
  with_machine(() => {
    audit_build([
      ("farm.html", with_barn + visit.replace("PICTURE", "<img src=cow.jpg>")),
      ("form.html", long_form),
      ("fruit.html", both_fruits),
      ("search.html", search),
    ])
    expect output_of("comment 1 'Say that the barn is red' --by ann") == ""
    audit_build([
      ("farm.html", swapped_farm),
      ("form.html", short_form),
      ("fruit.html", apples),
      ("search.html", search.replace("<i ", "<i alt=Search ")),
    ])
    expect output_of("list --all") == """
      After build 2: 5 open, 2 unconfirmed, 0 absent, 0 fixed
        open        #1 farm.html:2 image "barn.jpg" has no description (1 comment)
        open        #2 farm.html:1 image "cow.jpg" has no description
        open        #3 form.html:1 field "qty[]" has no label
        unconfirmed #4 form.html:2 field "qty[]" has no label
        open        #5 fruit.html:1 image "soon.png" has no description
        unconfirmed #6 fruit.html:2 image "soon.png" has no description
        open        #7 search.html:1 field "q" has no label

      """
  })
}

test "what's added or takes an old place is new, and only a picture's alt fixes a field" {
  search = "<label for=q><img src=s.png alt=''></label><input id=q>"
  toggle = "<label><input type=checkbox name=c ALT><span></span></label>\n"
    + "<span id=n ALT></span><input name=town aria-labelledby=n>"
  with_machine(() => {
    audit_build([
      ("farm.html", with_barn + visit.replace("PICTURE", "")),
      ("form.html", short_form),
      ("fruit.html", apples),
      ("search.html", search),
      ("toggle.html", toggle.replace("ALT", "")),
    ])
    audit_build([
      ("farm.html", swapped_farm),
      ("form.html", long_form),
      ("fruit.html", both_fruits),
      ("search.html", search.replace("''", "Search")),
      ("toggle.html", toggle.replace("ALT", "alt=Words")),
    ])
    expect output_of("list --all") == """
      After build 2: 8 open, 0 unconfirmed, 0 absent, 1 fixed
        open        #1 farm.html:2 image "barn.jpg" has no description
        open        #2 form.html:1 field "qty[]" has no label
        open        #3 fruit.html:1 image "soon.png" has no description
        fixed       #4 search.html:1 field "q" has no label
        open        #5 toggle.html:1 field "c" has no label
        open        #6 toggle.html:2 field "town" has no label
        open        #7 farm.html:1 image "cow.jpg" has no description
        open        #8 form.html:2 field "qty[]" has no label
        open        #9 fruit.html:2 image "soon.png" has no description

      """
  })
}
