// Leaving out a check with --without.
import server/scenarios { read_file, run_command }
import ../machine { audit_build, check_listed, output_of, rebuild, with_machine }

with scenarios

const about = "<h1>About</h1>\n<img src=\"logo.png\">\n<h4>Staff</h4>\n"
const front = "<h1>Farm</h1>\n<img src=\"logo.png\">\n<h3>Sale</h3>\n<input name=\"q\">\n"
const small_site: List<(Str, Str)> = [("about.html", about), ("index.html", front)]

test "a check is left out for one run, and its problems are new in the next" {
  with_machine(() => {
    check_listed("one", small_site, "--without heading")
    expect output_of("list") == """
      After build 1, without heading: 3 open, 0 unconfirmed, 0 absent, 0 fixed
        open        #1 about.html:2 image "logo.png" has no description
        open        #2 index.html:2 image "logo.png" has no description
        open        #3 index.html:4 field "q" has no label

      """
    expect output_of("show 3").contains("  under       Sale\n")

    mended = about.replace(`.png"`, `.png" alt="Hill Farm"`)
    check_listed("two", [("about.html", mended), ("index.html", front)])
    expect output_of("list --all --grouped") == """
      After build 2: 4 open, 0 unconfirmed, 0 absent, 1 fixed
        open        G1 image "logo.png" has no description: 1 open, 1 fixed
        open        #3 index.html:4 field "q" has no label
        open        #4 about.html:3 heading "Staff" skips from level 1 to 4
        open        #5 index.html:3 heading "Sale" skips from level 1 to 3

      """
    expect output_of("report 1").lines()[0]
      == "Build 1, 2 pages, without heading: 3 new, 0 returned, 0 fixed"
  })
}

test "two checks can be left out, in either order" {
  with_machine(() => {
    check_listed("one", small_site, "--without {each("heading,image", "image,heading")}")
    expect output_of("list --grouped") == """
      After build 1, without image and heading: 1 open, 0 unconfirmed, 0 absent, 0 fixed
        open        #1 index.html:4 field "q" has no label

      """
  })
}

test "leaving out a check doesn't fix its earlier findings, but hiding the heading that skips does" {
  with_machine(() => {
    audit_build([("about.html", about)])
    listed = output_of("list")
    hidden = about.replace("<h4>", "<h4 aria-hidden=true>")
    rebuild([("about.html", each(about, hidden[..]))])
    expect output_of("check site --without heading")
      == "Build 2, 1 page, without heading: 0 new, 0 returned, 0 fixed\n"
    expect output_of("list") == listed.replace("build 1", "build 2, without heading")

    audit_build([("about.html", hidden)])
    expect output_of("report") == """
      Build 3, 1 page: 0 new, 0 returned, 1 fixed
        fixed       #2 about.html:3 heading "Staff" skips from level 1 to 4

      """
  })
}

test "a recorded build isn't audited again because --without differs" {
  options = ["", "--without image", "--without field,heading"]
  with_machine(() => {
    rebuild(small_site, is_listed: each(false, true))
    first = output_of("check site {each(options)}")
    saved = read_file("audit/audit.json")
    for option in options { expect output_of("check site {option}") == first }
    expect read_file("audit/audit.json") == saved
  })
}

test "any other value of --without is a wrong command line, which records nothing" {
  value = each(
    "contrast",
    "image,field,heading",
    "",
    ",",
    "image,",
    "image,image",
    "image,field,image",
    "image,contrast",
    "Image",
    "image, field",
    "image_description",
  )
  with_machine(() => {
    rebuild(small_site)
    result = run_command("{each("check", "watch")} site --without '{value}'")
    expect result.exit_code == 2 and result.stdout == ""
    expect result.stderr.contains("image, field or heading")
    expect read_file("audit/audit.json") is none
  })
}

test "--without gives the three names when its value is missing too" {
  with_machine(() => {
    result = run_command("check site --without {each("", "--grouped", "-image")}")
    expect result == run_command("check site --without contrast")
  })
}
