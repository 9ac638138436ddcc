// The saved audit: older layouts, damage, and commands that fail or write together.
import json
import server/scenarios {
  check_all_or_nothing, check_concurrent, read_file, run_command, write_file,
}
import ../audit { Audit }
import ../machine { audit_build, check_listed, output_of, rebuild, refusal, with_machine }
import ../samples { barn, logo, mended_barn }

with scenarios

// The first release wrote this, before a finding had a `failed_place`.
const first_layout = """
  \{"findings":[\{"page":"a.html","place":\{"check":"image_description","subject":"barn.jpg",
  "parents":"p","title":"","before":"Barn","after":"","slot":0,"twin":0},"line":1,
  "problem":"has no description","status":"fixed",
  "comments":[\{"author":"ann","time":"2027-01-07T11:01:52.159877Z","text":"Red"}]}],
  "builds":[\{"time":"2027-01-07T11:01:52.152507Z",
  "marker":\{"inode":9978282,"size":0,"changed":"1799319711943181730"},
  "page_count":1,"skipped":[],"changes":[\{"number":1,"kind":"new"}]},
  \{"time":"2027-01-07T11:01:52.468668Z",
  "marker":\{"inode":9978282,"size":0,"changed":"1799319712263181749"},
  "page_count":1,"skipped":[],"changes":[\{"number":1,"kind":"fixed"}]}],"present_pages":["a.html"]}
  """

// The release before groups wrote this. It didn't keep an image's address.
const ungrouped_layout = """
  \{"findings":[\{"page":"a.html","place":\{"check":"image_description","subject":"logo.png",
  "parents":"","title":"","before":"","after":"","slot":0,"twin":0},"is_lost":false,"line":1,
  "problem":"has no description","status":"open","comments":[]},
  \{"page":"blog/b.html","place":\{"check":"image_description","subject":"../logo.png",
  "parents":"","title":"","before":"","after":"","slot":0,"twin":0},"is_lost":false,"line":1,
  "problem":"has no description","status":"open","comments":[]}],
  "builds":[\{"time":"2027-01-07T14:51:52.152507Z",
  "marker":\{"inode":9978282,"size":0,"changed":"1799319711943181730"},"page_count":2,"skipped":[],
  "changes":[\{"number":1,"kind":"new"},\{"number":2,"kind":"new"}]}],
  "present_pages":["a.html","blog/b.html"],"bystanders":\{}}
  """

// This has every field that an audit can have today.
const full_layout = """
  \{"findings":[\{"page":"a.html","place":\{"check":"image_description","subject":"a",
  "parents":"p","title":"","before":"Barn","after":"Red","slot":0,"twin":0,"rank":\{"index":0,
  "count":2,"twins":1}},"failed_place":\{"check":"image_description","subject":"a","parents":"p",
  "title":"","before":"Barn","after":"","slot":0,"twin":0,"rank":\{"index":0,"count":2,
  "twins":1}},"is_lost":false,"line":1,"problem":"has no description","relative_address":"a",
  "status":"fixed","comments":[]},\{"page":"a.html","place":\{"check":"field_label",
  "subject":"input","parents":"p","title":"","before":"Cow","after":"","slot":0,"twin":0},
  "is_lost":true,"line":1,"problem":"has no label","status":"fixed","comments":[]},
  \{"page":"b.html","place":\{"check":"image_description","subject":"a","parents":"p","title":"",
  "before":"Barn","after":"","slot":0,"twin":0},"is_lost":false,"line":1,
  "problem":"has no description","relative_address":"a","status":"open","comments":[]}],
  "builds":[\{"time":"2027-01-07T19:50:27.703802Z","marker":\{"inode":9978034,"size":0,
  "changed":"1799351427498052731"},"page_count":2,"skipped":[],"changes":[\{"number":1,
  "kind":"new"},\{"number":2,"kind":"new"},\{"number":3,"kind":"new"}],"left_out":[]},
  \{"time":"2027-01-07T19:50:27.914127Z","marker":\{"inode":9978034,"size":0,
  "changed":"1799351427710052722"},"page_count":1,"skipped":[\{"path":"b.html",
  "reason":"it's empty"}],"changes":[\{"number":1,"kind":"fixed"},\{"number":2,"kind":"fixed"},
  \{"number":3,"kind":"absent"}],"left_out":["heading_order"]}],"groups":\{"membership":[[1,1],[3,
  1]],"comments":[[1,[\{"author":"ann","time":"2027-01-07T19:50:27.707745Z","text":"Hi"}]]]},
  "present_pages":["a.html"],"bystanders":\{"a.html":[\{"check":"image_description","subject":"a",
  "parents":"p","title":"","before":"Cow","after":"","slot":0,"twin":0,"rank":\{"index":1,
  "count":2,"twins":1}}]}}
  """

// One build has been audited, and the next is waiting.
fn with_second_build(scene: fn()) {
  with_machine(() => {
    audit_build([("a.html", barn), ("b.html", barn)])
    rebuild([("a.html", "{mended_barn}<input>"), ("b.html", "{barn}<input>")])
    scene()
  })
}

table Writer    | arguments: Str {
  check         | "check site"
  comment       | "comment 1 Hi --by ann"
  group_comment | "comment G1 Hi --by ann"
}

const both_lists: List<Text> = ["list --all", "list --all --grouped"]

test "an audit is saved in the form that it was read in" {
  expect json.encode(json.decode_saved<Audit>(full_layout)) == full_layout.replace("\n", "")
}

test "an audit that the first release saved carries on" {
  with_machine(() => {
    write_file("audit/audit.json", first_layout)
    rebuild([("a.html", barn)])
    expect output_of("check site") == """
      Build 3, 1 page: 0 new, 1 returned, 0 fixed
        returned    #1 a.html:1 image "barn.jpg" has no description (1 comment)

      """
  })
}

test "an older audit has no groups until its next build" {
  with_machine(() => {
    write_file("audit/audit.json", ungrouped_layout)
    _ = output_of("comment 1 Hi --by ann")
    expect output_of("list --grouped") == output_of("list")
    expect run_command("show G1") == refusal(1, "there's no group G1")
    audit_build([("a.html", "<img src=logo.png>"), ("blog/b.html", "<img src=../logo.png>")])
    expect output_of("report 1 --grouped").lines()[1..]
      == [`  new         G1 image "logo.png" has no description: 2 of 2`]
  })
}

test "an older audit's pictures aren't grouped by their names while images are left out" {
  with_machine(() => {
    write_file("audit/audit.json", ungrouped_layout.replace("../logo.png", "logo.png"))
    pages = [("a.html", "<img src=logo.png>"), ("blog/b.html", "<img src=logo.png>")]
    check_listed("one", pages, "--without image")
    check_listed("two", pages)
    expect run_command("show G1") == refusal(1, "there's no group G1")
  })
}

test "a damaged audit is left alone" {
  with_machine(() => {
    rebuild([("a.html", barn)])
    write_file("audit/audit.json", `{"findings":[`)
    result = run_command("check site")
    expect result.exit_code == 1 and result.stderr.contains("can't use audit/audit.json")
    expect read_file("audit/audit.json") == `{"findings":[`
  })
}

test "an audit that lists a finding it doesn't have is damaged" {
  with_machine(() => {
    audit_build([("a.html", barn)])
    damaged = (read_file("audit/audit.json") else "").replace(`"number":1`, `"number":2`)
    write_file("audit/audit.json", damaged)
    result = run_command(each("report", "check site"))
    expect result.exit_code == 1 and result.stderr.contains("can't use audit/audit.json")
  })
}

test "an audit that groups a finding it doesn't have is damaged" {
  with_machine(() => {
    audit_build([("a.html", logo), ("b.html", logo)])
    write_file(
      "audit/audit.json",
      (read_file("audit/audit.json") else "").replace("[2,1]", "[3,1]"),
    )
    result = run_command(each("list --grouped", "check site"))
    expect result.exit_code == 1 and result.stderr.contains("can't use audit/audit.json")
  })
}

test "commands that write at the same time lose nothing" (first: Writer, second: Writer) {
  with_second_build(
    () => check_concurrent(first.arguments, second.arguments, reads: both_lists, busy: [
      "another watch or check",
    ])
  )
}

test "whatever fails, a build or a comment is saved whole or not at all" (writer: Writer) {
  with_second_build(() => check_all_or_nothing(writer.arguments, reads: both_lists))
}
