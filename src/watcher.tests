import file_details
import sim
import server/scenarios {
  HostProcess, becomes_true, main_host, read_file, remove_file, run_command, set_disk_fault,
  start_command, wait, write_file,
}
import ./machine { build_in, list_of, rebuild, rename, set_mode, wipe, with_machine, without_times }
import ./samples { barn, mended_barn }

with scenarios

// Lets the watcher catch up, and returns the first line of each report that it has printed.
fn headlines(watcher: HostProcess) -> List<Text> {
  wait(3s)
  without_times(watcher.stdout())
    .lines()
    .filter(line => line.starts_with("Build"))
    .map(line => { "{line}" })
}

const first_build = "Build 1, 1 page: 1 new, 0 returned, 0 fixed"
const fixing_build = "Build 2, 1 page: 0 new, 0 returned, 1 fixed"

// Starts a watcher, and has it audit a build with one problem.
fn watch_first_build() -> HostProcess {
  watcher = start_command("watch site")
  wait(1s)
  rebuild([("a.html", barn)])
  expect headlines(watcher) == [first_build]
  watcher
}

test "the watcher follows the folder through a wipe, and waits for the marker" {
  with_machine(() => {
    watcher = watch_first_build()
    wipe("site")
    wait(1m)
    write_file("site/a.html", mended_barn)
    expect headlines(watcher) == [first_build]

    // This is sooner than the timer alone would notice.
    write_file("site/.build-complete", "")
    expect becomes_true(400ms, () => watcher.stdout().contains("Build 2"))
    expect headlines(watcher) == [first_build, fixing_build]
    waiting = "waiting: \"site\" has no .build-complete\n"
    expect watcher.stderr() == "watching site\n{waiting}{waiting}"
  })
}

test "a folder that's moved into place is a build, and so is a rollback" {
  with_machine(() => {
    watcher = watch_first_build()
    build_in("next", [("a.html", mended_barn)])
    rename("site", "previous")
    rename("next", "site")
    expect headlines(watcher) == [first_build, fixing_build]
    wipe("site")
    rename("previous", "site")
    expect headlines(watcher)[2] == "Build 3, 1 page: 0 new, 1 returned, 0 fixed"
  })
}

test "a slow wipe that takes the marker last doesn't pass for a build" {
  with_machine(() => {
    watcher = watch_first_build()
    build_in("site", [("a.html", mended_barn), ("b/b.html", barn)])
    wait(150ms)
    wipe("site/b")
    expect headlines(watcher) == [first_build]
    reason = `"b/b.html" has changed since .build-complete was written`
    expect watcher.stderr().ends_with("{reason}, so write the marker again\n")
  })
}

test "a restart audits a build that it missed, and none twice" {
  with_machine(() => {
    watch_first_build().signal(:kill)
    second = start_command("watch site")
    expect headlines(second) == []
    second.signal(:term)
    rebuild([("a.html", mended_barn)])
    expect headlines(start_command("watch site")) == [fixing_build]
  })
}

test "beside a watcher, auditors can comment but nobody else can record builds" {
  with_machine(() => {
    watcher = watch_first_build()
    for command in ["watch site", "check site"] {
      result = run_command(command)
      expect result.exit_code == 1 and result.stderr.contains("another watch or check")
    }

    expect run_command("comment 1 Red --by ann").exit_code == 0
    rebuild([("a.html", mended_barn)])
    expect headlines(watcher).size == 2 and watcher.stdout().ends_with("(1 comment)\n")
  })
}

test "a build that couldn't be saved is saved once there's room" {
  with_machine(() => {
    watcher = watch_first_build()
    rebuild([("a.html", mended_barn)])
    set_disk_fault(:full)
    expect headlines(watcher) == [first_build] and watcher.stderr().contains("can't save")
    set_disk_fault(:ok)
    expect headlines(watcher) == [first_build, fixing_build]
  })
}

test "the watcher stops if its audit is removed" {
  with_machine(() => {
    watcher = watch_first_build()
    wipe("audit")
    rebuild([("a.html", mended_barn)])
    expect watcher.wait_for_exit(5s) == 1
  })
}

test "a site that can't be read is audited once it can" {
  with_machine(() => {
    watcher = watch_first_build()
    rebuild([("a.html", mended_barn)])
    set_mode("site", 0)
    expect headlines(watcher) == [first_build] and watcher.stderr().contains("can't read the site")
    set_mode("site", 0x1ed)
    expect headlines(watcher) == [first_build, fixing_build]
  })
}

type Deployment = wipe_and_build | overwrite | move_site | move_folder

// These fall before the watcher looks, while it reads, and after it has saved.
table Pause | length: Duration {
  instant   | 1ms
  short     | 150ms
  long      | 2s
}

type Deployments = List<(Deployment, Pause)> where it.size <= 5

// The page's line says which build it's from.
fn Deployment.perform(self, line: Int) {
  source = "\n".repeat(line - 1) + barn
  match self {
    :wipe_and_build => rebuild([("blog/a.html", source)])
    :overwrite => build_in("site", [("blog/a.html", source)])
    :move_site => {
      build_in("next", [("blog/a.html", source)])
      wipe("site")
      rename("next", "site")
    }
    :move_folder => {
      write_file("staging/a.html", source)
      wipe("site/blog")
      rename("staging", "site/blog")
      build_in("site", [])
    }
  }
}

test "however builds follow each other, the one that stays is audited, once" (
  deployments: Deployments,
  has_watches: Bool,
) {
  with_machine(() => {
    if not has_watches { main_host().edit_disk(disk => disk.max_watches = 0) }
    watcher = start_command("watch site")
    Deployment.wipe_and_build.perform(1)
    for index, (deployment, pause) in deployments {
      wait(pause.length)
      deployment.perform(index + 2)
    }

    reported = headlines(watcher)
    expect reported[0] == first_build and reported.size <= deployments.size + 1
    expect reported[1..].all(line => line.ends_with(" 0 new, 0 returned, 0 fixed"))
    expect run_command("list").stdout.contains("#1 blog/a.html:{deployments.size + 1} ")
    expect headlines(watcher) == reported
  })
}

test "a link that's added during the read doesn't keep the build from being audited" {
  with_machine(() => {
    watcher = watch_first_build()
    build_in("site", [("a.html", mended_barn)])
    wait(150ms)
    link("../manual", "site/latest")
    expect headlines(watcher) == [first_build, fixing_build]
  })
}

fn link(target: Path, path: Path) {
  main_host().run_function(() => file_details.make_symlink(target, path) catch e { panic("{e}") })
}

// None of these touches a page or the marker.
type Distraction = link_added | link_removed | cache_removed | site_moved_and_back

test "wherever a read is distracted, the build that stays is audited" {
  (distraction, is_listed, last_operation) = (each(Distraction.all), each(false, true), 200)
  with_machine(() => {
    for operation in 1..=last_operation {
      wipe("audit")
      wipe("site")
      write_file("site/cache/parts/a.txt", "")
      link("../manual", "site/manual")
      link("a.html", "site/b.html")
      build_in("site", [("a.html", barn)], is_listed)
      (watcher, distracted) = sim.pause_at_file_operation(
        operation,
        1m,
        () => {
          started = start_command("watch site")
          for _ in 0..400 {
            wait(1ms)
            if read_file("aside/a.html") is not none { rename("aside", "site") }
          }

          started
        },
        _ => distraction.perform(),
      )
      expect headlines(watcher) == [first_build]
      watcher.signal(:kill)
      if distracted is none { break }
      expect operation < last_operation  // So no operation is left out.
    }
  })
}

fn Distraction.perform(self) {
  match self {
    :link_added => link("../manual", "site/latest")
    :link_removed => {
      wipe("site/manual")
      wipe("site/b.html")
    }
    :cache_removed => wipe("site/cache")
    :site_moved_and_back => rename("site", "aside")  // The test soon moves it back.
  }
}

test "the watcher doesn't start numbering again if the audit's file is removed" {
  with_machine(() => {
    watcher = watch_first_build()
    wipe("audit/audit.json")
    rebuild([("b.html", "<input>")])
    expect headlines(watcher) == [first_build]
  })
}

type Loss = file_removed | folder_emptied | older_file_restored | folder_swapped_for_copy

// A folder that's swapped has lost its lock, so a second watcher could be recording in it.
test "however its audit is taken from under it, the watcher stops and saves nothing" {
  loss = each(Loss.all)
  with_machine(() => {
    watcher = watch_first_build()
    older = read_file("audit/audit.json") else panic("the first build was saved")
    rebuild([("a.html", "{barn}<input>")])
    expect headlines(watcher).size == 2
    latest = read_file("audit/audit.json") else panic("the second build was saved")

    wipe(if loss is :file_removed | :older_file_restored { "audit/audit.json" } else { "audit" })
    match loss {
      :file_removed => {}
      :folder_emptied => write_file("audit/notes.txt", "")
      :older_file_restored => write_file("audit/audit.json", older)
      :folder_swapped_for_copy => write_file("audit/audit.json", latest)
    }

    left = read_file("audit/audit.json")
    rebuild([("a.html", "{barn}<h1>a</h1><h3>b</h3>")])
    expect watcher.wait_for_exit(5s) == 1
    expect read_file("audit/audit.json") == left
  })
}

test "a slow copy that brings its list first is audited once its last page is whole" {
  with_machine(() => {
    watcher = watch_first_build()
    wipe("site")
    write_file("site/.build-complete", list_of([
      ("blog/b.html", "<p>Blog"),
      ("a.html", mended_barn),
    ]))
    for (path, source) in [("blog/b.html", "<p>Blog"), ("a.html", ""), ("a.html", "<p>Barn")] {
      wait(10ms)
      write_file("site/{path}", source)
      expect headlines(watcher) == [first_build]
    }

    write_file("site/a.html", mended_barn)
    expect headlines(watcher) == [first_build, "Build 2, 2 pages: 0 new, 0 returned, 1 fixed"]
  })
}

type Obstacle = private_page | private_folder | linked_page | linked_folder

// A copy may set modes last, as `cp -a` does, or come over a build that had links.
test "a listed page that couldn't be read at first is audited once it can, without a new marker" {
  (obstacle, is_restarted) = (each(Obstacle.all), each(false, true))
  path: Path = if obstacle is :private_page | :linked_page {
    "site/blog/a.html"
  } else {
    "site/blog"
  }

  is_link = obstacle is :linked_page | :linked_folder
  with_machine(() => {
    write_file("site/blog/a.html", barn)
    write_file("site/.build-complete", list_of([("blog/a.html", barn)]))
    if is_link {
      wipe(path)
      link("elsewhere", path)
    } else {
      set_mode(path, 0)
    }

    var watcher = start_command("watch site")
    var expected: List<Text> = ["Build 1, 0 pages: 0 new, 0 returned, 0 fixed"]
    expect headlines(watcher) == expected
    if is_restarted {
      watcher.signal(:kill)
      (watcher, expected) = (start_command("watch site"), [])
      expect headlines(watcher) == expected
    }

    if is_link {
      wipe(path)
      write_file("site/blog/a.html", barn)
    } else {
      set_mode(path, 0x1ed)
    }

    expected.push("Build 2, 1 page: 1 new, 0 returned, 0 fixed")
    expect headlines(watcher) == expected
    expect headlines(watcher) == expected
  })
}

test "the watcher's reports can be grouped" {
  with_machine(() => {
    watcher = start_command("watch site --grouped")
    rebuild([("a.html", barn), ("b.html", barn)])
    wait(3s)
    expect without_times(watcher.stdout()) == """
      Build 1, 2 pages: 2 new, 0 returned, 0 fixed
        new         G1 image "barn.jpg" has no description: 2 of 2

      """
  })
}

test "the watcher leaves a check out of each build, until it's started without the option" {
  with_machine(() => {
    first = start_command("watch site --without image")
    for source in [barn, barn + "<input>"] {
      rebuild([("a.html", source)])
      wait(3s)
    }

    expect headlines(first) == [
      "Build 1, 1 page, without image: 0 new, 0 returned, 0 fixed",
      "Build 2, 1 page, without image: 1 new, 0 returned, 0 fixed",
    ]

    first.signal(:term)
    second = start_command("watch site")
    expect headlines(second) == []
    rebuild([("a.html", barn + "<input>")])
    expect headlines(second) == ["Build 3, 1 page: 1 new, 0 returned, 0 fixed"]
  })
}

test "the watcher names a page that comes after a marker that it has audited" {
  with_machine(() => {
    watcher = start_command("watch site")
    write_file("site/.build-complete", "")
    wait(1s)
    write_file("site/i.html", barn)
    wait(10s)
    reason = `"i.html" has changed since .build-complete was written, so write the marker again`
    expect watcher.stderr().ends_with("waiting: {reason}\n")
    wait(1m)
    expect watcher.stderr().count(reason) == 1
    expect headlines(watcher) == ["Build 1, 0 pages: 0 new, 0 returned, 0 fixed"]
  })
}

table PageName | path: Str {
  top          | "a.html"
  deep         | "blog/2027/01/a.html"
  late         | "late.html"
  deep_late    | "x/y/z/late.html"
}

// None of these writes the marker. The two versions of a page have the same size.
type Disturbance =
  | written(PageName, is_as_built: Bool)
  | removed(PageName)
  | folder_moved_and_back
  | site_moved_aside

type Disturbances = List<Disturbance> where it.size <= 5

// How the watcher came to be done with the marker.
type Start = audited | restarted | spoiled

fn Disturbance.perform(self) {
  if read_file("aside/.build-complete") is not none { return rename("aside", "site") }
  match self {
    :written(name, is_as_built) =>
      write_file("site/{name.path}", if is_as_built { barn } else { barn.upper_ascii() })
    :removed(name) => if read_file("site/{name.path}") is not none {
      remove_file("site/{name.path}")
    }
    :folder_moved_and_back => {
      rename("site/blog", "blog")
      rename("blog", "site/blog")
    }
    :site_moved_aside => rename("site", "aside")
  }
}

test "whatever happens under a marker, the watcher soon gives the reason that check does, once" (
  start: Start,
  is_listed: Bool,
  disturbances: Disturbances,
) {
  with_machine(() => {
    pages = [(PageName.top.path, barn), (PageName.deep.path, barn)]
    build_in("site", pages, is_listed and start is not :spoiled)
    wait(10ms)
    if start is :spoiled { Disturbance.written(:late, true).perform() }
    if start is :restarted { expect run_command("check site").exit_code == 0 }
    watcher = start_command("watch site")
    reported = headlines(watcher)
    expect reported.size == if start is :audited { 1 } else { 0 }

    var is_waiting = start is :spoiled
    for disturbance in disturbances {
      said = watcher.stderr()
      disturbance.perform()
      wait(10s)
      reason = reason_from_check()
      if reason is some(words) {
        notice = "waiting: {words}"
        is_said = is_waiting and said.ends_with(notice)
        expect watcher.stderr() == if is_said { said } else { said + notice }
      } else if start is :spoiled {
        // It goes on refusing this marker, though check has no way to know better.
        expect watcher.stderr().ends_with("so write the marker again\n")
      } else {
        expect watcher.stderr() == said
      }

      is_waiting = reason is not none or start is :spoiled
    }

    said = watcher.stderr()
    wait(20s)
    expect watcher.stderr() == said and headlines(watcher) == reported
  })
}

fn reason_from_check() -> Text? {
  result = run_command("check site --audit other")
  if result.exit_code == 0 { return none }
  expect result.exit_code == 3
  copy result.stderr.trim_prefix("findings: no finished build: ")
}

test "a listed page that keeps being written isn't named over and over" {
  with_machine(() => {
    watcher = start_command("watch site")
    rebuild([("blog/a.html", barn)], is_listed: true)
    expect headlines(watcher) == [first_build]
    for turn in 0..200 {
      write_file("site/blog/a.html", "{barn} {turn}")
      wait(370ms)
    }

    notices = watcher.stderr().lines().filter(line => line.contains("a.html"))
    expect not notices.is_empty() and Set.of(notices.map(line => { "{line}" })).size == notices.size
  })
}

test "the watcher remembers the marker that it audited and the one that it refused, side by side" {
  with_machine(() => {
    build_in("refused", [("a.html", mended_barn)])
    wait(10ms)
    write_file("refused/late.html", barn)
    watcher = watch_first_build()
    rename("site", "audited")
    rename("refused", "site")
    expect headlines(watcher) == [first_build]
    remove_file("site/late.html")

    rename("site", "refused")
    rename("audited", "site")
    wait(10s)
    said = watcher.stderr()
    rename("site", "audited")
    rename("refused", "site")
    wait(10s)
    reason = `"late.html" has changed since .build-complete was written, so write the marker again`
    expect watcher.stderr() == "{said}waiting: {reason}\n" and headlines(watcher) == [first_build]
  })
}

test "a page that comes after one marker and then after the next is named once" {
  with_machine(() => {
    watcher = watch_first_build()
    for _ in 0..3 {
      build_in("site", [])
      wait(10ms)
      write_file("site/late.html", barn)
      wait(10s)
    }

    expect watcher.stderr().count("late.html") == 1 and headlines(watcher) == [first_build]
  })
}

test "two late pages whose paths are cut to the same words in the log make one line" {
  folder = "{"d".repeat(200)}/".repeat(6)
  with_machine(() => {
    watcher = watch_first_build()
    for name in ["b.html", "a.html"] {
      write_file("site/{folder}{name}", barn)
      wait(10s)
    }

    expect watcher.stderr().count("has changed since") == 1
  })
}

test "a listed page that became readable while the disk was full is audited once there's room" {
  with_machine(() => {
    build_in("site", [("a.html", barn)], is_listed: true)
    set_mode("site/a.html", 0)
    watcher = start_command("watch site")
    expect headlines(watcher).size == 1
    set_mode("site/a.html", 0x1a4)
    set_disk_fault(:full)
    wait(1m)
    expect headlines(watcher).size == 1 and watcher.stderr().count("can't save") == 1
    set_disk_fault(:ok)
    expect headlines(watcher)[1] == "Build 2, 1 page: 1 new, 0 returned, 0 fixed"
  })
}

test "the watcher refuses a site that it only knows as its working folder, but check doesn't" {
  with_machine(() => {
    write_file(".build-complete", "")
    watcher = start_command("watch . --audit /tmp/audit")
    expect watcher.wait_for_exit(5s) == 1 and watcher.stderr().contains("start it outside the site")
    expect run_command("check . --audit /tmp/audit").exit_code == 0
  })
}
