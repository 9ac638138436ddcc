#!/usr/bin/env python3
"""Audits a large site, and pages whose shapes would be slow if any step took quadratic time."""
import os
import subprocess
import time
from pathlib import Path


def check(pages, audit, is_listed=False, without=None):
    """Builds a site from the pages, and returns the counts from its report."""
    for name, source in pages.items():
        path = Path(f"{audit}-site") / name
        path.parent.mkdir(parents=True, exist_ok=True)
        path.write_text(source)
    Path(f"{audit}-site/.build-complete").touch()
    if is_listed:
        lister = "find . -type f -iname '*.htm*' -exec sha256sum {} + > .build-complete"
        subprocess.run(lister, shell=True, check=True, cwd=f"{audit}-site")
    start = time.monotonic()
    command = [os.environ["PROGRAM"], "check", f"{audit}-site", "--audit", audit]
    if without:
        command += ["--without", without]
    report = subprocess.run(command, check=True, capture_output=True, text=True, timeout=60).stdout
    print(f"{audit}: {time.monotonic() - start:.1f} s")
    return report.split("\n")[0].split(": ")[1]


def article(number, wrapper):
    sections = "".join(
        f"<h2>Part {part}</h2>\n<p>{'Some <b>words</b> to read. ' * 20}</p>\n"
        f"<img src={number}-{part}.jpg {'alt=Photo' if part > 3 else ''}>\n"
        for part in range(20)
    )
    return f"<{wrapper}><h1>Page {number}</h1>{sections}<input name=search></{wrapper}>"


def site(wrapper):
    return {f"{number % 50}/{number}.html": article(number, wrapper) for number in range(5000)}


assert check(site("div"), "large") == "25000 new, 0 returned, 0 fixed"
assert check(site("main"), "large") == "0 new, 0 returned, 0 fixed"
assert check(site("main"), "large", without="image,field") == "0 new, 0 returned, 0 fixed"
assert check(site("article"), "large", is_listed=True) == "0 new, 0 returned, 0 fixed"


def rows(audit, *arguments):
    """Returns the lines that a command prints after its first."""
    command = [os.environ["PROGRAM"], *arguments, "--audit", audit]
    output = subprocess.run(command, check=True, capture_output=True, text=True, timeout=60).stdout
    return output.splitlines()[1:]


# The search box is on every page, and each picture is on only one.
for command, counts in [(["list"], "5000 open"), (["report", "1"], "5000 of 5000")]:
    group, *others = rows("large", *command, "--grouped")
    assert group.endswith(f'G1 field "search" has no label: {counts}') and len(others) == 20000
assert len(rows("large", "show", "G1")) == 5000

COUNT = 20000
shapes = {
    "deep.html": "<span><label>" * COUNT + "<img></b></p>" * COUNT,
    "twins.html": "<p>" + "Long text. " * COUNT + "<img src=a>" * COUNT,
    "headings.html": "<h1>a<span>" * COUNT + "<img>",
    "rows.html": "<table>" + "".join(f"<tr><td>{row}<td><input name=n>" for row in range(COUNT)),
}
assert check(shapes, "odd") == f"{3 * COUNT + 1} new, 0 returned, 0 fixed"
wrapped = {name: "\n<main>" + source for name, source in shapes.items()}
assert check(wrapped, "odd", without="field") == "0 new, 0 returned, 0 fixed"
assert check(wrapped, "odd") == "0 new, 0 returned, 0 fixed"

# Every field shares its text before with one finding and its text after with another.
def form(order):
    return {"form.html": "".join(f"Row {row} <input name=n>\n" for row in order)}


assert check(form(range(COUNT)), "sides") == f"{COUNT} new, 0 returned, 0 fixed"
assert check(form(reversed(range(COUNT))), "sides") == "0 new, 0 returned, 0 fixed"

# Two copies of a page make as many groups as there can be, and a third copy joins them all.
gallery = "".join(f"<p>{number} <img src={number}.jpg>" for number in range(COUNT))
for names, new in [("ab", 2 * COUNT), ("abc", COUNT)]:
    copies = {f"{name}.html": gallery for name in names}
    assert check(copies, "copies") == f"{new} new, 0 returned, 0 fixed"
for command in ["list", "report"]:
    assert len(rows("copies", command, "--grouped")) == COUNT
