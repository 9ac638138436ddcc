#!/usr/bin/env python3
"""Audits a large site, and pages whose shapes would be slow if any step took quadratic time."""
import os
import subprocess
import time
from pathlib import Path


def check(pages, audit, is_listed=False):
    """Builds a site from the pages, and returns the counts from its report."""
    for name, source in pages.items():
        path = Path(f"{audit}-site") / name
        path.parent.mkdir(parents=True, exist_ok=True)
        path.write_text(source)
    Path(f"{audit}-site/.build-complete").touch()
    if is_listed:
        lister = "find . -type f -iname '*.htm*' -exec sha256sum {} + > .build-complete"
        subprocess.run(lister, shell=True, check=True, cwd=f"{audit}-site")
    start = time.monotonic()
    command = [os.environ["PROGRAM"], "check", f"{audit}-site", "--audit", audit]
    report = subprocess.run(command, check=True, capture_output=True, text=True, timeout=60).stdout
    print(f"{audit}: {time.monotonic() - start:.1f} s")
    return report.split("\n")[0].split(": ")[1]


def article(number, wrapper):
    sections = "".join(
        f"<h2>Part {part}</h2>\n<p>{'Some <b>words</b> to read. ' * 20}</p>\n"
        f"<img src={number}-{part}.jpg {'alt=Photo' if part > 3 else ''}>\n"
        for part in range(20)
    )
    return f"<{wrapper}><h1>Page {number}</h1>{sections}<input name=search></{wrapper}>"


def site(wrapper):
    return {f"{number % 50}/{number}.html": article(number, wrapper) for number in range(5000)}


assert check(site("div"), "large") == "25000 new, 0 returned, 0 fixed"
assert check(site("main"), "large") == "0 new, 0 returned, 0 fixed"
assert check(site("article"), "large", is_listed=True) == "0 new, 0 returned, 0 fixed"

COUNT = 20000
shapes = {
    "deep.html": "<span><label>" * COUNT + "<img></b></p>" * COUNT,
    "twins.html": "<p>" + "Long text. " * COUNT + "<img src=a>" * COUNT,
    "headings.html": "<h1>a<span>" * COUNT + "<img>",
    "rows.html": "<table>" + "".join(f"<tr><td>{row}<td><input name=n>" for row in range(COUNT)),
}
assert check(shapes, "odd") == f"{3 * COUNT + 1} new, 0 returned, 0 fixed"
wrapped = {name: "\n<main>" + source for name, source in shapes.items()}
assert check(wrapped, "odd") == "0 new, 0 returned, 0 fixed"
