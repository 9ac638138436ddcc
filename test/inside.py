#!/usr/bin/env python3
"""Starts watchers in and around the site, names it in many ways, and then replaces it in each way.

A watcher may refuse to start inside the site. One that starts has to audit the build that stays.
"""
import itertools
import os
import subprocess
import tempfile
from concurrent.futures import ThreadPoolExecutor
from pathlib import Path

from waiting import becomes_true

# Where it starts, and what it calls the site.
STARTS = [
    (".", "site"), (".", "./site/."), ("trash", "../site"),
    ("site", "."), ("site", "./"), ("site", ".//."), ("site", "blog/.."), ("site", "../site"),
    ("site", "{top}/site"), ("site/blog", ".."), ("site/blog", "../../site"),
]
REPLACEMENTS = ["rm -r site", "mv site old", "mv site trash/old", "ln -sfn next site"]


def build(folder, source):
    (folder / "blog").mkdir(parents=True)
    (folder / "a.html").write_text(source)
    (folder / ".build-complete").touch()


def fault(start, replacement):
    """Returns what went wrong, if anything."""
    folder, name = start
    top = Path(tempfile.mkdtemp(dir=".")).resolve()
    site, log, is_link = top / "site", top / "log", replacement.startswith("ln")
    (top / "trash").mkdir()
    build(top / "first" if is_link else site, "<img src=a>")
    if is_link:
        site.symlink_to("first")
    audit = os.path.relpath(top / "audit", top / folder)
    command = [os.environ["PROGRAM"], "watch", name.format(top=top), "--audit", audit]
    with open(log, "w") as output:
        watcher = subprocess.Popen(command, cwd=top / folder, stdout=output, stderr=output)
    try:
        becomes_true(lambda: "Build 1" in log.read_text() or watcher.poll() is not None, 15)
        if watcher.poll() == 1 and folder.startswith("site"):
            is_right = "outside the site" in log.read_text() and not (top / "audit").exists()
        else:
            subprocess.run(replacement, shell=True, check=True, cwd=top)
            build(top / "next" if is_link else site, "<img src=a alt=A>")
            is_right = becomes_true(lambda: "fixed       #1" in log.read_text(), 15)
    finally:
        watcher.kill()
        watcher.wait()
    return None if is_right else f"watch {name} in {folder}, then {replacement}: {log.read_text()!r}"


with ThreadPoolExecutor(8) as pool:
    cases = itertools.product(STARTS, REPLACEMENTS)
    faults = [found for found in pool.map(lambda case: fault(*case), cases) if found]
assert not faults, "\n".join(faults)
