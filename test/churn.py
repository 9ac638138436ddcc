#!/usr/bin/env python3
"""Rebuilds a site at awkward moments, while the built watcher reads it and auditors comment.

Every finished build has the same problems on different lines, but a half-written page has none.
So any fix or new number means that the watcher trusted something that it shouldn't have.
"""
import hashlib
import os
import random
import shutil
import subprocess
import time
from pathlib import Path

from waiting import wait_for

PROGRAM = os.environ["PROGRAM"]
PAGES = 200
rng = random.Random(1)


def build(folder, pages=PAGES, is_listed=False):
    """A plain marker comes last. A list comes first, and gets a chmod during every page."""
    folder.mkdir(exist_ok=True)
    marker = folder / ".build-complete"
    starts = {f"{number}.html": "\n" * rng.randrange(9) + "<p>Barn" for number in range(pages)}
    rest = "<img src=barn.jpg>" + "<p>More" * 200
    if is_listed:
        marker.write_text("".join(
            f"{hashlib.sha256((start + rest).encode()).hexdigest()}  {name}\n"
            for name, start in starts.items()
        ))
    for name, start in starts.items():
        with open(folder / name, "w") as page:
            page.write(start)
            page.flush()
            if is_listed:
                marker.chmod(0o644)
            page.write(rest)
    if not is_listed:
        marker.write_text("done")


def run(*arguments):
    return subprocess.run([PROGRAM, *arguments], check=True, capture_output=True, text=True).stdout


site = Path("site")
with open("out", "w") as out, open("log", "w") as log:
    watcher = subprocess.Popen([PROGRAM, "watch", "site", "--settle", "20ms"], stdout=out, stderr=log)
try:
    build(site)
    wait_for(f"{PAGES} new", "out", 30, log="log")
    comments = []
    for turn in range(90):
        for target in ["1", "G1"]:
            command = [PROGRAM, "comment", target, f"note {turn}", "--by", "ann"]
            comments.append(subprocess.Popen(command))
        way = rng.choice(["wipe", "move", "overwrite"])
        is_listed = turn >= 60
        if way == "move":
            build(Path("next"), is_listed=is_listed)
            site.rename("previous")
            Path("next").rename(site)
            shutil.rmtree("previous")
        else:
            if way == "wipe":
                shutil.rmtree(site)
            build(site, is_listed=is_listed)
        time.sleep(rng.uniform(0, 0.3))

    assert all(comment.wait() == 0 for comment in comments)
    shutil.rmtree(site)
    build(site, PAGES + 1)
    wait_for(f"{PAGES + 1} pages: 1 new", "out", 30, log="log")
    build(site, PAGES + 2, is_listed=True)
    wait_for(f"{PAGES + 2} pages: 1 new", "out", 30, log="log")
finally:
    watcher.kill()
    watcher.wait()

changes = [line.split()[0] for line in Path("out").read_text().splitlines() if line[0] == " "]
assert changes == ["new"] * (PAGES + 2), set(changes)
assert run("show", "1").count("> note") == len(comments)
assert run("list", "--grouped").endswith(f": {PAGES + 2} open ({len(comments) // 2} comments)\n")
