#!/usr/bin/env python3
"""Rebuilds a site at awkward moments, while the built watcher reads it and auditors comment.

Every finished build has the same problems on different lines, but a half-written page has none.
So any fix or new number means that the watcher trusted something that it shouldn't have.
"""
import os
import random
import shutil
import subprocess
import time
from pathlib import Path

PROGRAM = os.environ["PROGRAM"]
PAGES = 200
rng = random.Random(1)


def build(folder, pages=PAGES):
    folder.mkdir(exist_ok=True)
    for number in range(pages):
        with open(folder / f"{number}.html", "w") as page:
            page.write("\n" * rng.randrange(9) + "<p>Barn")
            page.flush()
            page.write("<img src=barn.jpg>" + "<p>More" * 200)
    (folder / ".build-complete").write_text("done")


def run(*arguments):
    return subprocess.run([PROGRAM, *arguments], check=True, capture_output=True, text=True).stdout


def wait_for(text):
    deadline = time.monotonic() + 30
    while text not in Path("out").read_text():
        assert time.monotonic() < deadline, f"no {text!r}: {Path('log').read_text()}"
        time.sleep(0.05)


site = Path("site")
with open("out", "w") as out, open("log", "w") as log:
    watcher = subprocess.Popen([PROGRAM, "watch", "site", "--settle", "20ms"], stdout=out, stderr=log)
try:
    build(site)
    wait_for(f"{PAGES} new")
    comments = []
    for turn in range(60):
        comments.append(subprocess.Popen([PROGRAM, "comment", "1", f"note {turn}", "--by", "ann"]))
        way = rng.choice(["wipe", "move", "overwrite"])
        if way == "move":
            build(Path("next"))
            site.rename("previous")
            Path("next").rename(site)
            shutil.rmtree("previous")
        else:
            if way == "wipe":
                shutil.rmtree(site)
            build(site)
        time.sleep(rng.uniform(0, 0.3))

    assert all(comment.wait() == 0 for comment in comments)
    shutil.rmtree(site)
    build(site, PAGES + 1)
    wait_for(f"{PAGES + 1} pages: 1 new")
finally:
    watcher.kill()
    watcher.wait()

changes = [line.split()[0] for line in Path("out").read_text().splitlines() if line[0] == " "]
assert changes == ["new"] * (PAGES + 1), set(changes)
assert run("show", "1").count("> note") == len(comments)
