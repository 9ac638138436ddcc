#!/usr/bin/env python3
"""Leaves watchers on 5,000 audited pages, which have to cost little and still notice a deep change."""
import os
import subprocess
import time
from pathlib import Path

from waiting import wait_for

PAGES = [f"blog/{number % 5}/{number % 50}/{number}.html" for number in range(5000)]
SOURCE = "<p>Barn <img src=barn.jpg alt=Red>" + "<p>Some words to read." * 500
SITES = ["plain", "listed"]


def write_pages(site, names=PAGES):
    for name in names:
        path = Path(site) / name
        path.parent.mkdir(parents=True, exist_ok=True)
        path.write_text(SOURCE)


def cpu_seconds(process):
    fields = Path(f"/proc/{process.pid}/stat").read_text().rsplit(")", 1)[1].split()
    return (int(fields[11]) + int(fields[12])) / os.sysconf("SC_CLK_TCK")


def expect_idle(watchers):
    seconds = 15
    before = [cpu_seconds(watcher) for watcher in watchers]
    time.sleep(seconds)
    for site, watcher, start in zip(SITES, watchers, before):
        share = (cpu_seconds(watcher) - start) / seconds
        print(f"{site}: {share:.1%} of a core")
        assert share < 0.05


for site in SITES:
    write_pages(site)
Path("plain/.build-complete").touch()
lister = "find . -type f -iname '*.htm*' -exec sha256sum {} + > .build-complete"
subprocess.run(lister, shell=True, check=True, cwd="listed")

watchers = []
try:
    for site in SITES:
        with open(f"{site}.log", "w") as log:
            command = [os.environ["PROGRAM"], "watch", site, "--audit", f"{site}-audit"]
            watchers.append(subprocess.Popen(command, stdout=log, stderr=log))
    for site in SITES:
        wait_for("5,000 pages", f"{site}.log", 60)
    expect_idle(watchers)

    # The pages that are written again as they were mustn't be read on every look. The last
    # is written only once, since a look between two writes would have another reason to name it.
    last = max(PAGES)
    write_pages("listed", [name for name in PAGES if name != last])
    with open(f"listed/{last}", "a") as page:
        page.write("<img>")
    with open(f"plain/{last}", "a"):
        wait_for(f'"{last}" is still open for writing', "plain.log", 10)
        wait_for(f'"{last}" is different', "listed.log", 10)
    expect_idle(watchers)
finally:
    for watcher in watchers:
        watcher.kill()
        watcher.wait()

for site in SITES:
    said = Path(f"{site}.log").read_text()
    assert said.count(last) == 1 and said.count("Build") == 1, said
