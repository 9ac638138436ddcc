"""Helpers for the scripts that wait on a running watcher."""
import time
from pathlib import Path


def becomes_true(condition, seconds):
    deadline = time.monotonic() + seconds
    while not condition():
        if time.monotonic() > deadline:
            return False
        time.sleep(0.05)
    return True


def wait_for(text, path, seconds, log=None):
    """Waits for the text to appear in a file. If it doesn't, shows `log`, or else that file."""
    is_there = becomes_true(lambda: text in Path(path).read_text(), seconds)
    assert is_there, f"no {text!r}: {Path(log or path).read_text()}"
