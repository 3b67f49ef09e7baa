#!/usr/bin/env python3
"""Plants each mistake of slow/mistakes.txt in a copy of the project, and sees that it's caught.

Run it from the project's top. Given words, it plants only the mistakes whose titles have one.
"""
import shutil
import subprocess
import sys
import tempfile
from concurrent.futures import ThreadPoolExecutor
from pathlib import Path


def read_mistakes():
    for block in Path("slow/mistakes.txt").read_text().split("\n\n"):
        lines = [line for line in block.splitlines() if not line.startswith("#")]
        if lines:
            title, place, old, new = lines
            source, check = place.split(" -> ")
            yield title, Path("site/src", source), check, old[2:], new[2:]


def stet(folder, *arguments):
    return subprocess.run(["stet", *arguments], cwd=folder, capture_output=True, text=True)


def passes(folder, *arguments):
    return stet(folder, *arguments).returncode == 0


def command(check):
    return ["prove"] if check == "prove" else ["test", f"site/src/{check}.tests"]


def plant(title, source, check, old, new):
    text = source.read_text()
    if text.count(old) != 1:
        return "STALE"
    with tempfile.TemporaryDirectory() as folder:
        built = shutil.ignore_patterns(".git", "tmp", "dist")
        shutil.copytree(".", folder, dirs_exist_ok=True, ignore=built)
        Path(folder, source).write_text(text.replace(old, new))

        # A mistake that doesn't compile says nothing, unless it's a `claim never uses` that stops it.
        checked = stet(folder, "check")
        if checked.returncode != 0:
            return "caught" if "other-route" in checked.stdout + checked.stderr else "BROKEN"
        return "MISSED" if passes(folder, *command(check)) else "caught"


def main():
    words = sys.argv[1:]
    mistakes = [it for it in read_mistakes() if not words or any(word in it[0] for word in words)]

    # A check that fails already would seem to catch everything.
    for check in sorted({check for _, _, check, _, _ in mistakes}):
        if not passes(".", *command(check)):
            return f"{check} fails with no mistake planted"

    caught = 0
    with ThreadPoolExecutor(3) as pool:
        for mistake, verdict in zip(mistakes, pool.map(lambda it: plant(*it), mistakes)):
            print(f"{verdict}  {mistake[0]}", flush=True)
            caught += verdict == "caught"
    print(f"{caught} of {len(mistakes)} caught")
    return 0 if caught == len(mistakes) else 1


sys.exit(main())
