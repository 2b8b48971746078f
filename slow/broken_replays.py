#!/usr/bin/env python3
"""A copy of the project that rebuilds a job wrongly has to fail the proofs.

Run this from the project's top. It takes some minutes, so the gate doesn't.
"""
import shutil
import subprocess
import sys
import tempfile
from pathlib import Path

ONE_MOVE = ("job.stet", "Job.after_one", "  @apply(move) catch _ { return self }\n")
HISTORY = ("undoing.stet", "History.new", "    job = job.after_one(move)\n")
NEW_JOB = ("houses.stet", "House.job", "  Job(@wiring(seed), @limit)\n")

# Each has what the copy does, the line to change, and what to write there. LINE is the old line.
MISTAKES = [
    ("ignores snips", ONE_MOVE, "  if move is :snip(_) { return self }\nLINE"),
    ("ignores removed tags", ONE_MOVE, "  if move is :untag(_) { return self }\nLINE"),
    ("ignores notes", ONE_MOVE, "  if move is :buzz(_) { return self }\nLINE"),
    ("passes over snips", HISTORY, "    if move is :snip(_) { continue }\nLINE"),
    ("starts with a tag", NEW_JOB, "  Job(@wiring(seed), @limit).after_one(:tag(0, 0))\n"),
]

# These are stet's exit codes for code that compiles, but whose claims aren't all proved.
UNPROVED = (3, 7)


def prove(place, new_line):
    file, function, line = place
    with tempfile.TemporaryDirectory() as folder:
        shutil.copy("package.stet", folder)
        for part in ["proofs", "saved", "site"]:
            shutil.copytree(part, Path(folder, part), ignore=shutil.ignore_patterns("tmp", "dist"))

        path = Path(folder, "site/src/rules", file)
        source = path.read_text()
        assert source.count(line) == 1, f"{file} no longer has the line {line!r}"
        path.write_text(source.replace(line, new_line.replace("LINE", line)))
        return subprocess.run(["stet", "prove", function], cwd=folder, capture_output=True).returncode


for place in [ONE_MOVE, HISTORY, NEW_JOB]:
    assert prove(place, "LINE") == 0, f"{place[1]} isn't proved as it stands"

is_sound = True
for mistake, place, new_line in MISTAKES:
    code = prove(place, new_line)
    verdict = "fails the proofs" if code in UNPROVED else f"ISN'T CAUGHT (exit {code})"
    print(f"A copy that {mistake} {verdict}.", flush=True)
    is_sound &= code in UNPROVED

sys.exit(0 if is_sound else 1)
