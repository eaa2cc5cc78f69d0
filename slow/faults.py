#!/usr/bin/env python3
# Gives the widest simulation more time than the gate does. It fails if the test does, or if fewer
# than nine in ten of its single faults were tried.
import json
import pathlib
import subprocess

TITLE = "whatever fails, a restart leaves nothing paused and finishes the backup"

run = subprocess.run(
    ["stet", "test", "src/scenes/faults.tests", "--only", TITLE, "--for", "3m", "--json"],
    cwd=pathlib.Path(__file__).resolve().parent.parent,
    stdout=subprocess.PIPE,
    text=True,
)
assert run.returncode == 0, run.stdout

counts = json.loads(run.stdout)["counts"]
print(f"tried {counts['faults_tried']} of {counts['faults']} single faults")
assert counts["tests"] == 1 and counts["faults"] > 0, counts
assert 10 * counts["faults_tried"] >= 9 * counts["faults"], "that's fewer than nine in ten"
