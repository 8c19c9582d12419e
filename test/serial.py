#!/usr/bin/env python3
"""Runs the built program on a serial of ninety long chapters, whose true counts are known."""
import csv
import os
import pathlib
import subprocess
import sys

EXAMPLE = pathlib.Path(__file__).resolve().parent.parent / "example"


def run(*options):
    command = [os.environ["PROGRAM"], EXAMPLE / "names.txt", "story.txt", *options]
    return subprocess.run(command, check=True, capture_output=True, encoding="utf-8")


with open("story.txt", "w") as story:
    subprocess.run(
        [sys.executable, "-Xutf8", EXAMPLE / "make_story.py", "--words=8000", "--counts=true.csv"],
        check=True,
        stdout=story,
    )
with open("true.csv", encoding="utf-8") as file:
    true_counts = list(csv.DictReader(file))

counted = run("--counts")
assert list(csv.DictReader(counted.stdout.splitlines())) == true_counts
assert "“the Captain” is shared by Mira Vale and Corvin Drake" in counted.stderr
