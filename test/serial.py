#!/usr/bin/env python3
"""Runs the built program on a serial of ninety long chapters, whose true counts are known."""
import csv
import os
import pathlib
import re
import subprocess
import sys
from xml.etree import ElementTree

EXAMPLE = pathlib.Path(__file__).resolve().parent.parent / "example"
STREAM_WIDTH = 1200


def run(*options):
    command = [os.environ["PROGRAM"], EXAMPLE / "names.txt", "story.txt", *options]
    return subprocess.run(command, check=True, capture_output=True, encoding="utf-8")


with open("story.txt", "w") as story:
    subprocess.run(
        [sys.executable, "-Xutf8", EXAMPLE / "make_story.py", "--words=8000", "--counts=true.csv"],
        check=True,
        stdout=story,
    )
with open("true.csv", encoding="utf-8") as file:
    true_counts = list(csv.DictReader(file))

counted = run("--counts")
assert list(csv.DictReader(counted.stdout.splitlines())) == true_counts
assert "“the Captain” is shared by Mira Vale and Corvin Drake" in counted.stderr


# The rest checks the picture as a viewer gets it.
def with_class(parent, name):
    return parent.findall(f".//*[@class='{name}']")


def pieces(band):
    """Yields each piece of a band as a list of (x, top, bottom)."""
    for piece in re.findall(r"M([^Z]*)Z", band.get("d")):
        points = [tuple(map(float, point.split(","))) for point in piece.split()]
        there, back = points[: len(points) // 2], points[len(points) // 2 :][::-1]
        assert [x for x, _ in there] == [x for x, _ in back]
        yield [(x, top, bottom) for (x, top), (_, bottom) in zip(there, back)]


def bands_of(svg):
    return {band[0].text: list(pieces(band)) for band in with_class(svg, "band")}


def is_solid(mark):
    return mark[1].get("stroke-dasharray") is None


def ends_of(mark):
    """Each half of a mark's line begins at one of its ends, and so does each bar of a solid one."""
    left, right, *bars = map(float, re.findall(r"M([\d.]+)", mark[1].get("d")))
    assert bars == ([left, right] if is_solid(mark) else [])
    return left, right


def runs_in_pixels(letter, chapters):
    """Takes a letter for each chapter that's shown, and returns the edges of each run of this one."""
    return [
        tuple(round(edge * STREAM_WIDTH / len(chapters), 2) for edge in found.span())
        for found in re.finditer(f"{letter}+", chapters)
    ]


def check_bands_and_marks(svg, shown):
    """Checks a picture of the slice `shown` of the chapters against the true counts."""
    bands = bands_of(svg)
    rows = {row[0].text: row for row in with_class(svg, "row")}
    for name in list(true_counts[0])[1:]:
        presence = "".join("-" if chapter[name] == "0" else "x" for chapter in true_counts)
        band = bands.get(name, [])
        covered = [(piece[0][0], piece[-1][0]) for piece in band]
        assert covered == runs_in_pixels("x", presence[shown]), name
        assert all(top <= bottom for piece in band for _, top, bottom in piece), name

        absent = re.sub("(?<=x)-{10,}|^-+$", lambda found: "A" * len(found[0]), presence)
        marked = [ends_of(mark) for mark in with_class(rows[name], "absence")]
        assert marked == runs_in_pixels("A", absent[shown]), name


svg = ElementTree.fromstring(run().stdout)
check_bands_and_marks(svg, slice(None))
assert not any(is_solid(mark) for mark in with_class(svg, "absence"))

bands = bands_of(svg)
names = {text.text: text for text in with_class(svg, "name")}
for name in ["Mira Vale", "Old Will", "Pip"]:
    x, y, size, length = (float(names[name].get(key)) for key in ["x", "y", "font-size", "textLength"])
    under = [point for piece in bands[name] for point in piece if abs(point[0] - x) <= length / 2]
    assert under and all(top <= y - 0.9 * size and y + 0.2 * size <= bottom for _, top, bottom in under)

# The example's timeline gives the Captain to one of two characters, except in chapter 40.
timed = run("--timeline", EXAMPLE / "timeline.txt", "--counts")
texts = re.split(r"(?m)^Chapter \d+$", pathlib.Path("story.txt").read_text("utf-8"))[1:]
uses = [len(re.findall(r"the\s+Captain", text)) for text in texts]
for number, chapter in enumerate(true_counts, 1):
    if number != 40:
        holder = "Mira Vale" if number < 40 else "Corvin Drake"
        chapter[holder] = str(int(chapter[holder]) + uses[number - 1])
assert list(csv.DictReader(timed.stdout.splitlines())) == true_counts
assert f"so it isn't counted ({uses[39]} uses)" in timed.stderr

svg = ElementTree.fromstring(run("--timeline", EXAMPLE / "timeline.txt").stdout)
solid = [mark[0].text for mark in with_class(svg, "absence") if is_solid(mark)]
assert solid == ["absent 34–60 (27 chapters, planned)", "not seen since 37 (53 chapters, planned)"]

# A close look has the same counts, and marks the same chapters, as the whole story does.
for first, last, written in [(71, 90, "71 to end"), (30, 49, "30 to 49"), (1, 12, "1 to 12"), (7, 7, "7")]:
    options = ["--timeline", EXAMPLE / "timeline.txt", "--chapters", written]
    shown = slice(first - 1, last)
    assert list(csv.DictReader(run(*options, "--counts").stdout.splitlines())) == true_counts[shown]
    check_bands_and_marks(ElementTree.fromstring(run(*options).stdout), shown)
