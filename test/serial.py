#!/usr/bin/env python3
"""Runs the built program on a serial of ninety long chapters, whose true counts are known."""
import csv
import os
import pathlib
import re
import subprocess
import sys
from xml.etree import ElementTree

EXAMPLE = pathlib.Path(__file__).resolve().parent.parent / "example"
STREAM_WIDTH = 1200


def run(*options):
    command = [os.environ["PROGRAM"], EXAMPLE / "names.txt", "story.txt", *options]
    return subprocess.run(command, check=True, capture_output=True, encoding="utf-8")


with open("story.txt", "w") as story:
    subprocess.run(
        [sys.executable, "-Xutf8", EXAMPLE / "make_story.py", "--words=8000", "--counts=true.csv"],
        check=True,
        stdout=story,
    )
with open("true.csv", encoding="utf-8") as file:
    true_counts = list(csv.DictReader(file))

counted = run("--counts")
assert list(csv.DictReader(counted.stdout.splitlines())) == true_counts
assert "“the Captain” is shared by Mira Vale and Corvin Drake" in counted.stderr

# The rest checks the picture as a viewer gets it.
svg = ElementTree.fromstring(run().stdout)
chapter_width = STREAM_WIDTH / len(true_counts)


def with_class(parent, name):
    return parent.findall(f".//*[@class='{name}']")


def pieces(band):
    """Yields each piece of a band as a list of (x, top, bottom)."""
    for piece in re.findall(r"M([^Z]*)Z", band.get("d")):
        points = [tuple(map(float, point.split(","))) for point in piece.split()]
        there, back = points[: len(points) // 2], points[len(points) // 2 :][::-1]
        assert [x for x, _ in there] == [x for x, _ in back]
        yield [(x, top, bottom) for (x, top), (_, bottom) in zip(there, back)]


bands = {band[0].text: list(pieces(band)) for band in with_class(svg, "band")}
rows = {row[0].text: row for row in with_class(svg, "row")}
for name in list(true_counts[0])[1:]:
    presence = "".join("-" if chapter[name] == "0" else "x" for chapter in true_counts)
    covered = [
        (round(piece[0][0] / chapter_width, 2), round(piece[-1][0] / chapter_width, 2))
        for piece in bands.get(name, [])
    ]
    assert covered == [found.span() for found in re.finditer("x+", presence)], name
    assert all(top <= bottom for piece in bands.get(name, []) for _, top, bottom in piece), name

    marked = [
        tuple(round(float(x) / chapter_width, 2) for x in re.findall(r"M([\d.]+)", mark[1].get("d")))
        for mark in with_class(rows[name], "absence")
    ]
    assert marked == [found.span() for found in re.finditer("(?<=x)-{10,}|^-+$", presence)], name

names = {text.text: text for text in with_class(svg, "name")}
for name in ["Mira Vale", "Old Will", "Pip"]:
    x, y, size, length = (float(names[name].get(key)) for key in ["x", "y", "font-size", "textLength"])
    under = [point for piece in bands[name] for point in piece if abs(point[0] - x) <= length / 2]
    assert under and all(top <= y - 0.9 * size and y + 0.2 * size <= bottom for _, top, bottom in under)

# The example's timeline gives the Captain to one of two characters, except in chapter 40.
timed = run("--timeline", EXAMPLE / "timeline.txt", "--counts")
texts = re.split(r"(?m)^Chapter \d+$", pathlib.Path("story.txt").read_text("utf-8"))[1:]
uses = [len(re.findall(r"the\s+Captain", text)) for text in texts]
for number, chapter in enumerate(true_counts, 1):
    if number != 40:
        holder = "Mira Vale" if number < 40 else "Corvin Drake"
        chapter[holder] = str(int(chapter[holder]) + uses[number - 1])
assert list(csv.DictReader(timed.stdout.splitlines())) == true_counts
assert f"so it isn't counted ({uses[39]} uses)" in timed.stderr

svg = ElementTree.fromstring(run("--timeline", EXAMPLE / "timeline.txt").stdout)
solid = [
    mark[0].text for mark in with_class(svg, "absence") if mark[1].get("stroke-dasharray") is None
]
assert solid == ["absent 34–60 (27 chapters, planned)", "not seen since 37 (53 chapters, planned)"]

# A close look has the same counts, and marks the same chapters, as the whole story does.
for first, last, written in [(71, 90, "71 to end"), (30, 49, "30 to 49"), (1, 12, "1 to 12"), (7, 7, "7")]:
    options = ["--timeline", EXAMPLE / "timeline.txt", "--chapters", written]
    shown = true_counts[first - 1 : last]
    assert list(csv.DictReader(run(*options, "--counts").stdout.splitlines())) == shown

    svg = ElementTree.fromstring(run(*options).stdout)
    bands = {band[0].text: list(pieces(band)) for band in with_class(svg, "band")}
    rows = {row[0].text: row for row in with_class(svg, "row")}
    chapter_width = STREAM_WIDTH / len(shown)
    for name in list(true_counts[0])[1:]:
        presence = "".join("-" if chapter[name] == "0" else "x" for chapter in true_counts)
        covered = [
            (piece[0][0] / chapter_width, piece[-1][0] / chapter_width) for piece in bands.get(name, [])
        ]
        assert covered == [found.span() for found in re.finditer("x+", presence[first - 1 : last])], name

        absent = re.sub("(?<=x)-{10,}|^-+$", lambda found: "A" * len(found[0]), presence)
        marked = [
            tuple(float(x) / chapter_width for x in re.findall(r"M([\d.]+),0H", mark[1].get("d")))
            for mark in with_class(rows[name], "absence")
        ]
        assert marked == [found.span() for found in re.finditer("A+", absent[first - 1 : last])], name
