#!/usr/bin/env python3
"""Checks that the built program draws well-formed SVG for huge, tiny and odd inputs."""
import collections
import os
import pathlib
import random
import re
import subprocess
from xml.etree import ElementTree


def drawn_bands(names, story, *options):
    pathlib.Path("names").write_text(names, "utf-8")
    pathlib.Path("story").write_text(story, "utf-8")
    command = [os.environ["PROGRAM"], "names", "story", *options]
    svg = subprocess.run(command, check=True, capture_output=True).stdout
    return ElementTree.fromstring(svg).findall(".//*[@class='band']")


def bands(*arguments):
    return len(drawn_bands(*arguments))


assert bands("Ann", "Chapter 1") == 0
assert bands("Ann", "Chapter 1\nAnn\nChapter 2", "--chapters", "2") == 0
assert bands("Ann", "Chapter 1\nAnn", "--smooth", str(2**56)) == 1
assert bands("Ann\nBo", "Chapter 1\n" + "Ann " * 1_000_000 + "\nChapter 2\nBo") == 2

odd_names = ["<b>&\"'", "A\x01\x1bB", "C\uffff", "小桜", "שרה", "W" * 500]
assert bands("\n".join(odd_names), "Chapter 1\n" + " ".join(odd_names), "--title=\x02]]>") == 6

random.seed(1)
cast = [f"Lord N{number}" for number in range(300)]
serial = "".join(
    f"Chapter {number}\n{', '.join(random.choices(cast, k=200))}\n" for number in range(1, 2001)
)
assert bands("\n".join(cast), serial) == len(cast)

# The narrator changes in every chapter, and nobody is mentioned in any other way.
pathlib.Path("timeline").write_text(
    "".join(f"{cast[at % 300]}: called I: {at + 1}\n" for at in range(2000))
    + "".join(f"{name}: away: 1000 to end\n" for name in cast)
)
serial = "".join(f"Chapter {number}\nI ran.\n" for number in range(1, 2001))
assert bands("\n".join(cast), serial, "--timeline", "timeline") == len(cast)
assert bands("\n".join(cast), serial, "--timeline", "timeline", "--chapters", "1981 to end") == 20

# Three characters who take turns for a very long time don't make a thin ribbon.
turns = ["Tobin met Pip.", "Mira met Pip.", "Mira met Tobin."]
serial = "".join(f"Chapter {at + 1}\n{turns[at % 3]}\n" for at in range(5000))
heights = collections.defaultdict(list)
for band in drawn_bands("Mira\nTobin\nPip", serial):
    for x, y in re.findall(r"([\d.]+),(-?[\d.]+)", band.get("d")):
        heights[x].append(float(y))
span = max(map(max, heights.values())) - min(map(min, heights.values()))
assert max(max(ys) - min(ys) for ys in heights.values()) >= span * 2 / 3 - 0.05
