#!/usr/bin/env python3
"""Checks that the built program draws well-formed SVG for huge, tiny and odd inputs."""
import os
import pathlib
import random
import subprocess
from xml.etree import ElementTree


def bands(names, story, *options):
    pathlib.Path("names").write_text(names, "utf-8")
    pathlib.Path("story").write_text(story, "utf-8")
    command = [os.environ["PROGRAM"], "names", "story", *options]
    svg = subprocess.run(command, check=True, capture_output=True).stdout
    return len(ElementTree.fromstring(svg).findall(".//*[@class='band']"))


assert bands("Ann", "Chapter 1") == 0
assert bands("Ann", "Chapter 1\nAnn", "--smooth", str(2**56)) == 1
assert bands("Ann\nBo", "Chapter 1\n" + "Ann " * 1_000_000 + "\nChapter 2\nBo") == 2

odd_names = ["<b>&\"'", "A\x01\x1bB", "C\uffff", "小桜", "שרה", "W" * 500]
assert bands("\n".join(odd_names), "Chapter 1\n" + " ".join(odd_names), "--title=\x02]]>") == 6

random.seed(1)
cast = [f"Lord N{number}" for number in range(300)]
serial = "".join(
    f"Chapter {number}\n{', '.join(random.choices(cast, k=200))}\n" for number in range(1, 2001)
)
assert bands("\n".join(cast), serial) == len(cast)
