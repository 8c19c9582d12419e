"""Prints a made-up serial about the characters in names.txt.

    make_story.py [--chapters N] [--words N] [--counts FILE]

--counts saves how often it mentioned each character, for tests to compare with.
"""
import argparse
import csv
import math
import pathlib
import random
import textwrap

# Each character's arcs: the first and last chapters out of ninety, and the mentions at the peak.
ARCS = {
    "Mira Vale": [(-20, 45, 42), (30, 110, 38)],
    "Tobin Ash": [(-12, 34, 34), (60, 100, 28)],
    "Queen Isaude": [(22, 78, 36)],
    "Ann Harrow": [(6, 52, 17), (45, 96, 12)],
    "Ann-Marie Quill": [(48, 100, 26)],
    "Corvin Drake": [(11, 27, 20), (40, 62, 30), (78, 89, 34)],
    "Old Will": [(-8, 38, 16)],
    "Zoë O'Dell": [(26, 70, 14), (62, 105, 15)],
    "Brother Fen": [(14, 57, 11)],
    "Pip": [(-30, 120, 5)],
    "The Cartographer": [(3, 9, 8), (68, 82, 18)],
    "Juniper": [(-3, 19, 11)],
    "Doctor Lark": [(30, 36, 3), (52, 55, 2)],
    "Mira's mother": [(0, 4, 3), (86, 92, 5)],
    "Sir Reginald": [],
}
SHARED = "the Captain"
MENTIONS = ["At dawn {} took the helm.", "“{}!” someone called.", "It was {}’s turn to watch."]
FILLER = [
    "Annual storms will pass, as Willow and Anna knew.",
    "The Pipers crossed the Fenland like a lark.",
    "Nobody had seen Jo-Ann or the Queensguard.",
    f"They waited for {SHARED}.",
]


def read_cast():
    cast = {}
    for line in (pathlib.Path(__file__).parent / "names.txt").read_text("utf-8").splitlines()[1:]:
        names = [name.strip() for name in line.replace(":", ",").split(",")]
        cast[names[0]] = [name for name in names if name != SHARED]
    cast["The Cartographer"].append("the Cartographer")
    return cast


def mentions(arcs, chapter):
    level = sum(
        peak * math.sin(math.pi * (chapter - first) / (last - first))
        for first, last, peak in arcs
        if first < chapter < last
    )
    return round(level * random.uniform(0.4, 1.6))


def main():
    parser = argparse.ArgumentParser()
    parser.add_argument("--chapters", type=int, default=90)
    parser.add_argument("--words", type=int, default=500, help="of filler in each chapter")
    parser.add_argument("--counts")
    options = parser.parse_args()
    random.seed(90)
    cast, rows = read_cast(), []
    for chapter in range(1, options.chapters + 1):
        counts = {who: mentions(ARCS[who], chapter * 90 / options.chapters) for who in cast}
        sentences = random.choices(FILLER, k=options.words // 8)
        for who, count in counts.items():
            for name in random.choices(cast[who], k=count):
                sentences.append(random.choice(MENTIONS).format(name))
        random.shuffle(sentences)
        print(f"Chapter {chapter}\n")
        print(textwrap.fill(" ".join(sentences), break_on_hyphens=False), end="\n\n")
        rows.append({"Chapter": chapter, **counts})

    if options.counts:
        with open(options.counts, "w", encoding="utf-8", newline="") as file:
            writer = csv.DictWriter(file, rows[0])
            writer.writeheader()
            writer.writerows(rows)


main()
