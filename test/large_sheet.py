#!/usr/bin/env python3
"""Edits and exports about 100 pages with a table for each of 12 firms, and the most criteria that an
award allows. Every top score is used, and the totals are checked against exact fractions."""
import json
import math
import pathlib
import random
from fractions import Fraction

from terminal import Terminal, ctrl

random.seed(1)
words = "the panel found that method statement price quality programme was sound but thin on risk".split()
firms = "Acme Birch Cedar Dunmore Elmstead Fairway Granta Holt Ivybridge Juniper Kestrel Larch".split()
tops = range(1, 101)
hundredths = {name: [top * 100 - random.randint(0, top * (50 if n else 5)) for top in tops] for n, name in enumerate(firms)}
prose = "".join(f"\n\n{' '.join(random.choices(words, k=90))}." for _ in range(600))
pathlib.Path("sheet.json").write_text(json.dumps({
    "bidders": [{"name": name, "terms": [f"{name}Seal"]} for name in firms],
    "passages": [{"audience": "public", "text": f"\n[scores]{prose}\n[scores]"}],
    "exceptions": [],
    "sheet": {
        "criteria": [{"name": f"Part {top}", "weight": 1, "top": top} for top in tops],
        "tenders": [{"bidder": name, "scores": [n / 100 for n in hundredths[name]], "is_excluded": False} for name in firms],
        "winner": None,
    },
}))

editor = Terminal("sheet.json")
editor.time_jobs([
    ("20 keys with no winner", "Feedback. " * 2 + ctrl("G"), "Keys"),
    ("10 scores and an award", ctrl("C") + ctrl("L") + "0\r1\r" * 5 + "w", "Acme is the winner."),
    ("20 keys with the tables", ctrl("C") + "Feedback. " * 2 + ctrl("G"), "Keys"),
    ("a preview", ctrl("C") + ctrl("R") + "2", "Other readers"),
    ("a save", ctrl("C") + ctrl("S"), "Saved."),
    ("an export", ctrl("E") + "\r", "Exported 12 copies"),
    ("a numbered preview", ctrl("B") + ctrl("R") + "2", "Other readers"),
    ("a numbered save", ctrl("C") + ctrl("S"), "Saved."),
    ("a numbered export", ctrl("E") + "\r", "export-2"),
])
editor.quit()
hundredths["Acme"][0] = 100


def column(heading, name):
    total = math.floor(sum(Fraction(n, top) for n, top in zip(hundredths[name], tops)) + Fraction(1, 2))
    return [heading, *(f"{n / 100:g}" for n in hundredths[name]), f"{total / 100:.2f}"]


for name in firms:
    columns = [
        ["Criterion", *(f"Part {top}" for top in tops), "Total"],
        ["Weight", *["1%"] * 100, "100%"],
        ["Out of", *map(str, tops), "100"],
        column("Yours", name),
    ] + ([] if name == "Acme" else [column("Winner", "Acme")])
    padded = [[cell.ljust(max(map(len, cells))) for cell in cells] for cells in columns]
    table = "\n".join("  ".join(row).rstrip() for row in zip(*padded))
    expected = f"{'Feedback. ' * 4}\n{table}{prose}\n{table}"
    assert pathlib.Path(f"copies/export-1/{name}.txt").read_text("utf-8") == expected, name
    middle = "".join(f"\n\n{n}. {paragraph}" for n, paragraph in enumerate(prose.split("\n\n")[1:], 3))
    numbered = f"1. {'Feedback. ' * 4}\n2.\n{table}{middle}\n603.\n{table}"
    assert pathlib.Path(f"copies/export-2/{name}.txt").read_text("utf-8") == numbered, name
