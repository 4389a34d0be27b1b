#!/usr/bin/env python3
"""Edits, previews, saves and exports a report of about 100 pages, on bids from ten firms."""
import json
import pathlib
import random

from terminal import TEXT_END, Terminal, ctrl

random.seed(1)
words = "the panel found that method statement price quality programme was sound but thin on risk".split()
firms = "Acme Birch Cedar Dunmore Elmstead Fairway Granta Holt Ivybridge Juniper".split()
bidders = [{"name": name, "terms": [f"£{i + 1},{n}50,000" for n in range(5)]} for i, name in enumerate(firms)]

passages = []
for n in range(600):
    bidder = bidders[n % 10]
    prose = " ".join(random.choices(words, k=45))
    passages.append({"audience": "public", "text": f"\n\n{prose}. "})
    passages.append({"audience": {"bidder": bidder["name"]}, "text": f"{bidder['name']} bid {bidder['terms'][n % 5]}: {prose}."})
pathlib.Path("report.json").write_text(json.dumps({"bidders": bidders, "passages": passages, "exceptions": []}))

editor = Terminal("report.json")
editor.time_jobs([
    ("100 keys", "Feedback. " * 10 + ctrl("G"), "Keys"),
    ("a preview", ctrl("C") + ctrl("R") + "1", "Other readers"),
    ("a save", ctrl("C") + ctrl("S"), "Saved."),
    ("an export", ctrl("E") + "\r", "Exported 10 copies"),
    ("numbering", ctrl("B"), "Numbering is on."),
    ("100 keys with numbers", "Feedback. " * 10 + ctrl("G"), "Keys"),
    ("the last number", ctrl("C") + TEXT_END, "601"),
    ("a numbered preview", ctrl("R") + "1", "Other readers"),
    ("a numbered save", ctrl("C") + ctrl("S"), "Saved."),
    ("a numbered export", ctrl("E") + "\r", "export-2"),
])
editor.quit()

for name in firms:
    expected = "Feedback. " * 10 + "".join(
        passage["text"] if passage["audience"] in ("public", {"bidder": name}) else "████████" for passage in passages
    )
    assert pathlib.Path(f"copies/export-1/{name}.txt").read_text("utf-8") == expected, name
    paragraphs = ("Feedback. " * 10 + expected).split("\n\n")
    numbered = "\n\n".join(f"{n}. {paragraph}" for n, paragraph in enumerate(paragraphs, 1))
    assert pathlib.Path(f"copies/export-2/{name}.txt").read_text("utf-8") == numbered, name
