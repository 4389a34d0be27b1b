#!/usr/bin/env python3
"""Edits a report that has thousands of flags for other forms, and pastes and undoes a long list."""
import json
import pathlib

from terminal import Terminal, ctrl, pasted

firms = "Acme Birch Cedar Dunmore Elmstead Fairway Granta Holt Ivybridge Juniper".split()
bidders = [{"name": f"{name} & Sons", "terms": [f"GBP {i + 1},250,000.50"]} for i, name in enumerate(firms)]
text = "".join(
    f"{firms[n % 10]} and Sons bid £{n % 10 + 1},250,000, or GBP {n % 10 + 1},250,000.50 in all.\n" for n in range(1000)
)
passages = [{"audience": "public", "text": text}]
pathlib.Path("forms.json").write_text(json.dumps({"bidders": bidders, "passages": passages, "exceptions": []}))
price_list = "".join(f"£{9000 + n} a year\tSeal & Co {n}\r" for n in range(250))

editor = Terminal("forms.json")
editor.time_jobs([
    ("20 keys", "Feedback. " * 2 + ctrl("E"), "held back by 2,700 flags"),
    ("a paste", ctrl("C") + ctrl("T") + "t" + pasted(price_list) + "\r", "£9000 a year"),
    ("20 more keys", ctrl("C") + "Feedback. " * 2 + ctrl("G"), "Keys"),
    ("6 undos", ctrl("C") + ctrl("Z") * 6, "500 terms are no longer listed"),
    ("a save", ctrl("S"), "Saved."),
])
editor.quit()

assert json.loads(pathlib.Path("forms.json").read_text("utf-8"))["bidders"] == bidders
