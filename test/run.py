#!/usr/bin/env python3
"""Writes a report in the built program, and checks the files that it leaves."""
import json
import os

from terminal import Terminal, ctrl

editor = Terminal("report.json")
editor.press("Feedback." + ctrl("S"), "Saved.")
editor.quit()

with open("report.json") as file:
    assert json.load(file)["passages"] == [{"audience": "public", "text": "Feedback."}]
assert os.stat("report.json").st_mode & 0o077 == 0
