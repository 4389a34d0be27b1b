#!/usr/bin/env python3
"""Writes a report in the built program, and checks the files that it leaves."""
import os
import pathlib

from terminal import Terminal, ctrl

editor = Terminal("report.json")
editor.press(f"{ctrl('T')}bAcme\rt£1,250,000\rbBirch\r{ctrl('C')}", "Birch")
editor.press(f"The winner bid £1,250,000. {ctrl('K')}2Yours was late.{ctrl('E')}\r", "Held back: Birch.")
editor.press(f"{ctrl('N')}{ctrl('D')}{ctrl('S')}", "Saved.")
editor.quit()
assert os.stat("report.json").st_mode & 0o077 == 0
assert os.listdir("copies/export-1") == ["Acme.txt"]

editor = Terminal("report.json", "--copies", "to send")
editor.press(f"{ctrl('E')}\r", "Exported 2 copies")
editor.quit()

copies = {path.name: path.read_text("utf-8") for path in pathlib.Path("to send/export-1").iterdir()}
assert copies == {
    "Acme.txt": "The winner bid £1,250,000. ████████",
    "Birch.txt": "The winner bid £████████. Yours was late.",
}, copies
