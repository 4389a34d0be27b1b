#!/usr/bin/env python3
"""Writes a new report as README.md does, and goes through both examples, in the built program."""
import pathlib
import shutil

from terminal import ESCAPE, Terminal, ctrl

examples = pathlib.Path(__file__).parent.parent / "examples"


def copies(folder):
    return {path.stem: path.read_text("utf-8") for path in pathlib.Path(folder, "export-1").iterdir()}


editor = Terminal("roof.json")
editor.press(f"{ctrl('T')}bAcme\rt£1,250,000\rbBirch\r{ESCAPE}", "Birch")
editor.press("Acme won, at £1,250,000.\r", " 2! ")
editor.press(f"{ctrl('K')}2Your method was thin.", "Your method was thin.")
editor.press(f"{ctrl('N')}{ctrl('O')}The winner\r", "is allowed for Public, Birch: The winner")
editor.press(f"{ctrl('N')}{ctrl('D')}", "Hidden from all but the panel and Acme.")
editor.press(f"{ctrl('R')}2", "No flags are open for this reader.")
editor.press(f"{ESCAPE}{ctrl('E')}\r", "Exported 2 copies to copies/export-1.")
editor.press(ctrl("S"), "Saved.")
editor.quit()
assert copies("copies") == {
    "Acme": "Acme won, at £1,250,000.\n████████",
    "Birch": "Acme won, at £████████.\nYour method was thin.",
}

editor = Terminal(shutil.copy(examples / "library-roof.json", "."), "--copies", "roof")
editor.press(ctrl("L"), "There are no criteria yet.")
editor.press(f"{ctrl('C')}{ctrl('N')}{ctrl('O')}Winner\r{(ctrl('N') + ctrl('D')) * 2}{ctrl('E')}\r", "Exported 3 copies")
editor.press(f"{ctrl('B')}{ctrl('S')}", "Saved.")
editor.quit()
assert copies("roof")["Birch-Sons"] == """\
Evaluation of tenders for the library roof

Three tenders were scored, 60% on quality and 40% on price. The panel recommends Acme Roofing, at £████████.

Feedback

████████

Your tender scored 71. Your price of £1,410,500 was the highest, and you offered nothing like ████████ to shorten the work.

████████

The standstill period ends ten days after this report is sent.
"""

editor = Terminal("library-roof.json", "--copies", "numbered")
editor.press(f"{ctrl('E')}\r", "Exported 3 copies")
editor.quit()
paragraphs = copies("roof")["Birch-Sons"].split("\n\n")
assert copies("numbered")["Birch-Sons"] == "\n\n".join(f"{n}. {each}" for n, each in enumerate(paragraphs, 1))

meals = shutil.copy(examples / "school-meals.json", ".")
editor = Terminal(meals)
editor.press(ctrl("E"), "held back: no winner is named")
editor.press(f"{ctrl('C')}{ctrl('L')}w", "Aster is the winner.")
editor.press(ctrl("S"), "Saved.")
editor.quit()

editor = Terminal(meals, "--copies", "meals")
editor.press(f"{ctrl('E')}\r", "Exported 4 copies")
editor.quit()
sent = copies("meals")
assert """
Criterion    Weight  Out of  Yours  Winner
Menus        45%     10      7.5    9
Food safety  20%     5       3      4.5
Price        35%     30      27.48  26.58
Total        100%    100     77.81  89.51
""" in sent["Bramley"], sent
assert "Winner" not in sent["Aster"] and "\n\nYour tender was excluded.\n\n" in sent["Damson"], sent
