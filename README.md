# One Report, Several Readers

A terminal editor for a tender evaluation report. You write one report, mark each passage as public,
panel only or for one bidder, and list each firm's names and confidential figures. The editor flags
those terms wherever the wrong reader could see them, previews the report as any reader, and exports
a blacked-out text file for each bidder.

    stet build
    tmp/main examples/library-roof.json

Name a file that doesn't exist to start a new report. Exports go in `./copies`, or in the folder that
`--copies FOLDER` names.

## A first try
The example has three slips. The bar at the top counts the flags that hold back each bidder's copy.

1. Ctrl-N goes to the winner's name, which everyone should be told. Press Ctrl-O, type a reason and
   press Enter, to make an exception.
2. Ctrl-N goes to the winner's price. Ctrl-D hides it from the other readers.
3. Ctrl-N goes to a rival's product in Birch's feedback. Ctrl-D hides that too.
4. Ctrl-R and then 2 shows the report as Birch will get it. Left and Right change the reader.
5. Ctrl-E and then Enter writes three files in `copies/export-1`.

## Keys
| Key | What it does |
|-|-|
| Shift-arrows, Ctrl-W, Ctrl-A | Select text, the paragraph or everything |
| Ctrl-K | Mark the selection, or what you type next: `o` public (open), `p` panel only, `1`–`9` a bidder |
| Ctrl-T | List the bidders, with their names and figures |
| Ctrl-N, Ctrl-P | Go to the next flag, or the previous one |
| Ctrl-D, Ctrl-O | Hide the flagged term, or make an exception for it |
| Ctrl-F | List all flags and exceptions, and withdraw exceptions |
| Ctrl-R | Read the report as the public, the panel or a bidder |
| Ctrl-E | Export |
| Ctrl-X, Ctrl-C, Ctrl-V | Cut, copy and paste, keeping the marks |
| Ctrl-Z, Ctrl-Y | Undo and redo |
| Ctrl-S, Ctrl-Q, Ctrl-G | Save, quit and help |

**Send only the exported files.** The report's own file has everything in it. The editor finds only
the terms that you list, so read each preview for anything that gives a firm away in other words.

## What's proved
- **Hidden text leaves no trace.** Swap a passage that's hidden from a bidder for any other hidden
  passage, of any length, and that bidder's copy is the same, byte for byte. An export writes just
  that copy into each file. That the file has the right bidder's name is only tested.
- **Nothing readable is lost.** White space aside, blacking out keeps exactly the characters that the
  reader may read, in order. Turning them into the file's text, and the preview, is only tested.
- **Typing inherits a restriction.** Unless you choose a mark first, new text is hidden from anyone
  who can't read what it replaces, or the character on either side. Whatever you choose, text between
  two restricted characters reaches nobody who can read neither, and pasted text never loses a
  restriction that it came with. That keys and the clipboard lead to this edit is only tested.
- **No copy is written while it shows another bidder's term without an exception.** That includes a
  term that's partly hidden, or that has hidden text in its middle. Reducing text to the letters and
  words that are compared is only tested. So is that a clear copy does get exported, and that an
  exception stays on its own words through later edits.
- **Changing the bidders reveals nothing.** A new bidder can read only public text, and removing one
  changes nothing in what any other reader may read.

## What's only tested
The screen and its keys, the flags that it shows, undo, and saving and reopening. Saving and
exporting are also tested on a failing disk, with a power cut, and with two runs at once.

The whole report is searched after each edit. With ten bidders and over a hundred pages, as in
test/large.py, that takes about 50 ms a key.
