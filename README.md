# One Report, Several Readers

A terminal editor for a tender evaluation report. You write one report, mark each passage as public,
panel only or for one bidder, and list each firm's names and confidential figures. The editor flags
those terms wherever the wrong reader could see them, previews the report as any reader, and exports
a blacked-out text file for each bidder.

    stet build
    tmp/main examples/library-roof.json

Name a file that doesn't exist to start a new report. Exports go in `./copies`, or in the folder that
`--copies FOLDER` names.

## A first try
The example has three slips. The bar at the top counts the flags that hold back each bidder's copy.

1. Ctrl-N goes to the winner's name, which everyone should be told. Press Ctrl-O, type a reason and
   press Enter, to make an exception.
2. Ctrl-N goes to the winner's price. Ctrl-D hides it from the other readers.
3. Ctrl-N goes to a rival's product in Birch's feedback. Ctrl-D hides that too.
4. Ctrl-R and then 2 shows the report as Birch will get it. Left and Right change the reader.
5. Ctrl-E and then Enter writes three files in `copies/export-1`.

## The score sheet
Ctrl-L opens the sheet, with a row for each criterion and a column for each bidder. Put `[scores]` on
a line by itself in the report, and each loser's copy has its own scores there, beside the winner's:

    Criterion    Weight  Out of  Yours  Winner
    Menus        45%     10      7.5    9
    Food safety  20%     5       3      4.5
    Price        35%     30      27.48  26.58
    Total        100%    100     77.81  89.51

The winner gets just its own, and an excluded bidder gets "Your tender was excluded." The public's
preview has no scores, and the panel's has those of each bidder that isn't excluded. To try it:

    tmp/main examples/school-meals.json

1. Ctrl-E shows three copies held back, since there's no winner. Escape goes back.
2. Ctrl-L and then `w` names Aster the winner.
3. Escape, Ctrl-R and then 2 shows Bramley's copy, with the table above.

| Key in the sheet | What it does |
|-|-|
| Arrows | Choose a score. Its bidder and its criterion are named below the sheet |
| A number, or Enter | Type the score, or edit it. It's from 0 to the top score, with two decimals at most |
| Delete | Make the score blank |
| `a`, `c`, `d` | Add a criterion, change it or remove it. Its weight and top score are from 1 to 100 |
| `x` | Exclude the bidder, or put it back |
| `w` | Name the bidder as the winner |
| Escape | Go back to the editor, where Ctrl-Z undoes each change |

A total is the sum of score ÷ top score × weight, rounded to two decimals, halves up. An award needs
weights that add up to 100, every score of each bidder that isn't excluded, and the highest total or
a share of it. It ends as soon as a change would have it refused, and then has to be made again.

A rival's term in a table is flagged at the `[scores]` line, and the preview shows where it is.
Change it in the sheet, or make an exception, which lasts until that reader's table changes.

## Paragraph numbers
Ctrl-B turns numbering on or off, so that a bidder can cite a paragraph. It's saved with the report.
Each line that isn't blank gets a number, in the editor's margin and at the start of the line in
every preview and copy. A table is one paragraph, with its number on a line above it. The numbers
aren't text, so they can't be edited, and are never flagged.

**Look up a bidder's number in that bidder's preview** (Ctrl-R), or in the file that it was sent if
you've edited the report since. Each copy counts its own lines, and a blackout is on one line
however many paragraphs it hides. Otherwise, a gap in the numbers would tell how many:

    The editor and Acme's copy    Birch's copy
    1. Results                    1. Results
    2. Your price was low.        2. ████████
    3. Your method was sound.     3. End
    4. End

## Keys
| Key | What it does |
|-|-|
| Shift-arrows, Ctrl-W, Ctrl-A | Select text, the paragraph or everything |
| Ctrl-K | Mark the selection, or what you type next: `o` public (open), `p` panel only, `1`–`9` a bidder |
| Ctrl-T | List the bidders, with their names and figures. A pasted list gives a term for each line or cell |
| Ctrl-L | Open the score sheet |
| Ctrl-N, Ctrl-P | Go to the next flag, or the previous one |
| Ctrl-D, Ctrl-O | Hide the flagged term, or make an exception for it |
| Ctrl-F | List all flags and exceptions, and withdraw exceptions |
| Ctrl-B | Turn paragraph numbers on or off |
| Ctrl-R | Read the report as the public, the panel or a bidder |
| Ctrl-E | Export |
| Ctrl-X, Ctrl-C, Ctrl-V | Cut, copy and paste, keeping the marks |
| Ctrl-Z, Ctrl-Y | Undo and redo |
| Ctrl-S, Ctrl-Q, Ctrl-G | Save, quit and help |

**Send only the exported files.** The report's own file has everything in it. The editor finds only
the terms that you list, so read each preview for anything that gives a firm away in other words.

A term is also flagged with "and" for "&" or "&" for "and", and so is each sum of 1,000 or more in
it, without its currency or its pence. So "GBP 90,000.50" is flagged in "£90,000". Other forms, such
as "£1.25m", "BTs", or "Limited" for "Ltd", have to be listed too.

## What's proved
These hold whenever the operation finishes. It isn't proved that the program never panics.

- **Hidden text leaves no trace.** Swap a passage that's hidden from a bidder for any other hidden
  passage, of any length, and that bidder's copy is the same, byte for byte, with a table or
  without, and with numbering on or off.
- **Nor do another loser's scores.** Change the scores or the exclusion of anyone but a bidder and
  the winner, and while the award stands, that bidder's copy is the same, byte for byte. That
  renaming or removing a loser leaves it the same is only tested, and so are a table's layout and
  which column has whose scores.
- **A winner always has the highest total,** or shares it, among bidders that aren't excluded. It
  isn't excluded itself, the weights add up to 100, and no needed score is blank. An award is
  refused only if one of those fails, and a change to the sheet ends it just when one does, or when
  the winner is removed. No other change to a sheet names a winner, and the other bidders keep their
  scores when one is added or removed. With no winner, a copy that would have a table isn't written.
- **A total is the exact sum,** rounded once to two decimals, halves up. No score is above its top
  score. Reading what you type in the sheet, and putting it in the right place, are only tested.
- **Nothing readable is lost.** White space and paragraph numbers aside, a copy has exactly the
  characters that the reader may read, in order, with blackouts among them, and with their table in
  place of each line that reads just `[scores]` for them. The preview has the same text, with the
  same numbers. Drawing it on the screen is only tested.
- **Numbering only adds to a copy,** and adds nothing while it's off. Switching it changes nothing
  else in the report, and the flags and the copies that are held back are the same either way. What
  it adds, and where, is only tested, as are the editor's numbers.
- **Each copy goes in its own bidder's file,** and an export's folder appears only once every clear
  copy is in it. Making a file's name from the bidder's name is only tested, and so is that no two
  bidders get the same one. If they did, the export would fail and overwrite nothing.
- **No copy is written while it shows another bidder's term without an exception** for that term,
  that place and that reader. This goes from the characters of the report and of that reader's
  tables, for a term that starts a word, in any case and with any spacing or punctuation. A figure
  or a short name has to end a word too. It includes a term that's partly hidden, or that has hidden
  text in its middle. A term's other forms need that reader to have an exception too, for any of the
  same firm's terms at a place that takes them in. Nothing but such a match, or the lack of a
  winner, holds a copy back. In a copy that has a table, tracing a match back to its place in the
  report is only tested. Working out the other forms is only tested, and so is that a term's own sum
  isn't a second flag. Beyond ASCII, which characters are letters and what each is compared as are
  only tested, as is which words divide without a space, as in "AcmeLtd".
- **An exception stays on its own words, for its own reader.** It moves with them through any edit.
  It lapses if the flagged characters are edited, if its reader could then see more or less of them,
  or if its term or its reader is removed. Where a name runs on into a longer word, the rest of that
  word counts as flagged characters. Finding where that word ends is only tested. One at a
  `[scores]` line lapses if its reader's table changes, though telling which those are is only
  tested. Only granting an exception makes one, though undo and redo bring back those that a version
  had. A reader is granted only the same firm's terms inside the chosen places that are open for
  that reader. Which places and readers the dialog chooses is only tested.
- **Typing inherits a restriction.** Unless you choose a mark first, new text is hidden from anyone
  who can't read what it replaces, the character on either side, or what you've just deleted, even
  if that text's bidder has since been removed. Whatever you choose, text between two restricted
  characters reaches nobody who can read neither. Nor does typed text reach anyone outside the mark
  that you chose, until you move the cursor, choose again, undo or redo.
- **Editing reveals nothing.** Typing, deleting and pasting leave the marks on all other text alone.
  Cut, copied and pasted text never loses a restriction that it had when it was copied. Marking
  changes only the selection. Hiding a term widens no mark, and leaves alone what its readers can't
  see. That Ctrl-D hides the flag at the cursor, from that flag's readers, is only tested.
- **Undo and redo give back an earlier version exactly,** with its marks, bidders, sheet,
  numbering and exceptions. How many keys make one step, and putting back the cursor and who you
  were typing for, are only tested.
- **Changing the bidders reveals nothing.** A new bidder can read only public text, removing one
  changes nothing in what any other reader may read, and a renamed one keeps all its terms, apart
  from any that its new name repeats. Telling which those are is only tested.
- **A term stays listed** through typing, deleting, pasting, marking and exceptions. Removing one
  term removes no other. That an undo or a redo names what it changes in the list is only tested.
- **A saved report reopens as the same report,** with the same text, marks, bidders, terms,
  exceptions, sheet, award and numbering. This is about the text that's written to the file. That
  the disk gives it back is only tested.
- **A save replaces only a file that it found as this run had read or written it,** and a save that
  fails doesn't count as one. Noticing a change that's made during the save is only tested.

## What's only tested
Which edit each key leads to, and everything that's drawn. The flags are proved to be worked out
afresh after every change, but that they agree with what the export decides is only tested. So are
splitting a pasted list into terms, refusing a damaged file, rescuing unsaved work, and leaving
earlier exports and rescues alone. Saving and exporting are tested on a failing disk, with a power
cut, and with two runs at once.

Some things are checked as the program runs, and a failure abandons that key: that an edit lies
inside the text, that a mark is for a listed bidder, that a new exception is for a listed term, and
that a sheet has a column for each bidder.

The whole report is searched after each edit. With ten bidders and over a hundred pages, as in
test/large.py, that takes about 50 ms a key. With twelve who each have a table, as in
test/large_sheet.py, it takes about 90.
