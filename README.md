# One Report, Several Readers

This is a terminal editor for a tender evaluation report. A council's panel writes one report that
compares the firms that bid for a contract, and then owes each firm its own feedback, without the
others' secrets.

You mark each passage as public, panel only or for one bidder, and you list each firm's *terms*,
which are its names and its confidential figures. The editor flags a term wherever the wrong reader
could see it. It previews the report as any reader, and exports a blacked-out text file for each
bidder.

**Send only the exported files.** The report's own file has everything in it. The editor finds only
the terms that you list, so read each preview for anything that gives a firm away in other words.

## From a new report to its copies
Build the program, and name a file that doesn't exist yet:

    stet build
    tmp/main roof.json

1. Press Ctrl-T to list the bidders. Press `b`, type `Acme` and press Enter.
2. Press `t`, type `£1,250,000` and press Enter, to list Acme's price as a term.
3. Press `b`, type `Birch` and press Enter. Then press Escape.
4. Type `Acme won, at £1,250,000.` and press Enter. That line is public, so the bar at the top shows
   two flags that hold back Birch's copy.
5. Press Ctrl-K and then `2`, to write for Birch alone. Type `Your method was thin.`
6. Press Ctrl-N to go to the first flag. Everyone should be told who won, so press Ctrl-O to make an
   exception, type `The winner` as the reason, and press Enter.
7. Press Ctrl-N to go to the price, and Ctrl-D to hide it from all but Acme and the panel.
8. Press Ctrl-R and then `2` to read the report as Birch will. Left and Right change the reader, and
   Escape goes back.
9. Press Ctrl-E and then Enter to export. Press Ctrl-S to save the report, and Ctrl-Q to quit.

Now `copies/export-1/Acme.txt` has:

    Acme won, at £1,250,000.
    ████████

And `copies/export-1/Birch.txt` has:

    Acme won, at £████████.
    Your method was thin.

To export somewhere other than `./copies`, start the program with `--copies FOLDER`. For a longer
report with three flags to deal with, open `examples/library-roof.json`.

## Keys
| Key | What it does |
|-|-|
| Shift-arrows, Ctrl-W, Ctrl-A | Select text, the paragraph or everything |
| Ctrl-K | Mark the selection, or what you type next: `o` public (open), `p` panel only, `1`–`9` a bidder |
| Ctrl-T | List the bidders, with their names and figures. A pasted list gives a term for each line or cell |
| Ctrl-L | Open the score sheet |
| Ctrl-N, Ctrl-P | Go to the next flag, or the previous one |
| Ctrl-D, Ctrl-O | Hide the flagged term, or make an exception for it |
| Ctrl-F | List all flags and exceptions, and withdraw exceptions |
| Ctrl-B | Turn paragraph numbers on or off |
| Ctrl-R | Read the report as the public, the panel or a bidder |
| Ctrl-E | Export |
| Ctrl-X, Ctrl-C, Ctrl-V | Cut, copy and paste, keeping the marks |
| Ctrl-Z, Ctrl-Y | Undo and redo |
| Ctrl-S, Ctrl-Q, Ctrl-G | Save, quit and help |

## Marking, typing and pasting
Ctrl-K marks the selection. With nothing selected, it chooses who you're typing for, until you move
the cursor. Otherwise, what you type is as restricted as the characters on both sides of it, and as
anything that it replaces or that you've just deleted there. So text at the edge of a restricted
passage joins it, and text between two bidders' passages is panel only.

Ctrl-V keeps one bidder's text for that bidder, even between two other bidders' passages, unless the
characters on both sides have the same restricted mark, something is selected, or you've chosen a
mark. Then, like any other pasted text, it also takes on the restriction that typing there would
get. Whenever some of it is left with fewer readers, the message line warns you and names its new
mark.

## Terms
A term is flagged whatever its case, spacing and punctuation, even if it's partly hidden or has
hidden text in its middle. It has to start a word. A figure, or a name of under four letters, has to
end one too, but a longer name may run on, as "Acme" does in "acmeroofing.com".

A term is also flagged with "and" for "&" or "&" for "and", and so is each sum of 1,000 or more in
it, without its currency or its pence. So "GBP 90,000.50" is flagged in "£90,000". **Other forms
have to be listed too,** such as "£1.25m", "BTs", or "Limited" for "Ltd".

## Flags
A bidder's copy is held back while it has an open flag. You close one by changing the text, by
hiding the term or by making an exception.

Several flags can start at one place. The one that you go to, by Ctrl-F, Ctrl-N or Ctrl-P, is the
one that's described and that Ctrl-D and Ctrl-O act on, until you move the cursor or change the
report. Ctrl-N stops at each open one, longest first. From a preview, it goes to one that's open for
that reader.

### Hiding a term
Ctrl-D hides the flagged text, the letters and digits that run on from either end of it, and the
rest of its number. A comma or a point between two digits doesn't end a number. **It goes no
further,** so "acmeroofing.com" becomes "████████.com", "£90,000.50" becomes "£████████", and
"Acme-Roofing" becomes "████████-Roofing". Read what's left beside the blackout.

### Making an exception
Ctrl-O lets the readers that you choose see a term, here or wherever they see it now. Each exception
is for one term, one place and one reader, and it ends if its words are edited.

For "Acme" in "Acmeroofing", those words include the "roofing". **Typing more letters straight after
them doesn't end it.** For "£250,000" in "£1,250,000", they include the "1,", and making that number
longer does end it.

## The score sheet
Ctrl-L opens the sheet, with a row for each criterion and a column for each bidder. Put `[scores]`
on a line by itself in the report, and each loser's copy has its own scores there, beside the
winner's:

    Criterion    Weight  Out of  Yours  Winner
    Menus        45%     10      7.5    9
    Food safety  20%     5       3      4.5
    Price        35%     30      27.48  26.58
    Total        100%    100     77.81  89.51

A blackout sets `[scores]` apart as a line break does, whatever it hides, and the copy gets a line
break between the two. So a reader has a table even if the break beside it is in another's feedback.

The winner gets just its own, and an excluded bidder gets "Your tender was excluded." The public's
preview has no scores, and the panel's has those of each bidder that isn't excluded. There's a
report to try this on:

    tmp/main examples/school-meals.json

1. Ctrl-E shows three copies held back, since there's no winner. Escape goes back.
2. Ctrl-L and then `w` names Aster the winner.
3. Escape, Ctrl-R and then 2 shows Bramley's copy, with the table above.

| Key in the sheet | What it does |
|-|-|
| Arrows | Choose a score. Its bidder and its criterion are named below the sheet |
| A number, or Enter | Type the score, or edit it. It's from 0 to the top score, with two decimals at most |
| Delete | Make the score blank |
| `a`, `c`, `d` | Add a criterion, change it or remove it. Its weight and top score are from 1 to 100 |
| `x` | Exclude the bidder, or put it back |
| `w` | Name the bidder as the winner |
| Escape | Go back to the editor, where Ctrl-Z undoes each change |

A total is the sum of score ÷ top score × weight, rounded to two decimals, halves up. An award needs
weights that add up to 100, every score of each bidder that isn't excluded, and the highest total or
a share of it. It ends as soon as a change would have it refused, and then has to be made again.

A rival's term in a table is flagged at the `[scores]` line, and the preview shows where it is.
Change it in the sheet, or make an exception, which lasts until that reader's table changes.

## Paragraph numbers
Ctrl-B turns numbering on or off, so that a bidder can cite a paragraph. It's saved with the report.
Each line that isn't blank gets a number, in the editor's margin and at the start of the line in
every preview and copy. A table is one paragraph, with its number on a line above it. The numbers
aren't text, so they can't be edited, and are never flagged.

**Look up a bidder's number in that bidder's preview** (Ctrl-R), or in the file that it was sent if
you've edited the report since. Each copy counts its own lines, and a blackout is on one line
however many paragraphs it hides. Otherwise, a gap in the numbers would tell how many:

    The editor and Acme's copy    Birch's copy
    1. Results                    1. Results
    2. Your price was low.        2. ████████
    3. Your method was sound.     3. End
    4. End

## What's proved
The compiler proves these rules for every report, whenever the operation finishes. It isn't proved
that the program never panics. The gaps that several rules share are under "What's only tested".

### Copies
- **Hidden text leaves only a blackout.** Swap a passage that's hidden from a bidder for any other
  hidden passage, of any length, and that bidder's copy is the same, byte for byte. That holds with
  tables and paragraph numbers too.
- **A copy has nothing of another loser's scores.** Change that loser's scores, or exclude it, and
  while the award stands, the copy is the same, byte for byte. Renaming or removing it is only
  tested.
- **Nothing readable is lost.** White space and paragraph numbers aside, a copy has exactly the
  characters that its reader may read, in order, with blackouts among them. For a copy with a
  `[scores]` line, that's only tested.
- **A preview has the same text as the copy,** with the same tables and numbers.
- **Numbering only adds to a copy,** and adds nothing while it's off. Switching it changes nothing
  else in the report, nor the flags, nor which copies are held back. What it adds, and where, is
  only tested.
- **Each copy goes in its own bidder's file.** An export's folder appears only once it has every
  copy that isn't held back. Choosing a different file name for each bidder is only tested. If two
  were the same, the export would fail and overwrite nothing.

### Terms and exceptions
- **No copy is written while it shows another bidder's term,** unless there's an exception for that
  term, that place and that reader. The term may be in a table, be partly hidden, or have hidden
  text in its middle. Case, spacing and punctuation don't matter, but it has to start a word. A
  figure, or a name of under four letters, has to end one too.
- **The same goes for a term's other forms,** except that one inside another of that firm's terms
  can share its exception. Working out the other forms is only tested.
- **Nothing else holds a copy back,** apart from a table that's waiting for a winner.
- **An exception stays on its own words, for its own reader,** as the text around them is edited. It
  ends if those words are edited, if its reader could see more or less of them, or if its term or
  its reader is removed. Those words include the rest of a name's word or a figure's number, and how
  far a name runs on is only tested. An exception at a `[scores]` line ends if its reader's table
  changes.
- **Only you make an exception,** though undo and redo can bring one back. It covers only that
  firm's terms, inside the places that you chose, for readers who were flagged there.
- **A term stays listed** through typing, deleting, pasting, marking and exceptions. Removing one
  term removes no other. A renamed bidder keeps its terms, apart from any that its new name repeats.

### Scores
- **A total is the exact sum,** rounded once to two decimals, halves up. No score is above its top
  score.
- **A winner always has the highest rounded total,** or shares it, among bidders that aren't
  excluded. It isn't excluded itself, the weights add up to 100, and none of those bidders has a
  blank score. An award is refused only if one of these fails. It ends just when one does, or when
  the winner is removed. No other change to the sheet names a winner.
- **With no winner, a copy that would have a table isn't written.**
- **The other bidders keep their scores** when one is added or removed.

### Editing and saving
- **Typing inherits a restriction.** Unless you choose a mark first, typed text is hidden from
  anyone who can't read what it replaces, the character on either side, or what you've just deleted
  there. Ctrl-V doesn't take on the mark of what you've just deleted.
- **Typing stays within the mark that you choose.** It reaches nobody outside that mark, until you
  move the cursor, choose again, undo or redo. Whatever you choose, text that's typed between two
  restricted characters reaches nobody who can read neither.
- **Ctrl-V keeps a bidder's text for that bidder,** where "Marking, typing and pasting" says so. If
  pasted text loses a reader, its new mark is passed on for the warning. Showing that is only
  tested.
- **Editing reveals nothing.** Typing, deleting and pasting leave the marks on all other text alone.
  What Ctrl-V pastes keeps any restriction that it had when you cut or copied it. Marking changes
  only the selection. Hiding a term shows it to nobody new, and leaves alone what the flag's readers
  can't see.
- **Changing the bidders reveals nothing.** A new bidder can read only public text, and removing one
  doesn't change what any other reader may read.
- **Undo and redo give back an earlier version exactly,** with its text, marks, bidders, terms,
  exceptions, sheet, award and numbering.
- **A saved report reopens with all of those the same,** if the disk gives back what was written.
- **A save doesn't overwrite someone else's.** It goes ahead only if the file is missing, or is as
  this run read or wrote it. A save that fails doesn't count as one. Noticing a change that's made
  during the save is only tested.

## What's only tested
- **Keys and the screen.** Tests check which edit each key leads to, including the flag and the
  readers that Ctrl-D and Ctrl-O act on. They check what's drawn, including previews, the editor's
  numbers and messages. They also check how many keys make one undo, and where it leaves the cursor
  and who you're typing for.
- **The flags that you see.** They're proved to be worked out afresh after every change, but only
  tests show that they agree with what the export decides.
- **Tables.** Tests check that the reader's table takes the place of each `[scores]` line, how it's
  laid out, and which column has whose scores. They also check that a term in a copy with a table is
  traced back to its place in the report, and which exceptions count as being at a `[scores]` line.
- **Words.** Tests check which characters beyond ASCII are letters, and what each is compared as.
  They check where a word ends without a space, as in "AcmeLtd", how far a name runs on, and how far
  Ctrl-D reaches. They also check whether one term repeats another, and that a term's own sum isn't
  a second flag.
- **Entries.** Tests check that what you type in the sheet is read and put in the right place, and
  that a pasted list is split into terms.
- **Files.** Tests check that a damaged file is refused, that unsaved work is rescued, and that
  earlier exports and rescues are left alone. Saving and exporting are tested on a failing disk,
  with a power cut, and with two runs at once.

Some things are checked as the program runs, and a failure abandons that key. It checks that an edit
lies inside the text, that a mark is for a listed bidder, that a new exception is for a listed term,
that a sheet has a column for each bidder, and that a numbered copy has the start of each table.

To run the proofs and the tests, use `stet prove` and `stet test --scripts`.

## Speed
The whole report is searched after each edit. With ten bidders and over a hundred pages, as in
test/large.py, that takes about 50 ms a key. With twelve who each have a table, as in
test/large_sheet.py, it takes about 90.
