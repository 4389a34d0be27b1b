# Reviews

## 2027-01-07, at e269045
**No bug found.** All of this was tried in the built program, on a pseudo-terminal.

- **Copies:** 150 generated reports, with blackouts, odd white space and split or repeated `[scores]`
  lines, numbered and not. All three copies of each matched an independent model, byte for byte.
- **Keys:** 75 runs of 1,800 random keys and pastes, with resizing down to one row or column. Nothing
  panicked, and each report was the same after saving and reopening.
- **Text:** other spellings of terms, a term twice, an excepted term pasted elsewhere, a bidder added
  after an exception, odd scores, and bidders named "../x" or with a name too long for a file.
- **Files:** cut short, empty, or with a repeated, missing or unknown field; reached through a link;
  saved and exported by two runs at once; and signals and a closed terminal with work unsaved.
- **Size:** a paste of 2.6 million characters, 24 bidders, and 100 pages as one paragraph or with
  1,800 excepted names. In those 100 pages a key took about 0.1 s at most, but 1.6 s once 6,000
  terms were listed.

### For the owner to decide
README.md or NOTES.md allows each of these, so none counts as a bug. Each was seen, and could hurt.
The bidders are Acme and Birch.

1. **A figure or a name in slightly other words goes out unflagged.** Should any of these be flagged?

   | Acme lists | Birch's copy goes out with |
   |-|-|
   | £950 per day | £950 a day, or £950.00 per day |
   | £950.00 per day | £950 per day |
   | £1,250,000 | £1.25m |
   | EUR 90.000 net | 90.000 |
   | Zenith Ltd | Zenith |
   | Zenith, QuickSeal (entered as one line) | QuickSeal |
   | Hale & Webb & Co | Hale & Webb and Co |
   | BT | BTs |

2. **A cited number can mean another paragraph in the editor.** With the lines "Results", "Low.",
   "Sound." and "End", and the middle two marked for Acme, "End" is 4 in the editor and 3 in Birch's
   copy. This is the open question in NOTES.md. One paragraph is enough if Enter was pressed inside
   it: type "Results", Enter, Ctrl-K `1`, "Low.", Enter, Ctrl-K `o`, "Next steps", and Birch gets
   "2. ████████Next steps", where the editor has "Next steps" as 3.
3. **The same Enter costs Birch its table.** Type `[scores]` in place of "Next steps", and Birch's copy
   goes out with "████████[scores]". The export's dialog warns of a missing table, but on a screen of
   80 by 24 with 24 bidders, that warning is below what the dialog first shows.
4. **Ctrl-V can publish what's now restricted.** Copy a public line, mark it panel only, and paste at
   the end of other public text: every bidder gets it. And a public "77" that's pasted where Acme's
   "55" has just been deleted is public, though typing it would have been for Acme. So is a typed
   "77", after Left and then Right.
5. **Ctrl-D can leave part of the secret.** "acmeroofing.com" becomes "████████roofing.com". With
   "£90,000.50 a year" listed, "£90,000.50" becomes "£████████.50". Both copies then go out.
6. **An exception for a name lasts when its word grows.** Allow "Acme", and type "roofing.com" straight
   after it, or make public a "roofing.com" that was hidden there. Birch gets "Acmeroofing.com" with
   no new flag.
7. **Removing a bidder frees its terms.** Remove Acme, as when it withdraws, and the public "Acme bid
   £90,000" goes to all the others. The dialog does warn of it.
8. **Rounding can make a tie that the loser's table contradicts.** With weights of 1 and 99, both out
   of 100, Acme scores 50 and 50, and Birch 50.4 and 50. Both totals are 50.00, so Acme can be named
   the winner. Birch's table then shows it ahead on one criterion and level on the other.

## 2027-01-07, at 4c17940
**One bug found.** This review looked where the one above didn't, also in the built program.

- **What each key does:** 300 runs of 150 random keys that type, select, delete, mark, cut and paste,
  some followed by undoing or redoing everything. Each saved report matched an independent model.
- **The sheet, by its keys:** 200 runs that add, change and remove criteria, scores and bidders, and
  exclude and award. Each saved sheet and exported table matched a model with exact fractions.
- **Flags:** several at one place, and exceptions through undo and through edits beside them.
- **Pastes:** arriving slowly, cut inside a character, in Latin-1, and with control characters.
- **Files:** a report's owner and permissions through a save, a missing folder, and `--copies` as a
  file, a link, "." or a name that isn't UTF-8. As root, a read-only report couldn't be judged.
- **Size:** 69,300 exceptions, for 12 bidders in 100 pages, were granted and saved in 5 s.

### Bug: choose one of two flags at the same place, and the exception goes to the other
**Input.** The text is the public line `[scores]`. Acme lists "QuickSeal", Birch lists "£7,500", and
Cedar lists nothing. The one criterion is "Use of QuickSeal" (100%, out of 10). Acme scores 9 and is
the winner, Birch 7 and Cedar 7.5. Ctrl-F lists two flags:

    !  “QuickSeal” (Acme) in the table is shown to Public, Birch, Cedar
    !  “£7,500” (Birch) in the table is shown to Cedar

The second is a false alarm, from Cedar's total of 75.00. Press Down and Enter ("Go there"), then
Ctrl-O, type a reason and press Enter. Then export.

**The right answer.** The exception is for "£7,500" and Cedar, since that's the flag that was chosen.
Birch's and Cedar's copies stay held back, since SPEC.md lets a rival's term out only by an explicit
exception.

**What it did.** It allowed "QuickSeal" for Public, Birch and Cedar, and left "£7,500" open. Birch's
copy went out with Acme's "QuickSeal". The message line and the dialog do name "QuickSeal", but an
author who notices can't get to the other flag: Ctrl-F, Ctrl-N, Ctrl-P and every place on the line
lead to the first, for as long as it's open for anyone.

It happens outside tables too:
- Acme lists "Acme QuickSeal", and the public text is "Acme QuickSeal won." Choose “Acme” in Ctrl-F,
  and make an exception. It's for "Acme QuickSeal", and Birch's copy goes out with the product's name.
- Acme and Birch both list "Dorset Scaffolding", which is in the public text, and Cedar is a third
  bidder. Acme's copy is held back by Birch's flag. Choosing that in Ctrl-F, or pressing Ctrl-N in
  Acme's preview, leads to Acme's own flag, whose dialog doesn't offer Acme. It still does once that
  flag is allowed for Birch. So Acme can't be given its exception while the public and Cedar have none.

### For the owner to decide
README.md or NOTES.md allows each of these, so none counts as a bug. Each was seen, and could hurt.
The numbers go on from the list above.

9. **An exception for a false alarm can come to cover the real figure.** Acme lists "£250,000", which
   is flagged in "Budget £1,250,000". Allow it, and later delete the "1,": Birch gets "£250,000" with
   no new flag. The same goes for "£950", allowed in "£950,000", once ",000" is deleted.
10. **Moving a bidder's feedback can take it from that bidder.** Cut Birch's paragraph, and paste it at
    the start of Acme's to change their order. It becomes panel only, with no warning, and Birch's
    copy is exported without it. Likewise Ctrl-A, Ctrl-C and Ctrl-V, in a public text with one passage
    for Acme, makes all of it Acme's. The help says that these keys keep the marks.
11. **Undo can let a term out with little or nothing said.** Withdraw an exception that's off the
    screen, type a letter, and press Ctrl-Z twice: the exception is back, with no message, and the copy
    goes out. Or list "QuickSeal" and then "£90,000", type a letter, and press Ctrl-Z three times. Both
    are unlisted, but the message that's left names only "QuickSeal".
12. **A row that's pasted as a bidder's name leaves the name unlisted.** Paste "Cedar", a tab and
    "£90,000" into "Add bidder". "Cedar bid low." then goes to everyone, and the price is in the name of
    Cedar's file. The same paste into "Add term" gives two terms.
13. **More forms go out unflagged,** to add to item 1: "ISGConstruction" for "ISG", "UKAcme" for
    "Acme", and "12.50%" for "12.5%".
