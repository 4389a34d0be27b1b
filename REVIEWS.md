# Reviews

## 2027-01-07, at e269045
**No bug found.** All of this was tried in the built program, on a pseudo-terminal.

- **Copies:** 150 generated reports, with blackouts, odd white space and split or repeated `[scores]`
  lines, numbered and not. All three copies of each matched an independent model, byte for byte.
- **Keys:** 75 runs of 1,800 random keys and pastes, with resizing down to one row or column. Nothing
  panicked, and each report was the same after saving and reopening.
- **Text:** other spellings of terms, a term twice, an excepted term pasted elsewhere, a bidder added
  after an exception, odd scores, and bidders named "../x" or with a name too long for a file.
- **Files:** cut short, empty, or with a repeated, missing or unknown field; reached through a link;
  saved and exported by two runs at once; and signals and a closed terminal with work unsaved.
- **Size:** a paste of 2.6 million characters, 24 bidders, and 100 pages as one paragraph or with
  1,800 excepted names. In those 100 pages a key took about 0.1 s at most, but 1.6 s once 6,000
  terms were listed.

### For the owner to decide
README.md or NOTES.md allows each of these, so none counts as a bug. Each was seen, and could hurt.
The bidders are Acme and Birch.

1. **A figure or a name in slightly other words goes out unflagged.** Should any of these be flagged?

   | Acme lists | Birch's copy goes out with |
   |-|-|
   | £950 per day | £950 a day, or £950.00 per day |
   | £950.00 per day | £950 per day |
   | £1,250,000 | £1.25m |
   | EUR 90.000 net | 90.000 |
   | Zenith Ltd | Zenith |
   | Zenith, QuickSeal (entered as one line) | QuickSeal |
   | Hale & Webb & Co | Hale & Webb and Co |
   | BT | BTs |

2. **A cited number can mean another paragraph in the editor.** With the lines "Results", "Low.",
   "Sound." and "End", and the middle two marked for Acme, "End" is 4 in the editor and 3 in Birch's
   copy. This is the open question in NOTES.md. One paragraph is enough if Enter was pressed inside
   it: type "Results", Enter, Ctrl-K `1`, "Low.", Enter, Ctrl-K `o`, "Next steps", and Birch gets
   "2. ████████Next steps", where the editor has "Next steps" as 3.
3. **The same Enter costs Birch its table.** Type `[scores]` in place of "Next steps", and Birch's copy
   goes out with "████████[scores]". The export's dialog warns of a missing table, but on a screen of
   80 by 24 with 24 bidders, that warning is below what the dialog first shows.
4. **Ctrl-V can publish what's now restricted.** Copy a public line, mark it panel only, and paste at
   the end of other public text: every bidder gets it. And a public "77" that's pasted where Acme's
   "55" has just been deleted is public, though typing it would have been for Acme. So is a typed
   "77", after Left and then Right.
5. **Ctrl-D can leave part of the secret.** "acmeroofing.com" becomes "████████roofing.com". With
   "£90,000.50 a year" listed, "£90,000.50" becomes "£████████.50". Both copies then go out.
6. **An exception for a name lasts when its word grows.** Allow "Acme", and type "roofing.com" straight
   after it, or make public a "roofing.com" that was hidden there. Birch gets "Acmeroofing.com" with
   no new flag.
7. **Removing a bidder frees its terms.** Remove Acme, as when it withdraws, and the public "Acme bid
   £90,000" goes to all the others. The dialog does warn of it.
8. **Rounding can make a tie that the loser's table contradicts.** With weights of 1 and 99, both out
   of 100, Acme scores 50 and 50, and Birch 50.4 and 50. Both totals are 50.00, so Acme can be named
   the winner. Birch's table then shows it ahead on one criterion and level on the other.
