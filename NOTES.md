# Notes

## Open questions about the spec
None.

## Rules that must always hold
A copy here is the whole of it, with any tables and paragraph numbers.

1. A bidder's copy has nothing of the text that's hidden from that bidder. It's the same whatever
   its blackouts hide and however much, line breaks included.
2. A bidder gets every word that's public or marked for that bidder, just as the preview showed it,
   and with the same numbers.
3. What I type inside a restricted passage is restricted too.
4. No copy goes out showing another bidder's listed term, in any of its forms, unless I made an
   exception for it. A paragraph's number is never a term, nor part of one.
5. An exception is only ever for the flag that I chose, and what that takes in. It ends when the
   number around its figure is edited or marked differently.
6. No hidden text reaches a new reader unless I mark it so: not by moving or pasting it, by Ctrl-D,
   by saving and reopening, or by changing the list of bidders.
7. What Ctrl-V pastes loses no reader without my being told.
8. A term never leaves the list without my removing it or being told.
9. No bidder sees another's scores unless I named that one the winner, and it still has the highest
   total. So a copy tells nothing of any other loser's scores, nor of its reader's rank among them.
10. Numbering only adds numbers to a copy, and only while it's on. Switching it changes nothing in
    the report's text, marks, exceptions or flags, nor which copies are held back.
11. Saving or exporting never destroys somebody's work.

## Other rules that a user would notice

### Marks and typing
- Every blackout is the same eight blocks. Hidden passages with only white space between them share
  one, so that they can't be counted.
- Text that's typed straight after a deletion takes the deleted text's restriction only until the
  cursor moves. A key that moves neither the cursor nor the selection, such as Escape, ends neither
  that nor a mark that's been chosen.
- A choice of public also ends when something is deleted. If an edit leaves a choice of one bidder
  inside another's passage, the text is panel only.
- A paste from outside the editor counts as typing. Its control characters are dropped, except tabs
  and line breaks.
- The clipboard doesn't follow a later mark: text that's copied while it's public is pasted as
  public.
- Ctrl-V marks each character on its own. So if a bidder's paragraph is cut with a public line
  break, the paragraph may stay that bidder's while the break is restricted, with a warning. There's
  one too for text whose bidder has since been removed, which is pasted as panel only.

### Bidders and their terms
- A bidder's name is always one of its terms, and a former name stays listed after a rename.
- Two firms' names can't differ only in case, accents, spacing or punctuation, and a file that has
  both is refused. That goes for "й" and "и", and for the vowel signs of Indian scripts.
- A term needs a letter or a digit. It counts as already listed if the firm has one with the same
  letters and digits, and with all its other forms. So "Birch & Sons" can be added to "Birch Sons",
  and outlasts a rename to it.
- Of a list that's pasted into "Add term", the lines and cells with no letter or digit, or that the
  firm already lists, are skipped. If that's all of them, the entry is refused. One undo takes them
  all back. A paste into a bidder's name is one name.
- A removed bidder's passages become panel only, its terms are no longer flagged, and its scores go.
  The dialog warns of that.

### What's flagged
- A match ignores accents. A name that may run on is flagged in ordinary words too, as "Capita" is
  in "capital".
- A term's final ".00" is ignored, and a figure isn't found inside a longer run of digits. Figures
  aren't compared as numbers, and a comma starts a word, so "£250,000" is flagged in "£1,250,000".
- A sum is a number of 1,000 or more that has thousands commas, or has a currency sign, or the word
  GBP, EUR or USD in any case, just before or after it, spaces aside. Beside a currency, "90 000"
  and "8200,50" are numbers too. A point always starts the decimals, so "EUR 90.000" has no sum in
  it.
- A term's other forms have every "&" written as "and", every word "and" written as "&", or both at
  once. Punctuation is ignored, so "Hale and Webb" is flagged in "Hale Webb" too.
- A term's other forms aren't shown on the list. Their flags and exceptions go by the listed term.
  One that's inside another flag for the same firm and reader isn't a second flag.
- A term that two firms both list is flagged in both their copies.
- A flag that only the public could see holds back no copy, since there's no public export.

### Visiting a flag, and hiding its term
- Until a flag is gone to, the one that's described is the one that the cursor is on or just after:
  an open one first, and then the longest. If that starts at the cursor, Ctrl-N and Ctrl-P go on
  from it. A table's flags are visited by the length of what's flagged in it, longest first.
- The line that explains a flag is cut after three rows. Ctrl-F shows more.
- Ctrl-D hides a term from readers who have an exception too. What runs on from the term is hidden
  with it whatever its mark, if one of the flag's readers can see it. In a script with no spaces,
  that's everything up to the next punctuation.
- Ctrl-D's message names the term's firm only if that firm can read all that was just hidden.

### Exceptions
- An exception needs a reason, which is saved with the report. The author can grant many at once,
  but none covers text that's written later.
- It covers the same firm's shorter terms inside the flagged one, for the readers who see that one
  there. Those shorter terms are listed, and withdrawn, on their own.
- One for a term "wherever they see it now" takes in all its forms. One for a sum that's flagged by
  itself takes in only that sum.
- It lapses if its text is marked differently, even if its reader sees the same.
- The rest of a name's word is judged as it stands before each edit, so typing "s" after an allowed
  "Acme" and deleting it again ends the exception.
- The rest of a figure's number counts however it's marked, and a space ends a number. A stray digit
  against a figure that stood alone doesn't end its exception, since "£950" isn't flagged in
  "£9500".

### The score sheet
- A criterion's name can't be blank, or have a tab or another control character. Two criteria may
  have the same name. Removing one removes its scores.
- A score is written in digits, with a point for any decimals, so "7.500" and "7,5" are refused. A
  weight may end in "%".
- Until a bidder has all its scores, its total is that of the ones it has. In the panel's table, a
  blank score is an empty cell. The "Total" row has the weights' real sum.
- An award's refusal gives one reason: that the bidder is excluded, or else the weights, or else the
  first blank score, or else a bidder with a higher total. A new award replaces the last.
- Each score is its own change. So one that puts a loser ahead ends the award, even if the next
  would put it behind again.
- An entry that leaves the sheet as it was isn't a change, and leaves nothing to undo.

### Tables in a copy
- `[scores]` counts as a line for a reader if they can read all of it, and on each side only white
  space separates it from a line break, a blackout or an end of the text. The table takes the place
  of that white space too. There may be several such lines. Blocks that are typed aren't a blackout.
- White space inside the brackets is ignored too, so `[ scores ]` gets the table. `[Scores]`
  doesn't.
- With no winner, a bidder's preview shows the `[scores]` line as it's written, numbered like any
  other text and with no line breaks of its own. The bar at the top says "no winner" for each copy
  that this holds back. The public and the panel have their tables with or without one.
- A term that runs from a table into the text beside it is flagged too, and counts as the table's.
  The word "scores" isn't searched in a line that's replaced.
- A term that's in one table twice is one flag. Its exception allows that term, in any of its forms,
  anywhere in that table.
- An exception for a term in a table covers the same firm's shorter terms only if each place where
  that table has them is inside the flagged one. Once it has lapsed, putting the table back as it
  was doesn't restore it, though an undo does.

### Paragraph numbers
- A hidden line break ends no paragraph, and a line with a blackout has a number even if all that it
  hides is white space. The editor's numbers are the panel's.
- White space is Unicode's, so a line of no-break spaces has no number. One with a zero-width
  character, which the editor shows as "·", has one.
- Ctrl-B works in the editor, and not in a preview, the sheet or a dialog. It leaves the cursor, the
  selection and who you're typing for as they were.

### Undo
- An undo or a redo that changes the bidders or their terms names the change on the message line.
  That stays through further undos and redos, until another such change or another key. A long list
  of terms is counted, and cut short.
- One that changes the sheet or the award says so too, after any news of the list of bidders, which
  it doesn't clear.

### Files
- A copy that's held back doesn't hold up the others, and the author is told which are missing.
- Each export makes a new numbered folder. It exports what's on the screen, and doesn't save the
  report.
- A copy's file is named after its bidder, with hyphens for spaces and punctuation. A final ".00"
  stays. A name that's too long for a file is cut, and ends in a hash of the whole name.
- After any failed or refused save, or a signal or a hang-up with work unsaved, the work goes to a
  new file in `./rescued`.
- A new report's file, and a rescued one, can be read only by its owner. Exported copies get the
  usual permissions, so that they can be handed on.
- A file that isn't wholly a valid report is refused and left alone.
