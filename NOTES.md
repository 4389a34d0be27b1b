# Notes

## Open questions about the spec
None.

## Rules that must always hold
1. A bidder's copy has nothing of the text that's hidden from that bidder.
2. A blackout doesn't tell the reader how much it hides.
3. A bidder gets every word that's public or marked for that bidder, just as the preview showed it.
4. What I type inside a restricted passage is restricted too.
5. No copy goes out showing another bidder's listed term, in any of its forms, unless I made an
   exception for it. A paragraph's number is never a term, nor part of one.
6. No hidden text reaches a new reader unless I mark it so: not by moving it, by saving and
   reopening, or by changing the list of bidders.
7. Saving or exporting never destroys somebody's work.
8. A term never leaves the list without my removing it or being told.
9. A copy tells its reader nothing of any other loser's scores, nor of its own rank among the losers.
10. No bidder sees another's scores unless I named that one the winner, and it still has the highest
    total.
11. Every rule about a copy's text holds for a copy with a table in it.
12. With numbering off, a copy has no numbers. Numbering only adds them, and changes nothing else.
13. Turning numbering on or off changes nothing in the report's text, marks or exceptions, nor in
    its flags or which copies are held back.
14. A bidder's copy has the numbers that its preview showed.
15. An exception is only ever for the flag that I chose, and what that takes in. It ends when the
    number around its figure is edited or marked differently.
16. Ctrl-D shows nothing to a new reader.
17. What Ctrl-V pastes gains no reader, and loses none without my being told.
18. A bidder's copy is the same whatever its blackouts hide, line breaks included.

## Other rules that a user would notice
- Every blackout is the same eight blocks. Hidden passages with only white space between them share
  one, so that they can't be counted.
- The edge of a restricted passage is inside it, unless the author chooses otherwise before typing.
- Text typed between two different bidders' passages is panel only.
- Text typed straight after a deletion is as restricted as what was deleted, until the cursor moves.
- A mark that's chosen with nothing selected lasts until the cursor moves. A choice of public also
  ends when something is deleted. If an edit leaves a choice of one bidder inside another's passage,
  the text is panel only.
- A key that moves neither the cursor nor the selection, such as Escape, ends neither of those.
- A paste from outside the editor counts as typing. Its control characters are dropped, except tabs
  and line breaks.
- The clipboard doesn't follow a later mark: text that's copied while it's public is pasted as
  public. Nor does Ctrl-V take on the mark of what was just deleted, as typing does.
- Ctrl-V marks each character on its own. So if a bidder's paragraph is cut with a public line
  break, the paragraph may stay that bidder's while the break is restricted, with a warning. There's
  one too for text whose bidder has since been removed, which is pasted as panel only.
- A bidder's name is always one of its terms, and a former name stays listed after a rename.
- Two firms' names can't differ only in case, accents, spacing or punctuation, and a file that has
  both is refused. That goes for "й" and "и", and for the vowel signs of Indian scripts.
- A match ignores case, accents, spacing and punctuation, and starts where a word does, so "Acme"
  isn't flagged in "myacme". A name of four or more letters may run on into a longer word, as in
  "acmeroofing.com", at the price of flagging "Capita" in "capital".
- A term needs a letter or a digit. A final ".00" is ignored, and a figure isn't found inside a
  longer run of digits. Figures aren't compared as numbers, and a comma starts a word, so "£250,000"
  is flagged in "£1,250,000".
- Each line that's pasted into "Add term", and each cell between tabs, is its own term. Those with
  no letter or digit, or that the firm already lists, are skipped, and if that's all of them the
  entry is refused. One undo takes them all back. A pasted bidder's name stays one name.
- A sum is a number of 1,000 or more that has thousands commas, or has a currency sign, or the word
  GBP, EUR or USD in any case, just before or after it, spaces aside. Each sum in a term is flagged
  by itself too, without its decimals.
- Beside a currency, "90 000" and "8200,50" are numbers too. A point always starts the decimals, so
  "EUR 90.000" has no sum in it.
- A term, a bidder's name included, is also flagged with every "&" written as "and", with every word
  "and" written as "&", and with both at once. Punctuation is ignored, so "Hale and Webb" is flagged
  in "Hale Webb" too.
- A term's other forms aren't shown on the list. Their flags and exceptions go by the listed term.
  One that's inside another flag for the same firm and reader isn't a second flag.
- An exception for a term "wherever they see it now" takes in all its forms. One for a sum that's
  flagged by itself takes in only that sum.
- A term counts as already listed if the firm has one with the same letters and digits, and with all
  its other forms. So "Birch & Sons" can be added to "Birch Sons", and outlasts a rename to it.
- An undo or a redo that changes the bidders or their terms names the change on the message line.
  That stays through further undos and redos, until another such change or another key. A long list
  of terms is counted, and cut short.
- A term that two firms both list is flagged in both their copies.
- A flag that only the public could see holds back no copy, since there's no public export.
- An exception is for one term, at one place, for one reader. The author can grant many at once,
  but none covers text that's written later.
- An exception needs a reason, which is saved with the report. It covers the same firm's shorter
  terms inside the flagged one, for the readers who see that one there. It lapses if its text is
  edited or marked differently, or if its term or its reader is removed. Those shorter terms are
  listed, and withdrawn, on their own.
- Where a name runs on into a longer word, the rest of that word counts as its exception's text.
  It's judged as it stands before each edit, so typing "s" after an allowed "Acme" and deleting it
  again ends the exception.
- Where a flagged figure is part of a longer number, the rest of that number counts as its
  exception's text, however it's marked. A comma or a point between two digits doesn't end a number,
  but a space does. An edit that makes the number longer ends the exception too. A stray digit
  against a figure that stood alone doesn't, since "£950" isn't flagged in "£9500".
- Hiding a term hides it from readers who have an exception too. It leaves alone any passage in its
  middle that the flag's readers can't see.
- What runs on from a term is hidden with it whatever its mark, if one of the flag's readers can see
  it. In a script with no spaces, that's everything up to the next punctuation.
- Ctrl-D's message names the term's firm only if that firm can read all that was just hidden.
- Until a flag is gone to, the one that's described is the one that the cursor is on or just after:
  an open one first, and then the longest. If that starts at the cursor, Ctrl-N and Ctrl-P go on
  from it. A table's flags are visited by the length of what's flagged in it, longest first.
- The line that explains a flag is cut after three rows. Ctrl-F shows more.
- A removed bidder's passages become panel only, its terms are no longer flagged, and its scores go.
  The dialog warns of that.
- A copy that's held back doesn't hold up the others, and the author is told which are missing.
- Each export makes a new numbered folder, which appears whole or not at all. It exports what's on
  the screen, and doesn't save the report.
- A copy's file is named after its bidder, with hyphens for spaces and punctuation. A final ".00"
  stays. A name that's too long for a file is cut, and ends in a hash of the whole name.
- A save is refused if someone else has changed the file. After any failed save, or a signal or a
  hang-up with work unsaved, the work goes to a new file in `./rescued`.
- A new report's file, and a rescued one, can be read only by its owner. Exported copies get the
  usual permissions, so that they can be handed on.
- A file that isn't wholly a valid report is refused and left alone.
- A criterion's name can't be blank, or have a tab or another control character. Two criteria may
  have the same name. Removing one removes its scores.
- A score is written in digits, with a point for any decimals, so "7.500" and "7,5" are refused. A
  weight may end in "%".
- Until a bidder has all its scores, its total is that of the ones it has. In the panel's table, a
  blank score is an empty cell. The "Total" row has the weights' real sum.
- An award's refusal gives one reason: that the bidder is excluded, or else the weights, or else the
  first blank score, or else a bidder with a higher total. A new award replaces the last.
- Excluding the winner ends the award, and putting it back doesn't restore it.
- Each score is its own change. So one that puts a loser ahead ends the award, even if the next
  would put it behind again.
- An entry that leaves the sheet as it was isn't a change, and leaves nothing to undo.
- An undo or a redo that changes the sheet or the award says so on the message line, after any news
  of the list of bidders, which it doesn't clear.
- `[scores]` counts as a line for a reader if they can read all of it, and on each side only white
  space separates it from a line break, a blackout or an end of the text. The table takes the place
  of that white space too. There may be several such lines. Blocks that are typed aren't a blackout.
- White space inside the brackets is ignored too, so `[ scores ]` gets the table. `[Scores]` doesn't.
- With no winner, a bidder's preview shows the `[scores]` line as it's written, and the bar at the
  top says "no winner" for each copy that this holds back. The public and the panel have their
  tables with or without one.
- A term that runs from a table into the text beside it is flagged too, and counts as the table's.
  The word "scores" isn't searched in a line that's replaced.
- A term that's in one table twice is one flag. Its exception allows that term, in any of its forms,
  anywhere in that table.
- An exception for a term in a table covers the same firm's shorter terms only if each place where
  that table has them is inside the flagged one. Once it has lapsed, putting the table back as it
  was doesn't restore it, though an undo does.
- A copy's paragraphs are its own lines, as its reader sees them. A hidden line break ends none, and
  a line with a blackout has a number even if all that it hides is white space. The editor's numbers
  are the panel's, so a copy's may differ from them.
- White space is Unicode's, so a line of no-break spaces has no number. One with a zero-width
  character, which the editor shows as "·", has one.
- A `[scores]` line that's still waiting for a winner is numbered like any other text, and gets no
  line breaks of its own.
- Ctrl-B works in the editor, and not in a preview, the sheet or a dialog. It leaves the cursor, the
  selection and who you're typing for as they were.
