# Notes

## Open questions about the spec
- **What counts as showing a term?** A match ignores case, accents, spacing and punctuation, and
  starts where a word does. A name of four or more letters may run on into a longer word, so "Acme"
  is flagged in "acmeroofing.com", at the price of flagging "Capita" in "capital". It isn't flagged
  in "myacme", and "£1.25m" isn't a match for "£1,250,000". Such forms have to be listed too.
- **How far does an exception reach?** We took the narrowest reading: one term, at one place, for
  one reader. The author can grant many at once, but none covers text that's written later.
- **Is the edge of a restricted passage inside it?** We say yes, since hiding too much is the
  mistake that can be put right. The author can choose otherwise there before typing.
- **Does one blocked copy hold up the others?** We say no. The copies that are clear are exported,
  and the author is told which are missing.

## Rules that must always hold
1. A bidder's copy has nothing of the text that's hidden from that bidder.
2. A blackout doesn't tell the reader how much it hides.
3. A bidder gets every word that's public or marked for that bidder, just as the preview showed it.
4. What I type inside a restricted passage is restricted too.
5. No copy goes out showing another bidder's listed term, unless I made an exception for it.
6. No hidden text reaches a new reader unless I mark it so: not by moving it, by saving and
   reopening, or by changing the list of bidders.
7. Saving or exporting never destroys somebody's work.
