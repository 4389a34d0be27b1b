// Ctrl-O, which makes an exception: what one takes in, and then the keys that end one.
import ./driver { Driver, backspace, delete, down, end, escape, home, right, select_right }
import ./samples { report_on }

test "an exception needs a reason, is shown, and can be withdrawn" {
  var screen = Driver.new("Acme won. Acme")
  screen.press("^O\r")
  expect screen.shows("needs a reason") and screen.app.editor.report.exceptions.is_empty()
  screen.press("Winner\r")
  expect screen.shows("is allowed for Public, Birch: Winner") and screen.shows("Birch  1!")
  screen.press("^Fw{escape}")
  expect screen.shows("Birch  2!")
}

test "an exception for a long name covers the firm's short name inside it, and no other firm's" {
  var screen = Driver.new("Acme Birch Roofing won. Acme")
  screen.press("^TtAcme Birch Roofing\r{escape}^OWinner\r")
  expect screen.app.editor.flags.map(flag => (flag.term, flag.is_open()))
    == [("Acme", false), ("Acme Birch Roofing", false), ("Birch", true), ("Acme", true)]
}

test "a sum's flag takes an exception, which is saved, and both go with their term" {
  var screen = Driver.of(report_on([["Acme", "GBP 90,000"], ["Cedar"]], "£90,000"))
  screen.press("^N")
  expect screen.shows("“GBP 90,000” (Acme) is shown to Public, Cedar")
  screen.press("^OAgreed\r")
  expect screen.reopened().sent_to(1) == "£90,000"
  screen.press("^T{down}d")
  expect screen.app.editor.flags.is_empty() and screen.app.editor.report.exceptions.is_empty()
}

test "an exception for every place is for the chosen reader, and not for later text" {
  var screen = Driver.new("Acme won. Acme.")
  screen.press("^O{down}{down}\t")
  expect screen.shows("2 places")
  screen.press("Winner\r")
  expect screen.shows("Birch  ✓") and screen.shows("is shown to Public")
  screen.press("{end} Acme")
  expect screen.shows("Birch  1!")
}

test "an exception for every place doesn't let out a figure that's written inside one of them" {
  var screen = Driver.new("Apex Roofing won. Apex <1>(at £1,250,000) </>Roofing")
  screen.press("^TtApex Roofing\r{escape}^O\tWinner\r")
  expect screen.app.editor.flags.filter(flag => flag.is_open()).map(flag => flag.term)
    == ["£1,250,000"]
  expect screen.shows("Birch  1!")
}

test "an exception for a sum in every place doesn't let out the term's other sum, or its pence" {
  text = "£90,000, £95,000, £90,000.50 (was £95,000) and £90,<P>or so </>000"
  var screen = Driver.of(report_on([["Acme", "£90,000.50 (was £95,000)"], ["Cedar"]], text))
  screen.press("^N^O\t")
  expect screen.shows("2 places")
  screen.press("Agreed\r")
  expect screen.app.editor.flags.map(flag => flag.is_open()) == [false, true, true, false]
}

table Mention   | text: Str                 | is_whole: Bool {
  listed        | "£90,000 & £95,000"       | true
  partly_hidden | "£90,000<P> & £95,000</>" | true
  joined        | "£90,000 and £95,000"     | true
  first         | "£90,000"                 | false
  second        | "£95,000"                 | false
}

test "an exception for every place allows all of a term, or else just the sum that was chosen" (
  chosen: Mention,
  others: List<Mention>,
) {
  mentions = [chosen] + others.first_items(6)
  text = mentions.map(mention => mention.text).join(" or ")
  var screen = Driver.of(report_on([["Acme", "£90,000 & £95,000"], ["Cedar"]], text))
  screen.press("{right}^O\tAgreed\r")
  expect screen.app.editor.flags.map(flag => not flag.is_open())
    == mentions.map(mention => chosen.is_whole or mention == chosen)
}

test "an exception outlasts typing in front of its word" {
  var screen = Driver.of(report_on([["Acme"], ["Cedar"]], "Acme won."))
  screen.press("^OWinner\r")
  for char in "Only ".chars { screen.press("{char}") }
  expect screen.sent_to(1) == "Only Acme won."
}

// "Capita" is allowed as part of an ordinary word, and the cursor is before the "l".
fn capital_costs() -> Driver {
  var screen = Driver.of(report_on([["Capita"], ["Cedar"]], "Capital costs"))
  screen.press("^OAn ordinary word\r")
  if each(false, true) { screen = screen.reopened() }
  screen.press(right.repeat(6))
  expect screen.sent_to(1) == "Capital costs"
  screen
}

test "an exception for a name in a longer word lapses when the rest of the word changes" {
  var screen = capital_costs()
  screen.press(each(delete, " ", "{select_right}^Kp"))
  expect screen.sent_to(1) is none and screen.reopened().sent_to(1) is none
  screen.press("^Z")
  expect screen.sent_to(1) == "Capital costs"
}

test "an exception for a name in a longer word outlasts a change to the next word" {
  var screen = capital_costs()
  screen.press("{end}{backspace.repeat(5)}works")
  expect screen.sent_to(1) == "Capital works"
}

// Acme lists `term`, which is allowed where it's flagged in `text`. The cursor is after the "£".
fn budget(term: Text, text: Str) -> Driver {
  var screen = Driver.of(report_on([["Acme", term], ["Birch"]], text))
  screen.press("^N^OA false alarm\r")
  if each(false, true) { screen = screen.reopened() }
  screen.press("{home}{right.repeat(8)}")
  expect screen.sent_to(1) == text
  screen
}

test "an exception for a figure in a longer number lapses when the rest of the number changes" {
  (term, text, keys) = each<(Text, Text, Text)>(
    ("£250,000", "Budget £1,250,000 net", "{select_right.repeat(2)}{delete}"),
    ("£250,000", "Budget £1,250,000 net", "{select_right.repeat(2)}^Kp"),
    ("£950", "Budget £950,000", "{end}{backspace.repeat(4)}"),
  )

  var screen = budget(term, text)
  screen.press(keys)
  expect screen.sent_to(1) is none and screen.reopened().sent_to(1) is none
  screen.press("^Z")
  expect screen.sent_to(1) == text
}

test "an exception for a figure in a longer number outlasts a full stop after it" {
  var screen = budget("£250,000", "Budget £1,250,000 net")
  screen.press("{end}{backspace.repeat(4)}.")
  expect screen.sent_to(1) == "Budget £1,250,000."
}

test "an exception for a term with a figure and a name takes in both its number and its word" {
  text = "Code 1,7 Seasons now"
  var screen = Driver.of(report_on([["Acme", "7 Seas"], ["Birch"]], text))
  screen.press("^N^OA false alarm\r")
  expect screen.sent_to(1) == text
  (at, count, left_over, sent) = each<(Size, Size, Str, Text?)>(
    (5, 2, "Code 7 Seasons now", none),
    (13, 3, "Code 1,7 Seas now", none),
    (16, 4, "Code 1,7 Seasons", "Code 1,7 Seasons"),
  )

  screen.press("{home}{right.repeat(at)}{select_right.repeat(count)}{delete}")
  expect screen.markup() == left_over and screen.sent_to(1) == sent
}
