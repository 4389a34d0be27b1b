import ./driver { Driver, escape, pasted }
import ./redact { bar }
import ./report_json
import ./samples { report_on }

test "a flag is marked in the margin, counted against its reader and explained" {
  var screen = Driver.new("It bid £1,250,000.")
  expect screen.shows("! It bid") and screen.shows("Acme  ✓") and screen.shows("Birch  1!")
  screen.press("^N")
  expect screen.shows("“£1,250,000” (Acme) is shown to Public, Birch")
  expect screen.shows("^O Make an exception")
}

test "a long reason doesn't push the report off the screen" {
  var screen = Driver.new("Acme won the tender.", (80, 24))
  screen.press("^O{pasted("The winner has to be named in the award notice. ".repeat(35))}\r")
  expect screen.shows("is allowed for") and screen.shows("won the tender")
}

type BidderCount = Int where 0 <= it <= 30
type WordCount = Int where 1 <= it <= 400

test "a flag leaves room for the report and the keys, however much there is to say of it" (
  bidders: BidderCount,
  words: WordCount,
) {
  var screen = Driver.new("Acme won the tender.")
  for n in 0..bidders { screen.press("^TbBuilding Contractor {n} Limited\r{escape}") }

  expect screen.shows("is shown to") and screen.shows("won the tender") and screen.shows("Help")
  screen.press("^O{pasted("because ".repeat(words))}\r")
  expect screen.shows("is allowed for") and screen.shows("won the tender") and screen.shows("Help")
}

test "a price is flagged without the currency, pence or words that it was listed with" {
  text = "Bids: £90,000; 75,000 €; £1,410,500; £8,200 a year."
  var screen = Driver.of(
    report_on(
      [["Acme", "GBP 90,000", "75,000.00 €", "£1,410,500.50", "£8200 per year"], ["Cedar"]],
      text,
    )
  )
  expect screen.open_counts() == [0, 4] and screen.sent_to(1) is none
  screen.press("^N^D".repeat(4))
  expect screen.sent_to(1) == "Bids: £{bar}; {bar} €; £{bar}; £{bar} a year."
  expect screen.sent_to(0) == text
}

test "a price that's written as it was listed is one flag, and other numbers aren't sums" {
  text = "Lot 4, form 9001: £1,410,500.50 in all."
  var screen =
    Driver.of(report_on([["Acme", "£1,410,500.50", "£4.50 a metre", "ISO 9001"], ["Cedar"]], text))
  expect screen.open_counts() == [0, 1] and screen.sent_to(1) is none
  (pressed, sent) =
    each(("^N^D", Text("Lot 4, form 9001: £{bar} in all.")), ("^N^OAgreed\r", Text(text)))
  screen.press(pressed)
  expect screen.sent_to(1) == sent
}

test "a file from before sums were flagged keeps its exception, and gets the new flags" {
  saved = `
    {"bidders": [{"name": "Acme", "terms": ["£1,410,500.50", "£4.50 a metre", "ISO 9001"]},
                 {"name": "Cedar", "terms": []}],
     "passages": [{"audience": "public", "text": "Lot 4, form 9001: £1,410,500.50 in all."}],
     "exceptions": [{"start": 19, "end": 31, "owner": "Acme", "term": "£1,410,500.50",
                     "reader": {"bidder": "Cedar"}, "reason": "Agreed"}]}
    `
  expect Driver.of(report_json.decode(saved)).sent_to(1)
    == "Lot 4, form 9001: £1,410,500.50 in all."
  expect Driver.of(report_json.decode(saved.replace("in all", "or £1,410,500"))).open_counts()
    == [0, 1]
}

test "a name is flagged with & for and, or with and for &" {
  firms: List<List<Text>> = [["Birch & Sons"], ["Hale and Webb"], ["Cedar"]]
  var screen = Driver.of(report_on(firms, "Birch and Sons beat Hale & Webb."))
  expect screen.open_counts() == [1, 1, 2] and screen.sent_to(each(0..3)) is none
  screen.press("^N^D^N^D")
  expect screen.sent_to(2) == "{bar} beat {bar}."
  expect screen.sent_to(0) == "Birch and Sons beat {bar}."
  expect Driver.of(report_on(firms, "Birch Sons")).open_counts() == [0, 1, 1]
}
