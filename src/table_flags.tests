// Flags and exceptions for a term that's in a reader's table.
import ./driver { Driver, down, end, right }
import ./flags { flags_of }
import ./grants { granted_with }
import ./scores { Criterion, Name }
import ./samples { edit_sheet, report_on, sheet_of, with_criterion }

test "a term in the table is one flag at its line, which takes an exception but can't be hidden" {
  var screen =
    Driver.of(with_criterion(each("QuickSeal use", "QuickSeal, or quick-seal"), ["QuickSeal"]))
  expect screen.open_counts() == [1, 1, 0] and screen.shows("! [scores]")
  screen.press("^N")
  expect screen.shows("“QuickSeal” (Cedar) in the table is shown to Public, Acme, Birch")
  expect screen.shows("^L Score sheet") and not screen.shows("Hide it")
  screen.press("^D")
  expect screen.shows("score sheet, with Ctrl-L") and screen.app.is_saved()
  screen.press("^OAgreed\r")
  expect screen.open_counts() == [0, 0, 0] and screen.reopened().sent_to(each(0..3)) is not none
  screen.press("^Fw")
  expect screen.open_counts() == [1, 1, 0] and screen.sent_to(1) is none
}

test "an exception for one table isn't for another, and follows its line through edits" {
  var screen = Driver.of(with_criterion("Cedar", [], "[scores]\n[scores]"))
  screen.press("^OAgreed\rAbove\r{end}\rBetween")
  expect screen.app.editor.flags.map(flag => flag.is_open()) == [false, true]
  screen.press("^N^OAgreed\r")
  expect screen.sent_to(1) is not none
}

test "a term that runs into the table counts as the table's" {
  var screen = Driver.of(with_criterion("Quality", ["Results criterion"]))
  screen.press("^D")
  expect screen.shows("can't be hidden") and screen.sent_to(1) is none
  screen.press("^OAgreed\r")
  expect screen.sent_to(1) is not none
}

test "an exception in a table covers a shorter term only if it's nowhere else in that table" {
  (name, left_open) = each<(Name, List<Text>)>(
    ("Cedar Roofing", ["75.67"]),
    ("Cedar Roofing or Cedar", ["Cedar", "75.67"]),
  )

  var report = with_criterion(name, ["Cedar Roofing", "75.67"])
  flags = flags_of(report)
  chosen = flags.filter(flag => flag.term == "Cedar Roofing")
  for exposure in granted_with(flags, chosen, chosen[0].open) { report.allow(exposure, "Agreed") }

  expect Driver.of(report).open_terms() == left_open
}

test "an exception for a sum in every place treats a table as it does the text" {
  (name, text, left_open) = each<(Name, Str, Size)>(
    ("Under £90,000", "[scores]\n£90,000, £90,000.50", 1),
    ("Under £90,000.50", "[scores]\n£90,000, £90,000.50", 0),
    ("Under £90,000", "£90,000\n[scores]", 0),
    ("£90,000 or £90,000.50", "£90,000\n[scores]", 1),
  )

  var screen = Driver.of(with_criterion(name, ["£90,000.50"], text))
  screen.press("{right}^O\tAgreed\r")
  expect screen.open_terms().size == left_open
}

test "an exception goes to the one of a table's two flags that was chosen" {
  var report = report_on([["Acme", "QuickSeal"], ["Birch", "£7,500"], ["Cedar"]], "[scores]")
  criterion = Criterion { name: "Use of QuickSeal", weight: 100, top: 10 }
  report.set_sheet(sheet_of([criterion], [[9], [7], [7.5]]))
  edit_sheet(edit report, sheet => sheet.award(0))
  var screen = Driver.of(report)
  screen.press("^F{down}\r^OA false alarm\r")
  expect screen.app.editor.report.exceptions.keys().map(each => (each.term, each.reader))
    == [("£7,500", :bidder(report.bidders[2].id))]
  expect screen.open_counts() == [0, 1, 1] and screen.open_terms() == ["QuickSeal"]
  expect screen.sent_to(each(1, 2)) is none
}
