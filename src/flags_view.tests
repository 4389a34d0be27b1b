import ./driver { Driver, down, end, escape, left, pasted, right, select_right, text_end }
import ./redact { bar }
import ./report_json
import ./scores { Criterion, Name }
import ./samples { edit_sheet, quality, report_on, scored, sheet_of }

test "a flag is marked in the margin, counted against its reader and explained" {
  var screen = Driver.new("It bid £1,250,000.")
  expect screen.shows("! It bid") and screen.shows("Acme  ✓") and screen.shows("Birch  1!")
  screen.press("^N")
  expect screen.shows("“£1,250,000” (Acme) is shown to Public, Birch")
  expect screen.shows("^O Make an exception")
}

test "the flags are visited in turn, in either direction" {
  var screen = Driver.new("a Acme <0>Acme</> Birch")
  for (key, cursor) in [("^N", 2), ("^N", 12), ("^N", 2), ("^P", 12), ("^P", 2)] {
    screen.press(key)
    expect screen.app.editor.caret.cursor == cursor
  }
}

test "the list of flags leads to each" {
  var screen = Driver.new("Acme, Birch")
  screen.press("^F{down}\r")
  expect screen.app.editor.caret.cursor == 6 and screen.app.mode is :editing
}

test "a long reason doesn't push the report off the screen" {
  var screen = Driver.new("Acme won the tender.", (80, 24))
  screen.press("^O{pasted("The winner has to be named in the award notice. ".repeat(35))}\r")
  expect screen.shows("is allowed for") and screen.shows("won the tender")
}

type BidderCount = Int where 0 <= it <= 30
type WordCount = Int where 1 <= it <= 400

test "a flag leaves room for the report and the keys, however much there is to say of it" (
  bidders: BidderCount,
  words: WordCount,
) {
  var screen = Driver.new("Acme won the tender.")
  for n in 0..bidders { screen.press("^TbBuilding Contractor {n} Limited\r{escape}") }

  expect screen.shows("is shown to") and screen.shows("won the tender") and screen.shows("Help")
  screen.press("^O{pasted("because ".repeat(words))}\r")
  expect screen.shows("is allowed for") and screen.shows("won the tender") and screen.shows("Help")
}

test "a price is flagged without the currency, pence or words that it was listed with" {
  text = "Bids: £90,000; 75,000 €; £1,410,500; £8,200 a year."
  var screen = Driver.of(
    report_on(
      [["Acme", "GBP 90,000", "75,000.00 €", "£1,410,500.50", "£8200 per year"], ["Cedar"]],
      text,
    )
  )
  expect screen.open_counts() == [0, 4] and screen.sent_to(1) is none
  screen.press("^N^D".repeat(4))
  expect screen.sent_to(1) == "Bids: £{bar}; {bar} €; £{bar}; £{bar} a year."
  expect screen.sent_to(0) == text
}

test "a price that's written as it was listed is one flag, and other numbers aren't sums" {
  text = "Lot 4, form 9001: £1,410,500.50 in all."
  var screen =
    Driver.of(report_on([["Acme", "£1,410,500.50", "£4.50 a metre", "ISO 9001"], ["Cedar"]], text))
  expect screen.open_counts() == [0, 1] and screen.sent_to(1) is none
  (pressed, sent) =
    each(("^N^D", Text("Lot 4, form 9001: £{bar} in all.")), ("^N^OAgreed\r", Text(text)))
  screen.press(pressed)
  expect screen.sent_to(1) == sent
}

test "a file from before sums were flagged keeps its exception, and gets the new flags" {
  saved = `
    {"bidders": [{"name": "Acme", "terms": ["£1,410,500.50", "£4.50 a metre", "ISO 9001"]},
                 {"name": "Cedar", "terms": []}],
     "passages": [{"audience": "public", "text": "Lot 4, form 9001: £1,410,500.50 in all."}],
     "exceptions": [{"start": 19, "end": 31, "owner": "Acme", "term": "£1,410,500.50",
                     "reader": {"bidder": "Cedar"}, "reason": "Agreed"}]}
    `
  expect Driver.of(report_json.decode(saved)).sent_to(1)
    == "Lot 4, form 9001: £1,410,500.50 in all."
  expect Driver.of(report_json.decode(saved.replace("in all", "or £1,410,500"))).open_counts()
    == [0, 1]
}

test "a name is flagged with & for and, or with and for &" {
  firms: List<List<Text>> = [["Birch & Sons"], ["Hale and Webb"], ["Cedar"]]
  var screen = Driver.of(report_on(firms, "Birch and Sons beat Hale & Webb."))
  expect screen.open_counts() == [1, 1, 2] and screen.sent_to(each(0..3)) is none
  screen.press("^N^D^N^D")
  expect screen.sent_to(2) == "{bar} beat {bar}."
  expect screen.sent_to(0) == "Birch and Sons beat {bar}."
  expect Driver.of(report_on(firms, "Birch Sons")).open_counts() == [0, 1, 1]
}

// Cedar lists these terms, and the first criterion has this name.
fn with_criterion(name: Name, terms: [Str], markup: Str = "Results\n[scores]\nEnd") -> Driver {
  var report = scored(markup)
  for term in terms { report.add_term(2, term) }

  edit_sheet(edit report, sheet => sheet.change_criterion(0, Criterion { ..quality, name }))
  Driver.of(report)
}

fn Driver.open_terms(self) -> List<Text> {
  @app.editor.flags.filter(flag => flag.is_open()).map(flag => flag.term)
}

test "a term in the table is one flag at its line, which takes an exception but can't be hidden" {
  var screen = with_criterion(each("QuickSeal use", "QuickSeal, or quick-seal"), ["QuickSeal"])
  expect screen.open_counts() == [1, 1, 0] and screen.shows("! [scores]")
  screen.press("^N")
  expect screen.shows("“QuickSeal” (Cedar) in the table is shown to Public, Acme, Birch")
  expect screen.shows("^L Score sheet") and not screen.shows("Hide it")
  screen.press("^D")
  expect screen.shows("score sheet, with Ctrl-L") and screen.app.is_saved()
  screen.press("^OAgreed\r")
  expect screen.open_counts() == [0, 0, 0] and screen.reopened().sent_to(each(0..3)) is not none
  screen.press("^Fw")
  expect screen.open_counts() == [1, 1, 0] and screen.sent_to(1) is none
}

test "an exception in a table covers a shorter term only if it's nowhere else in that table" {
  (name, left_open) = each<(Name, List<Text>)>(
    ("Cedar Roofing", ["75.67"]),
    ("Cedar Roofing or Cedar", ["Cedar", "75.67"]),
  )

  screen = with_criterion(name, ["Cedar Roofing", "75.67"])
  flags = screen.app.editor.flags
  chosen = flags.filter(flag => flag.term == "Cedar Roofing")
  var report = copy screen.app.editor.report.value
  for exposure in granted_with(flags, chosen, chosen[0].open) { report.allow(exposure, "Agreed") }

  expect Driver.of(report).open_terms() == left_open
}

test "an exception for one table isn't for another, and follows its line through edits" {
  var screen = with_criterion("Cedar", [], "[scores]\n[scores]")
  screen.press("^OAgreed\rAbove\r{end}\rBetween")
  expect screen.app.editor.flags.map(flag => flag.is_open()) == [false, true]
  screen.press("^N^OAgreed\r")
  expect screen.sent_to(1) is not none
}

test "a term that runs into the table counts as the table's" {
  var screen = with_criterion("Quality", ["Results criterion"])
  screen.press("^D")
  expect screen.shows("can't be hidden") and screen.sent_to(1) is none
  screen.press("^OAgreed\r")
  expect screen.sent_to(1) is not none
}

test "an exception for a sum in every place treats a table as it does the text" {
  (name, text, left_open) = each<(Name, Str, Size)>(
    ("Under £90,000", "[scores]\n£90,000, £90,000.50", 1),
    ("Under £90,000.50", "[scores]\n£90,000, £90,000.50", 0),
    ("Under £90,000", "£90,000\n[scores]", 0),
    ("£90,000 or £90,000.50", "£90,000\n[scores]", 1),
  )

  var screen = with_criterion(name, ["£90,000.50"], text)
  screen.press("{right}^O\tAgreed\r")
  expect screen.open_terms().size == left_open
}

test "an exception goes to the one of a table's two flags that was chosen" {
  var report = report_on([["Acme", "QuickSeal"], ["Birch", "£7,500"], ["Cedar"]], "[scores]")
  criterion = Criterion { name: "Use of QuickSeal", weight: 100, top: 10 }
  report.set_sheet(sheet_of([criterion], [[9], [7], [7.5]]))
  edit_sheet(edit report, sheet => sheet.award(0))
  var screen = Driver.of(report)
  screen.press("^F{down}\r^OA false alarm\r")
  expect screen.app.editor.report.exceptions.keys().map(each => (each.term, each.reader))
    == [("£7,500", :bidder(report.bidders[2].id))]
  expect screen.open_counts() == [0, 1, 1] and screen.open_terms() == ["QuickSeal"]
  expect screen.sent_to(each(1, 2)) is none
}

fn name_in_product() -> Driver {
  Driver.of(report_on([["Acme", "Acme QuickSeal"], ["Birch"]], "We chose Acme QuickSeal."))
}

test "Ctrl-N stops at each flag at one place, the longest first" {
  var screen = name_in_product()
  for described in ["“Acme QuickSeal” (Acme) is", "“Acme” is", "“Acme QuickSeal” (Acme) is"] {
    screen.press("^N")
    expect screen.shows(described)
  }

  screen.press("^OAgreed\r")
  expect screen.sent_to(1) == "We chose Acme QuickSeal."
}

test "a name that begins a longer term is allowed or hidden by itself" {
  var screen = name_in_product()
  (deed, markup) =
    each(("^OAgreed\r", "We chose Acme QuickSeal."), ("^D", "We chose <0>Acme</> QuickSeal."))
  screen.press("{each("^N^N", "^P", "^F\r")}{deed}")
  expect screen.markup() == markup and screen.open_terms() == ["Acme QuickSeal"]
  expect screen.open_counts() == [0, 1] and screen.sent_to(1) is none
}

test "from a preview, a term that two firms list can be allowed for that reader" {
  term = "Dorset Scaffolding"
  var screen = Driver.of(
    report_on([["Acme", "{term}"], ["Birch", "{term}"], ["Cedar"]], "We met {term}."),
    (80, 24),
  )
  screen.press("^R1^N")
  expect screen.shows("(Birch) is shown to Public, Acme, Cedar")
  screen.press("^O{down}{down}Its own supplier\r")
  expect screen.sent_to(0) == "We met {term}." and screen.sent_to(each(1, 2)) is none
}

// The terms of `crowded` overlap in every way: one begins another, two firms list one, and the
// table has several.
const crowded_words: List<Str> = [
  "Cedar ", "Cedar Roofing ", "Cedar Roofing Ltd ", "Dorset ", "and ", "\n[scores]\n", "<1>", "</>",
]

// Returns the editor on some of those words, with an exception at each of the flags in `allowed`.
fn crowded(words: [u8], allowed: [u8]) -> Driver {
  markup = words.first_items(6).map(n => crowded_words[n % crowded_words.size]).join("")
  terms: List<Str> = ["Cedar Roofing", "Cedar Roofing Ltd", "Dorset", "75.67"]
  var report = copy with_criterion("Cedar Roofing", terms, markup).app.editor.report.value
  report.add_term(0, "Dorset")
  all = flags.flags_of(report)
  for n in allowed.first_items(min(all.size, 3)) {
    flag = all[n % all.size]
    for reader in flag.open.first_items(1 + n % 3) { report.allow(flag.exposure(reader), "Agreed") }
  }

  Driver.of(report, (100, 16))
}

fn Driver.described(self) -> Flag {
  flag = current_flag(@app) else panic("no flag is described")
  expect @shows(describe(@app.editor.report, flag).map(run => run.text).join("").trim())
  flag
}

// None of these moves the cursor or changes the report.
const idle_keys: List<Str> = ["", escape, "^G^C", "^R1^C", "^Kp", "^Z", "^O^C"]

test "any flag that's picked from the list is the one that's described, allowed and hidden" (
  words: List<u8>,
  allowed: List<u8>,
  pick: u8,
  idle: u8,
) {
  var screen = crowded(words, allowed)
  before = copy screen.app.editor.report.value
  all = copy screen.app.editor.flags.value
  if all.is_empty() { return }
  chosen = all[pick % all.size]
  screen.press("^F{down.repeat(pick % all.size)}\r{idle_keys[idle % idle_keys.size]}")

  // Nor does an exception that's refused for having no reason.
  if chosen.is_open() and idle % 2 == 0 { screen.press("^O\r^C") }
  screen.press(escape)
  expect screen.described() == chosen

  var allowing = Driver.of(before)
  allowing.app = copy screen.app
  allowing.press(if chosen.is_open() { "^OChosen\r" } else { "^O" })
  made =
    allowing.app.editor.report.exceptions.keys().filter(each => not before.exceptions.has(each))
  expect chosen.open.all(reader => made.has(chosen.exposure(reader)))
  expect made.all(each => {
    each.owner == chosen.owner and chosen.term.contains(each.term) and chosen.open.has(each.reader)
  })

  screen.press("^D")
  for at, cell in screen.app.editor.report.cells {
    if chosen.is_in_table() or not chosen.span.start <= at < chosen.span.end {
      expect cell == before.cells[at]
    }
  }
}

test "Ctrl-N goes round every open flag once, longest first at a place, and Ctrl-P goes back" (
  words: List<u8>,
  allowed: List<u8>,
) {
  var screen = crowded(words, allowed), visited = List<Flag>()
  open = screen.app.editor.flags.filter(flag => flag.is_open())
  if open.is_empty() { return }
  screen.press(text_end)
  for _ in open {
    screen.press("^N")
    visited.push(screen.described())
  }

  expect open.all(flag => visited.has(flag))
  expect visited.map(flag => flag.span.start).is_sorted()
  for at in 1..visited.size {
    (first, next) = (visited[at - 1], visited[at])
    expect first.span.start != next.span.start
      or first.term.size >= next.term.size
      or not next.term.starts_with(first.term)
  }

  screen.press("^N")
  for flag in reverse visited {
    screen.press("^P")
    expect screen.described() == flag
  }
}

test "from any preview, Ctrl-N leads to the first place that's open for its reader" (
  words: List<u8>,
  allowed: List<u8>,
) {
  var screen = crowded(words, allowed)
  bidder = each(0..3)
  reader = Reader.bidder(screen.app.editor.report.bidders[bidder].id)
  first = copy screen.app.editor.flags.first_where(flag => flag.open.has(reader)) else return
  screen.press("^R{bidder + 1}^N")
  expect screen.described().open.has(reader) and screen.described().span.start == first.span.start
}

test "a flag stays chosen only until the cursor moves or the report changes" {
  var screen = name_in_product()
  screen.press("^N^N{each("{right}{left}", "{select_right}{left}", "^B", "^B^Z")}{escape}")
  expect screen.described().term == "Acme QuickSeal"
}
