// Going from flag to flag, and which of several at one place is acted on.
import ./audience { Reader }
import ./driver { Driver, down, escape, left, right, select_right, text_end }
import ./flags { flags_of }
import ./flags_view { current_flag, describe }
import ./samples { report_on, with_criterion }

test "the flags are visited in turn, in either direction" {
  var screen = Driver.new("a Acme <0>Acme</> Birch")
  for (key, cursor) in [("^N", 2), ("^N", 12), ("^N", 2), ("^P", 12), ("^P", 2)] {
    screen.press(key)
    expect screen.app.editor.caret.cursor == cursor
  }
}

test "the list of flags leads to each" {
  var screen = Driver.new("Acme, Birch")
  screen.press("^F{down}\r")
  expect screen.app.editor.caret.cursor == 6 and screen.app.mode is :editing
}

fn name_in_product() -> Driver {
  Driver.of(report_on([["Acme", "Acme QuickSeal"], ["Birch"]], "We chose Acme QuickSeal."))
}

test "Ctrl-N stops at each flag at one place, the longest first" {
  var screen = name_in_product()
  for described in ["“Acme QuickSeal” (Acme) is", "“Acme” is", "“Acme QuickSeal” (Acme) is"] {
    screen.press("^N")
    expect screen.shows(described)
  }

  screen.press("^OAgreed\r")
  expect screen.sent_to(1) == "We chose Acme QuickSeal."
}

test "a name that begins a longer term is allowed or hidden by itself" {
  var screen = name_in_product()
  (deed, markup) =
    each(("^OAgreed\r", "We chose Acme QuickSeal."), ("^D", "We chose <0>Acme</> QuickSeal."))
  screen.press("{each("^N^N", "^P", "^F\r")}{deed}")
  expect screen.markup() == markup and screen.open_terms() == ["Acme QuickSeal"]
  expect screen.open_counts() == [0, 1] and screen.sent_to(1) is none
}

test "a flag stays chosen only until the cursor moves or the report changes" {
  var screen = name_in_product()
  screen.press("^N^N{each("{right}{left}", "{select_right}{left}", "^B", "^B^Z")}{escape}")
  expect screen.described().term == "Acme QuickSeal"
}

test "from a preview, a term that two firms list can be allowed for that reader" {
  term = "Dorset Scaffolding"
  var screen = Driver.of(
    report_on([["Acme", "{term}"], ["Birch", "{term}"], ["Cedar"]], "We met {term}."),
    (80, 24),
  )
  screen.press("^R1^N")
  expect screen.shows("(Birch) is shown to Public, Acme, Cedar")
  screen.press("^O{down}{down}Its own supplier\r")
  expect screen.sent_to(0) == "We met {term}." and screen.sent_to(each(1, 2)) is none
}

// The terms of `crowded` overlap in every way: one begins another, two firms list one, and the
// table has several.
const crowded_words: List<Str> = [
  "Cedar ", "Cedar Roofing ", "Cedar Roofing Ltd ", "Dorset ", "and ", "\n[scores]\n", "<1>", "</>",
]

// Returns the editor on some of those words, with an exception at each of the flags in `allowed`.
fn crowded(words: [u8], allowed: [u8]) -> Driver {
  markup = words.first_items(6).map(n => crowded_words[n % crowded_words.size]).join("")
  terms: List<Str> = ["Cedar Roofing", "Cedar Roofing Ltd", "Dorset", "75.67"]
  var report = with_criterion("Cedar Roofing", terms, markup)
  report.add_term(0, "Dorset")
  all = flags_of(report)
  for n in allowed.first_items(min(all.size, 3)) {
    flag = all[n % all.size]
    for reader in flag.open.first_items(1 + n % 3) { report.allow(flag.exposure(reader), "Agreed") }
  }

  Driver.of(report, (100, 16))
}

fn Driver.described(self) -> Flag {
  flag = current_flag(@app) else panic("no flag is described")
  expect @shows(describe(@app.editor.report, flag).map(run => run.text).join("").trim())
  flag
}

// None of these moves the cursor or changes the report.
const idle_keys: List<Str> = ["", escape, "^G^C", "^R1^C", "^Kp", "^Z", "^O^C"]

test "any flag that's picked from the list is the one that's described, allowed and hidden" (
  words: List<u8>,
  allowed: List<u8>,
  pick: u8,
  idle: u8,
) {
  var screen = crowded(words, allowed)
  before = copy screen.app.editor.report.value
  all = copy screen.app.editor.flags.value
  if all.is_empty() { return }
  chosen = all[pick % all.size]
  screen.press("^F{down.repeat(pick % all.size)}\r{idle_keys[idle % idle_keys.size]}")

  // Nor does an exception that's refused for having no reason.
  if chosen.is_open() and idle % 2 == 0 { screen.press("^O\r^C") }
  screen.press(escape)
  expect screen.described() == chosen

  var allowing = Driver.of(before)
  allowing.app = copy screen.app
  allowing.press(if chosen.is_open() { "^OChosen\r" } else { "^O" })
  made =
    allowing.app.editor.report.exceptions.keys().filter(each => not before.exceptions.has(each))
  expect chosen.open.all(reader => made.has(chosen.exposure(reader)))
  expect made.all(each => {
    each.owner == chosen.owner and chosen.term.contains(each.term) and chosen.open.has(each.reader)
  })

  screen.press("^D")
  for at, cell in screen.app.editor.report.cells {
    if chosen.is_in_table() or not chosen.span.start <= at < chosen.span.end {
      expect cell == before.cells[at]
    }
  }
}

test "Ctrl-N goes round every open flag once, longest first at a place, and Ctrl-P goes back" (
  words: List<u8>,
  allowed: List<u8>,
) {
  var screen = crowded(words, allowed), visited = List<Flag>()
  open = screen.app.editor.flags.filter(flag => flag.is_open())
  if open.is_empty() { return }
  screen.press(text_end)
  for _ in open {
    screen.press("^N")
    visited.push(screen.described())
  }

  expect open.all(flag => visited.has(flag))
  expect visited.map(flag => flag.span.start).is_sorted()
  for at in 1..visited.size {
    (first, next) = (visited[at - 1], visited[at])
    expect first.span.start != next.span.start
      or first.term.size >= next.term.size
      or not next.term.starts_with(first.term)
  }

  screen.press("^N")
  for flag in reverse visited {
    screen.press("^P")
    expect screen.described() == flag
  }
}

test "from any preview, Ctrl-N leads to the first place that's open for its reader" (
  words: List<u8>,
  allowed: List<u8>,
) {
  var screen = crowded(words, allowed)
  bidder = each(0..3)
  reader = Reader.bidder(screen.app.editor.report.bidders[bidder].id)
  first = copy screen.app.editor.flags.first_where(flag => flag.open.has(reader)) else return
  screen.press("^R{bidder + 1}^N")
  expect screen.described().open.has(reader) and screen.described().span.start == first.span.start
}
