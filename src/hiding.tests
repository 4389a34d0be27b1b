// Ctrl-D, which hides a flagged term.
import ./audience { Reader }
import ./driver { Driver }
import ./flags { flags_of }
import ./flags_view { current_flag }
import ./redact { bar }
import ./samples { Mark, report_on }

test "one key hides a flagged term from the wrong readers" {
  var screen = Driver.new("a Acme <0>beat Birch")
  screen.press("^N^D^N^D^N")
  expect screen.markup() == "a <0>Acme</> <0>beat <P>Birch</>" and screen.shows("No flags are open")
}

test "hiding a term hides it from the readers who have an exception too" {
  var screen = Driver.of(report_on([["Acme"], ["Cedar"]], "Acme won."))
  screen.press("^OWinner\r^D")
  expect screen.shows("Hidden") and screen.sent_to(1) == "{bar} won."
  expect screen.sent_to(0) == "Acme won."
}

test "whoever has an exception, a hidden term is left to its own firm and the panel" (
  marks: [Mark; 2],
  is_allowed: [Bool; 3],
) {
  var report = report_on([["Acme"], ["Birch"], ["Cedar"]], "{marks[0].tag}Ac{marks[1].tag}me")
  flag = flags_of(report).first() else return
  for at, reader in flag.open {
    if is_allowed[at] { report.allow(flag.exposure(reader), "Agreed") }
  }

  var screen = Driver.of(report)
  screen.press("^D")
  expect screen.app.editor.report.cells.all(
    cell => cell.audience is :panel or cell.audience == :bidder(flag.owner)
  )
}

test "hiding a term doesn't take away the feedback that's written in its middle" {
  var screen = Driver.new("Lot 1\n<1>Yours was late.</>\n250,000 tiles")
  screen.press("^N^D")
  expect screen.markup() == "Lot <0>1\n<1>Yours was late.<0>\n250,000</> tiles"
}

table Word | text: Str {
  head     | "£1,"
  tail     | "250,000 "
  name     | "Acme "
  feedback | "zz "
}

test "hiding any flag hides its term from its readers, and leaves other words alone" (
  words: List<(Word, Mark)>,
) {
  markup = words.first_items(12).map(((word, mark)) => "{mark.tag}{word.text}").join("")
  var screen = Driver.new("£1,{markup}</>250,000")
  while not screen.app.editor.flags.is_empty() {
    screen.press("^N")
    flag = current_flag(screen.app) else panic("Ctrl-N goes to a flag")
    before = copy screen.app.editor.report.cells
    screen.press("^D")
    after = screen.app.editor.report.cells
    hidden = after[flag.span.start..flag.span.end]
    expect not hidden.any(cell => flag.open.any(reader => reader.can_read(cell.audience)))
    expect after.filter(cell => cell.char == 'z') == before.filter(cell => cell.char == 'z')
  }
}

test "hiding a term hides the rest of its word or its number" {
  text = "See acmeroofing.com for £90,000.50 or £90,000."
  var screen = Driver.of(report_on([["Acme", "GBP 90,000"], ["Birch"]], text))
  for _ in 0..3 {
    screen.press("^N^D")
    expect screen.shows("Hidden from all but the panel and Acme.")
  }

  expect screen.sent_to(1) == "See {bar}.com for £{bar} or £{bar}." and screen.sent_to(0) == text

  screen = Driver.of(report_on([["Acme", "£250,000"], ["Birch"]], "Budget £1,250,000 net"))
  screen.press("^N^D")
  expect screen.sent_to(1) == "Budget £{bar} net"
}

test "hiding a term reaches both ways, and up to the punctuation where there are no spaces" {
  (term, text, sent) = each<(Text, Str, Text)>(
    ("7 Seas", "Code 1,7 Seasons now", "Code {bar} now"),
    ("三菱", "評価は三菱が高い。次へ", "{bar}。次へ"),
  )

  var screen = Driver.of(report_on([["Acme", term], ["Birch"]], text))
  screen.press("^N^D")
  expect screen.sent_to(1) == sent
}

test "hiding a term in another firm's passage doesn't say that its own firm can read it" {
  var screen = Driver.of(report_on([["Smith"], ["Smithson Ltd"]], "<1>Smithson Ltd scored well."))
  screen.press("^D")
  expect screen.shows("Hidden from all but the panel.")
  expect screen.sent_to(1) == "{bar} Ltd scored well." and screen.sent_to(0) == bar
}

// A flagged term, and the text on each side of it. Ctrl-D should hide `lead` and `trail` too.
table Setting | ahead: Str  | lead: Str | term: Str | trail: Str  | behind: Str {
  alone       | "a "        | ""        | "Acme"    | ""          | " b"
  address     | "x@"        | ""        | "acme"    | "roofing"   | ".com"
  capitals    | "("         | "myé"     | "Acme"    | "Ltd2"      | ")"
  accents     | ""          | ""        | "Acme"    | "te\u{301}" | "-x"
  symbol      | "✔\u{fe0f}" | ""        | "Acme"    | ""          | ""
  possessive  | "1,"        | ""        | "Acme"    | ""          | "'s"
  code        | "in "       | "GBP"     | "90,000"  | "pa"        | ",5"
  pence       | "£"         | ""        | "90,000"  | ".50"       | "."
  millions    | "2, "       | "1,2."    | "90,000"  | ",000"      | ". 5"
  no_further  | "GBP"       | "1,"      | "90,000"  | ".50"       | "pa"
}

test "hiding a term takes what runs on from it from its flag's readers, and tells who has it" (
  setting: Setting,
  marks: [Mark; 5],
) {
  parts: List<Str> = [setting.ahead, setting.lead, setting.term, setting.trail, setting.behind]
  markup = List.filled_by(parts.size, at => marks[at].tag + parts[at]).join("")
  report = report_on([["Acme", "£90,000"], ["Birch"]], markup)
  flag = flags_of(report).first() else return
  var screen = Driver.of(report)
  screen.press("^N^D")

  from = setting.ahead.char_count()
  to = report.cells.size - setting.behind.char_count()
  owner = Reader.bidder(flag.owner)
  var can_owner_read = true
  for at, now in screen.app.editor.report.cells {
    was = report.cells[at]
    if from <= at < to and flag.open.any(reader => reader.can_read(was.audience)) {
      expect now.audience is :panel or now.audience == owner.own_audience()
      expect owner.can_read(now.audience) == owner.can_read(was.audience)
      if not owner.can_read(now.audience) { can_owner_read = false }
    } else {
      expect now == was
    }
  }

  expect screen.shows("all but the panel{if can_owner_read { " and Acme" } else { "" }}.")
}
