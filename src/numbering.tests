import ./audience { Reader }
import ./cells { marked, text_of }
import ./copies { copy_for }
import ./driver { Driver, backspace, down, end, escape, select_word, up }
import ./layout { paragraph_at }
import ./preview { Preview }
import ./redact { bar }
import ./report { Report }
import ./report_json
import ./samples { Mark, acme, birch, edit_sheet, on_quality, report_on, scored }
import ./score_table { table_for }

const six_lines = "Results\n\nTwo tenders came in.\n  Both were valid.\n   \nEnd"
const six_numbered = "1. Results\n\n2. Two tenders came in.\n3.   Both were valid.\n   \n4. End"

fn numbered(markup: Str) -> Report {
  var made = report_on([["Acme"], ["Birch"]], markup)
  made.set_numbered(true)
  made
}

// Returns this reader's copy, having checked that it's as previewed.
fn read_by(report: Report, reader: Reader) -> Text {
  sent = copy_for(report, reader)
  expect text_of(Preview.new(report, reader, 0).text) == sent
  sent
}

fn any_reader() -> Reader { each(Reader.public, :panel, :bidder(acme), :bidder(birch)) }

test "each line that isn't blank begins with its number, before any indent" {
  (text, expected) = each(
    (six_lines, six_numbered),
    ("", ""),
    ("\n\ta\n", "\n1. \ta\n"),
    ("\u{a0}\t\u{3000}\n\u{200b}", "\u{a0}\t\u{3000}\n1. \u{200b}"),
    ("1. a\r\n\r\nb", "1. 1. a\r\n\r\n2. b"),
  )

  expect read_by(numbered(text), any_reader()) == expected
}

test "numbers aren't padded, and a long line has just one" {
  lines = read_by(numbered("Word\n".repeat(120)), any_reader()).lines().map(line => Text(line))
  expect [lines[8], lines[9], lines[119]] == ["9. Word", "10. Word", "120. Word"]
  expect read_by(numbered("x".repeat(300)), :bidder(acme)) == "1. {"x".repeat(300)}"
}

test "a blacked-out paragraph is numbered like any other" {
  sentence = "Two tenders came in."
  for_birch = numbered(six_lines.replace(sentence, "<1>{sentence}</>"))
  expect read_by(for_birch, :bidder(birch)) == six_numbered
  expect read_by(for_birch, :bidder(acme)) == six_numbered.replace(sentence, bar)

  for_panel = numbered(six_lines.replace("Two", "<P>Two</>"))
  expect read_by(for_panel, :bidder(each(acme, birch))) == six_numbered.replace("Two", bar)
}

test "the numbers don't tell how many paragraphs a blackout hides, or whether it hides any" {
  hidden = each("a", "a\nb\n\nc", "a</>\n<P>b</>\n\n<1>c", " ", "\n", "[scores]")
  report = numbered("Results\n<1>{hidden}</>\nEnd")
  expect read_by(report, :bidder(acme)) == "1. Results\n2. {bar}\n3. End"
}

test "a hidden line break ends a paragraph only for those who can see it" {
  report = numbered("a<1>\n</>b\nc")
  expect read_by(report, :bidder(acme)) == "1. a{bar}b\n2. c"
  expect read_by(report, :bidder(birch)) == "1. a\n2. b\n3. c"
}

test "a table is one paragraph, with its number on a line above it" {
  var report = on_quality("Results\n[scores]\nEnd")
  report.set_numbered(true)
  expect read_by(report, :bidder(birch)) == "1. Results\n2. [scores]\n3. End"

  edit_sheet(edit report, sheet => sheet.award(0))
  expect read_by(report, :bidder(birch)) == """
    1. Results
    2.
    Criterion  Weight  Out of  Yours  Winner
    Quality    100%    10      7.5    9
    Total      100%    100     75.00  90.00
    3. End
    """

  edit_sheet(edit report, sheet => sheet.set_excluded(1, true))
  expect read_by(report, :bidder(birch)) == "1. Results\n2. Your tender was excluded.\n3. End"
}

test "a table beside a blackout has lines of its own, whatever the blackout hides" {
  (above, below) = (each("Low.\n", "Low"), each("\nSound.", "Sound"))
  var report = on_quality("Results\n<0>{above}</>[scores]<0>{below}</>\nEnd")
  report.set_numbered(true)
  waiting = Driver.of(report)
  expect waiting.sent_to(1) is none and waiting.shows("Birch  no winner")

  edit_sheet(edit report, sheet => sheet.award(0))
  expect Driver.of(report).sent_to(1) == read_by(report, :bidder(birch))
  expect read_by(report, :bidder(birch)) == """
    1. Results
    2. {bar}
    3.
    Criterion  Weight  Out of  Yours  Winner
    Quality    100%    10      7.5    9
    Total      100%    100     75.00  90.00
    4. {bar}
    5. End
    """
}

test "two tables that share a line with a blackout are each a paragraph, though not for the panel" {
  var report = on_quality("[scores]<P>note</>[scores]")
  report.set_numbered(true)
  edit_sheet(edit report, sheet => sheet.award(0))
  edit_sheet(edit report, sheet => sheet.set_excluded(1, true))
  expect read_by(report, :panel) == "1. [scores]note[scores]"
  expect read_by(report, :bidder(birch))
    == "1. Your tender was excluded.\n2. {bar}\n3. Your tender was excluded."
  expect read_by(report, :bidder(acme)) == """
    1.
    Criterion  Weight  Out of  Yours
    Quality    100%    10      9
    Total      100%    100     90.00
    2. {bar}
    3.
    Criterion  Weight  Out of  Yours
    Quality    100%    10      9
    Total      100%    100     90.00
    """
}

test "a table that's typed out by hand is numbered line by line" {
  table = table_for(scored().sheet, scored().bidders, :public) else panic("the public has a table")
  var report = scored("{table}\n[scores]")
  report.set_numbered(true)
  expect read_by(report, :public).starts_with("1. Criterion  Weight  Out of\n2. Quality")
  expect read_by(report, :public).ends_with("\n5.\n{table}")
}

// A slow model, which numbers each line that isn't blank, and a table on a line above it. It puts
// "@" for the table in the copy without numbers, and then goes down that copy's lines.
fn modeled(plain: Str, table: Str) -> Text {
  var lines = List<Text>(), count = 0
  for line in plain.replace(table, "@").split('\n') {
    if line.chars.all(char => char is ' ' | '\t' | '\u{a0}') {
      lines.push(line)
    } else {
      count += 1
      is_table = line == "@" and table.starts_with("Criterion")
      lines.push(if is_table { "{count}.\n@" } else { "{count}. {line}" })
    }
  }

  lines.join("\n").replace("@", table)
}

const scraps: List<Str> = [
  "\n",
  "\n",
  "\n",
  " ",
  "\t",
  "\u{a0}",
  "a",
  "é 7.",
  "[scores]",
  "\n[ scores ]\n",
]

test "any copy is numbered by its own lines, whatever is hidden and wherever its tables are" (
  parts: List<(u8, u8)>,
  is_birch_excluded: Bool,
) {
  half_public: List<Mark> = [:public, :public, :public, :panel, :for_acme, :for_birch]
  var plain = scored("")
  plain = plain.replaced(
    Span.at(0),
    parts.flat_map(((scrap, mark)) => {
      marked(scraps[scrap % scraps.size], half_public[mark % half_public.size].audience)
    }),
  )

  edit_sheet(edit plain, sheet => sheet.set_excluded(1, is_birch_excluded))
  var report = copy plain
  report.set_numbered(true)
  for reader in [Reader.public, :panel, :bidder(acme), :bidder(birch)] {
    table = table_for(report.sheet, report.bidders, reader) else panic("Acme is the winner")
    expect read_by(report, reader) == modeled(copy_for(plain, reader), table)
  }

  // The editor numbers the same paragraphs as the panel's copy.
  starts = paragraph_starts(report.cells)
  for_panel = copy_for(report, :panel).lines()
  expect for_panel.count(line => line.size > 0 and line[0].is_digit()) == starts.size
  for index, start in starts {
    line = paragraph_at(report.cells, start)
    written = text_of(report.cells[line.start..line.end])
    expect line.start == start
    expect for_panel.any(sent => sent == "{index + 1}. {written}" or sent == "{index + 1}.")
  }
}

// Returns the editor on a screen of 80 by 24, with numbering on.
fn editing(markup: Str) -> Driver { Driver.of(numbered(markup), (80, 24)) }

test "Ctrl-B switches a reopened report's numbering, says so, and is one undo each time" {
  var screen = Driver.of(report_json.reopened(numbered(six_lines)))
  expect screen.sent_to(each(0, 1)) == six_numbered and screen.app.is_saved()
  screen.press("^B")
  expect screen.sent_to(0) == six_lines and screen.shows("Numbering is off.")
  expect screen.shows("not saved")
  screen.press("^B")
  expect screen.sent_to(0) == six_numbered and screen.shows("Numbering is on.")
  screen.press("^Z")
  expect screen.sent_to(0) == six_lines and not screen.shows("Numbering is on.")
  screen.press("^Z")
  expect screen.sent_to(0) == six_numbered
  screen.press("^Y")
  expect screen.sent_to(0) == six_lines
}

test "a switch is undone apart from the letters on either side of it" {
  var screen = editing("")
  screen.press("a^Bb^Z")
  expect screen.sent_to(0) == "a"
  screen.press("^Z")
  expect screen.sent_to(0) == "1. a"
}

test "a switch keeps the selection, and who typing is for" {
  var screen = editing("<0>1")
  screen.press(each(select_word, "{end}{backspace}", "^Kp"))
  caret = copy screen.app.editor.caret
  screen.press("^B")
  expect screen.app.editor.caret == caret
}

test "Ctrl-B does nothing outside the editor, so a preview can't be out of date" {
  var screen = editing(six_lines)
  screen.press("{each("^R1", "^R", "^L", "^E", "^Tb")}^B")
  expect screen.app.editor.report.is_numbered and screen.app.is_saved()
}

test "a number neither makes a flag nor breaks one up, and an exception lasts through a switch" {
  var screen = editing(six_lines)
  screen.press("^Tt£4\r{escape}")
  expect screen.app.editor.flags.is_empty() and screen.sent_to(1) == six_numbered
  screen.press("^TtQuick Seal\r{escape}{down.repeat(6)}\rQuick\rSeal")
  for _ in 0..2 {
    expect screen.open_counts() == [0, 1] and screen.sent_to(1) is none
    screen.press("^B")
  }

  screen.press("^N^OAgreed\r^B")
  expect screen.sent_to(1) == "{six_lines}\nQuick\nSeal"
  screen.press("^B")
  expect screen.sent_to(1) == "{six_numbered}\n5. Quick\n6. Seal"
}

test "an exception for a term in a table lasts through a switch" {
  var screen = Driver.of(scored())
  screen.press("^Tt87.33\r{escape}^N^OAgreed\r")
  before = copy screen.app.editor.report.value
  screen.press("^B")
  expect screen.sent_to(1) is some(sent) and sent.contains("2.\nCriterion")
  screen.press("^B")
  expect before.exceptions.size > 0 and screen.app.editor.report.value == before
}

fn Driver.rows(self, count: Size) -> List<Text> {
  @frame.text().lines()[3..3 + count].map(row => Text(row))
}

test "the editor has each number in the margin, beside its paragraph's label and its flag" {
  var screen = editing(six_lines.replace("End", "<P>End</>\nAcme"))
  expect screen.rows(7) == [
    "           1 │ Results",
    "             │",
    "           2 │ Two tenders came in.",
    "           3 │   Both were valid.",
    "             │",
    "Panel only 4 │ End",
    "           5 ! Acme",
  ]

  screen.press("^B")
  expect screen.rows(1) == ["           │ Results"]
}

test "the editor's numbers keep up with typing, and can't be selected, copied or deleted" {
  var screen = editing(six_lines)
  screen.press("{end}\r")
  expect screen.shows("4 │ End")
  screen.press("S")
  expect screen.shows("2 │ S") and screen.shows("5 │ End") and screen.frame.cursor == (16, 4)
  screen.press("{down.repeat(5)}^W^C{escape}{up.repeat(5)}{end}^V")
  expect screen.sent_to(0) is some(sent) and sent.starts_with("1. Results\n2. SEnd\n\n3. Two")
  screen.press("^A^X^V")
  expect screen.markup() == six_lines.replace("Results", "Results\nSEnd")
}

test "the margin has room for the highest number, even on a narrow screen" {
  (columns, indent) = each((80, 11), (30, 0))
  var screen = Driver.of(numbered("Word\n".repeat(120)), (columns, 24))
  expect screen.rows(10)[8..].map(row => Text(row[indent..])) == ["  9 │ Word", " 10 │ Word"]
  screen.press(down.repeat(120))
  expect screen.frame.text().lines().any(row => row == "{" ".repeat(indent)}120 │ Word")
}

test "a paragraph that wraps has one number in the editor, and loses none of its text" {
  screen = editing("{"x".repeat(300)}\nEnd")
  rows = screen.rows(6)
  expect rows.map(row => Text(row[11..12])) == ["1", " ", " ", " ", " ", "2"]
  expect rows.sum(row => row.count("x")) == 300
}
