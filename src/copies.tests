// The score sheet from end to end: keys go in, and each bidder's copy comes out.
import ./cells { text_of }
import ./driver { Driver, backspace, down, escape, left, right, up }
import ./preview { Preview }
import ./redact { bar }
import ./report_json
import ./samples { blacked_out, scored, with_table }

const for_acme = """
  Results
  Criterion  Weight  Out of  Yours
  Quality    60%     10      9
  Price      40%     30      25
  Total      100%    100     87.33
  End
  """

const for_birch = """
  Results
  Criterion  Weight  Out of  Yours  Winner
  Quality    60%     10      7.5    9
  Price      40%     30      23     25
  Total      100%    100     75.67  87.33
  End
  """

const for_cedar = """
  Results
  Criterion  Weight  Out of  Yours  Winner
  Quality    60%     10      6      9
  Price      40%     30      30     25
  Total      100%    100     76.00  87.33
  End
  """

// These are the keys that open the sheet at that bidder's Quality.
const sheet_at_acme = "^L"
const sheet_at_birch = "^L{right}"
const sheet_at_cedar = "^L{right}{right}"

fn after(keys: Str) -> Driver {
  var screen = Driver.of(scored(), (80, 24))
  screen.press(keys)
  screen
}

// Returns each bidder's copy, having checked that it's as previewed, and the same once reopened.
fn Driver.sent(self) -> List<Text?> {
  report = @app.editor.report
  opened = Driver.of(report_json.reopened(report))
  List.filled_by(report.bidders.size, at => {
    reader = Reader.bidder(report.bidders[at].id)
    sent = @sent_to(at)
    expect sent is none or sent == text_of(Preview.new(report, reader, 0).text)
    expect (sent is none) == (@open_counts()[at] > 0 or @app.editor.waiting.has(reader))
    expect opened.sent_to(at) == sent
    sent
  })
}

fn Driver.held_back(self) -> List<Bool> { @sent().map(sent => sent is none) }

test "each bidder gets its own scores, and each loser the winner's too" {
  expect after("").sent() == [for_acme, for_birch, for_cedar]
  expect after("^Rp").shows("Out of  Acme   Birch  Cedar")
  expect after("^Ro").frame.text().lines().any(line => line.ends_with("Weight  Out of"))
}

test "an excluded bidder is told just that, even with a blank score or no winner" {
  screen = after("{sheet_at_cedar}x{each("", backspace, "{left}{left}{backspace}")}")
  expect screen.sent()[2] == "Results\nYour tender was excluded.\nEnd"
}

test "nothing that's done to one loser changes another bidder's copy" {
  rescore = "{sheet_at_cedar}{down}0.05\r{up}8.25\r"
  expect after(rescore).shows("49.57")
  keys = each(rescore, "^T{down}{down}r Ltd\r", "^T{down}{down}dy", "{sheet_at_cedar}x")
  expect after(keys).sent()[..2] == [for_acme, for_birch]
}

test "a wrong score, weight or top score is refused with its reason" {
  (keys, reason) = each(
    ("10.5\r", "above its criterion's top score"),
    ("-1\r", "below 0"),
    ("7.555\r", "two decimals"),
    ("seven\r", "is a number"),
    ("c\t^U0\r", "A weight is a whole number from 1 to 100"),
    ("c\t\t^U8\r", "below a score that's already given"),
  )

  screen = after("{sheet_at_birch}{keys}")
  expect screen.shows(reason) and screen.app.is_saved() and screen.sent()[1] == for_birch
}

test "an award is refused for weights that don't add up, or a blank score" {
  (keys, reason) = each(
    ("c\t^U30\r", "The weights add up to 90, not 100."),
    (backspace, "Birch has no score for Price."),
  )

  var screen = after("{sheet_at_birch}{down}{keys}")
  expect screen.shows("The award to Acme has ended.")
  screen.press("{left}{up}w")
  expect screen.shows("Acme can't be the winner. {reason}")
}

test "an award may go to either of two totals that round the same" {
  var screen = after("{sheet_at_acme}c\t^U50\t^U100\r80.01\r{right}80.02\r{right}80\r")
  screen.press("{down}c\t^U50\t^U100\r70\r{left}70\r{left}70\r")
  expect screen.shows("75.01     75.01     75.00") and screen.held_back() == [true, true, true]
  screen.press("{sheet_at_cedar}w")
  expect screen.shows("Cedar can't be the winner. Acme has a higher total.")
  screen.press("{sheet_at_acme}w")
  expect screen.app.editor.report.sheet.winner == 0
  screen.press("{sheet_at_birch}w")
  expect screen.app.editor.report.sheet.winner == 1
}

test "a higher total ends the award, and only undoing it brings that back" {
  var screen = after("{sheet_at_cedar}8\r")
  expect screen.shows("88.00") and screen.shows("The award to Acme has ended.")
  expect screen.held_back() == [true, true, true]
  screen.press("6\r")
  expect screen.held_back() == [true, true, true]
  screen.press("{escape}^Z^Z")
  expect screen.sent() == [for_acme, for_birch, for_cedar]
}

test "a score that puts a loser ahead ends the award, though its next score would put it behind" {
  var screen = after("{sheet_at_cedar}8.25\r{down}0.05\r")
  expect screen.held_back() == [true, true, true]
  screen.press("{sheet_at_acme}w")
  expect screen.sent()[..2] == [for_acme, for_birch]
}

test "with the winner removed, or a bidder added, the copies wait for a new award" {
  expect after("^TbDelta\r").held_back() == [true, true, true, true]
  var screen = after("^Tdy{escape}")
  expect screen.held_back() == [true, true]
  screen.press("^L{right}w")
  expect screen.sent()[0]
    == for_birch.replace(" 9\n", " 6\n").replace(" 25\n", " 30\n").replace("87.33", "76.00")
}

test "the [scores] line is marked like any other text" {
  var screen = after("{down}^W^K2")
  hidden = "Results\n{bar}\nEnd"
  expect screen.sent() == [hidden, for_birch, hidden]
  screen.press("{sheet_at_cedar}8\r^E")
  expect screen.sent() == [hidden, none, hidden]
  expect screen.shows("no scores, for: Acme, Cedar")
  expect Driver.of(scored("See [scores] below")).sent()[1] == "See [scores] below"
}

test "a [scores] line that's typed straight after one bidder's feedback gives the others a table" {
  var screen = Driver.of(scored(""))
  screen.press("^K1Low.\r^Ko[scores]\rEnd")
  expect screen.sent()[..2]
    == [for_acme.replace("Results", "Low."), for_birch.replace("Results", bar)]
  expect Driver.of(scored("See [scores]<0> below")).sent()[1] == "See [scores]{bar}"
}

test "a rival's term in the table needs an exception, which lapses when that table changes" {
  var screen = after("^T{down}{down}tQuickSeal\r{escape}^Lc^UQuickSeal use\r{escape}")
  expect screen.held_back() == [true, true, false]
  revision = screen.app.editor.revision
  screen.press("^N^D")
  expect screen.app.editor.caret.cursor == 8 and screen.app.editor.revision == revision
  screen.press("^OAgreed\r")
  expect screen.held_back() == [false, false, false]
  screen.press("{sheet_at_birch}{down}24\r")
  expect screen.held_back() == [false, true, false]
  screen.press("{escape}^Z")
  expect screen.held_back() == [false, false, false]
  expect after("^Tt87.33\r").held_back() == [false, true, true]
}

const neighbors: List<Str> = ["", "\n", "x", "<1>x</>", "<0>x</>", "<0>\n</>", " <P>x</> "]

test "whatever is beside a table, it waits for a winner and is searched like any other" {
  set_time_limit(120s)
  var report = scored("{each(neighbors)}[scores]{each(neighbors)}")
  reader = Reader.bidder(report.bidders[1].id)
  plain = blacked_out(report.cells, reader)
  expected = with_table(plain, for_birch.trim_prefix("Results\n").trim_suffix("\nEnd"))
  expect Driver.of(report).sent()[1] == expected

  // A rival's term in the table holds the copy back, and so does the lack of a winner.
  has_table = expected != plain
  var screen = Driver.of(report)
  screen.press("^Tt87.33\r^C")
  expect screen.held_back()[1] == has_table
  while screen.open_counts()[1] > 0 { screen.press("^R2^N^OAgreed\r") }

  expect screen.sent()[1] == expected
  screen.press("{sheet_at_birch}{down}24\r")
  expect screen.held_back()[1] == has_table

  _ = report.add_bidder("Delta")
  expect Driver.of(report).held_back()[1] == has_table
  expect text_of(Preview.new(report, reader, 0).text) == plain
}

// Each of these starts and ends in the editor. Those for a bidder are pressed in its column.
table Deed   | keys: Str {
  low        | "1.25\r"
  middling   | "7.5\r"
  high       | "9\r"
  top        | "10\r"
  blank      | backspace
  exclude    | "x"
  award      | "w"
  reweigh    | "c\t^U60\r"
  name_rival | "c^UCedar\r"
  add_bidder | "^C^TbDelta\r"
  remove     | "^C^T{down}dy"
  list_total | "^C^Tt87.33\r"
  allow      | "^C^N^OAgreed\r"
  mark       | "^C^W^K2"
  type_line  | "^C[scores]\r"
  undo       | "^C^Z"
  redo       | "^C^Y"
}

// A slow model of a total, which is the sum of score ÷ top score × weight, with halves rounded up.
// It's for a sheet of Quality out of 10 and Price out of 30.
fn hundredths(report: Report, bidder: Size) -> Int {
  var thirtieths = 0
  for at, criterion in report.sheet.criteria {
    units = report.sheet.tenders[bidder].scores[at]?.units else panic("a needed score is blank")
    thirtieths += units * criterion.weight * (30 / criterion.top)
  }

  (thirtieths + 15) / 30
}

test "after any keys, a copy has only its own scores and those of a winner who's still ahead" (
  deeds: List<(Deed, u8)>,
) {
  set_time_limit(120s)
  var screen = after("")
  for (deed, column) in deeds.first_items(10) {
    had_winner = screen.app.editor.report.sheet.winner is not none
    screen.press("^L{right.repeat(column % 3)}{deed.keys}^C")
    report = screen.app.editor.report
    sheet = report.sheet
    expect had_winner or sheet.winner is none or deed is :award | :undo | :redo
    for at, sent in screen.sent() {
      totals = (sent else continue).lines().filter(line => line.starts_with("Total"))
      for line in totals {
        winner = sheet.winner else panic("a table went out with no winner")
        shown = line.words().list()[3..].map(word => word.replace(".", "").to_int())
        expect shown == (if at == winner { [at][..] } else { [at, winner][..] }).map(
          each => some(hundredths(report, each))
        )
        for other, tender in sheet.tenders {
          expect tender.is_excluded or hundredths(report, other) <= hundredths(report, winner)
        }
      }
    }
  }
}

test "any scores for one loser leave the other copies the same, while the award stands" (
  quality: u16,
  price: u16,
  is_near_top: Bool,
) {
  typed = [(quality, 1000), (price, 3000)].map(((drawn, top)) => {
    n = if is_near_top { top - Int(drawn) % (top + 1) } else { Int(drawn) % (top + 1) }
    "{n / 100}.{(n % 100).zero_pad(2)}\r"
  })

  screen = after("{sheet_at_cedar}{down}0\r{up}{typed[0]}{down}{typed[1]}")
  if screen.app.editor.report.sheet.winner is not none {
    expect screen.sent()[..2] == [for_acme, for_birch]
  } else {
    expect hundredths(screen.app.editor.report, 2) > 8733 and not screen.held_back().has(false)
  }
}
