import ./driver { Driver, backspace, delete, down, escape, home, left, pasted, right, up }
import ./samples { awarded_sheet, report_on, scored, sheet_of }
import ./sheet { Sheet }

fn Driver.sheet(self) -> Sheet { @app.editor.report.sheet }

fn on_sheet() -> Driver {
  var screen = Driver.of(scored())
  screen.press("^L")
  screen
}

test "a sheet is typed in and awarded, and each change is one undo" {
  var screen = Driver.of(report_on([["Acme"], ["Birch"], ["Cedar"]], ""))
  screen.press("^LaQuality\r60\r10\raPrice\t40%\t30\r")
  screen.press("25\r{right}23\r{right}30\r{up}6\r{left}7.50\r{left}\r9\rw")
  expect screen.sheet() == awarded_sheet() and screen.shows("Acme is the winner.")
  screen.press("{escape}{"^Z".repeat(8)}")
  expect screen.sheet().criteria.size == 1
  screen.press("^Y".repeat(8))
  expect screen.sheet() == awarded_sheet()
}

test "a criterion is changed in one step, or removed with its scores" {
  var screen = on_sheet()
  screen.press("c of work\t^U50\t^U20\r")
  expect screen.shows("Quality of work   50%     20      [9]")
  screen.press("{escape}^Z")
  expect screen.sheet() == awarded_sheet() and screen.shows("criteria have changed")
  screen.press("^L{down}d")
  expect screen.sheet().tenders.map(tender => tender.scores) == [[9], [7.5], [6]]
  expect screen.shows("The award to Acme has ended. The weights add up to 60")
  screen.press("d")
  expect screen.shows("Quality and its scores are removed.")
}

test "a pasted name stays on one line, or is refused" {
  var screen = on_sheet()
  screen.press("a{pasted("Social\nvalue\n")}\r5\r5\r")
  expect screen.sheet().criteria[2].name == "Social value"
  screen.press("a{pasted("a\u{2028}b")}\r5\r5\r")
  expect screen.shows("needs a name, on one line") and screen.sheet().criteria.size == 3
}

test "a score is made blank by Delete, or by an empty entry" {
  var screen = on_sheet()
  screen.press(each(delete, backspace, "\r^U\r"))
  expect screen.sheet().tenders[0].scores == [none, 25] and screen.shows("[]")
}

test "an excluded bidder keeps its scores, and can be put back" {
  var screen = on_sheet()
  screen.press("{right}xw")
  expect screen.shows("winner    excluded")
    and screen.shows("can't be the winner. Birch is excluded.")
  screen.press("x")
  expect screen.sheet() == awarded_sheet()
}

test "an entry that's canceled or changes nothing leaves the report saved" {
  var screen = on_sheet()
  screen.press(each("9.00\r", "\r\r", "c\r", "w", "5{escape}", "aRisk{escape}"))
  expect screen.app.is_saved() and screen.app.mode is :sheet
}

test "with no bidders or no criteria, the keys for them do nothing" {
  var screen = Driver.of(report_on(if each(true, false) { [] } else { [["Acme"]] }, ""))
  screen.press("^L5\r{delete}cdw")
  expect screen.app.is_saved() and screen.app.mode is :sheet
}

test "with 12 bidders and 30 criteria on 80 by 24, every score can be seen and changed" {
  set_time_limit(120s)
  firms: List<List<Text>> = List.filled_by(12, n => ["Building Contractor {n} Limited"])
  criteria = List.filled_by(30, n => {
    Criterion { name: "Method statement and programme, part {n}.", weight: 3, top: 100 }
  })

  var report = report_on(firms, "")
  report.set_sheet(sheet_of(criteria, firms.map(_ => [])))
  var screen = Driver.of(report, (80, 24))
  screen.press("^L")
  for bidder, firm in firms {
    for at, criterion in criteria {
      score = "{at + 10}.{bidder + 10}"
      screen.press("{score}\r")
      expect screen.sheet().tenders[bidder].scores[at] == read_score(score)
      expect screen.shows("[{score.without_trailing_zeros()}]")
      expect screen.shows(firm[0]) and screen.shows(criterion.name)
      screen.press(down)
    }

    expect screen.shows(screen.sheet().total(bidder).text())
    screen.press("{right}{home}")
  }
}
