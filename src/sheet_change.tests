import ./driver { Driver, delete, down, escape, right }
import ./samples { edit_sheet, on_quality, scored }

test "a change of bidders that ends the award says so, and so do its undo and its redo" {
  (pressed, message) = each(
    ("dy", "The award to Acme has ended."),
    ("bDelta\r", "The award to Acme has ended. Delta has no score for Quality."),
  )

  var screen = Driver.of(scored())
  screen.press("^T{pressed}")
  expect screen.shows(message)
  screen.press("{escape}^Z")
  expect screen.shows("as a bidder. Acme is the winner again.")
  screen.press("^Y")
  expect screen.shows("The award to Acme has ended.")
}

test "removing a loser warns of its scores, and leaves the award alone" {
  var screen = Driver.of(scored())
  screen.press("^T{down}d")
  expect screen.shows("Its scores will go with it.")
  screen.press("y")
  expect screen.app.notice is none and screen.app.editor.report.sheet.winner == 0
}

test "undoing a score says so, and doesn't clear the news of a term that has been unlisted" {
  var screen = Driver.of(scored())
  screen.app.change_sheet(sheet => sheet.set_score(1, 1, 24))
  screen.press("^TtSeal\r{escape}^Z^Z")
  expect screen.shows("Seal is no longer listed. Birch's score for Price is 23 again.")
}

test "news of the sheet takes the place of the last, and goes after the latest news of the list" {
  var report = on_quality("Results")
  report.add_term(0, "Seal")
  edit_sheet(edit report, sheet => sheet.award(0))
  var screen = Driver.of(report)
  screen.press("^T{down}d{escape}^L{right}x{delete}{escape}")
  for (keys, message) in [
    ("^Z", "Birch's score for Quality is 7.5 again."),
    ("^Z", "Birch is put back."),
    ("^Z", "Seal is listed again."),
    ("^Y^Y", "Seal is no longer listed. Birch is excluded again."),
    ("^Y", "Seal is no longer listed. Birch's score for Quality is blank again."),
  ] {
    screen.press(keys)
    expect screen.frame.text().lines().has(message)
  }
}
