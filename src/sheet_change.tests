import ./driver { Driver, down, escape }
import ./samples { edit_sheet, scored }

test "a change of bidders that ends the award says so, and so do its undo and its redo" {
  (pressed, message) = each(
    ("dy", "The award to Acme has ended."),
    ("bDelta\r", "The award to Acme has ended. Delta has no score for Quality."),
  )

  var screen = Driver.of(scored())
  screen.press("^T{pressed}")
  expect screen.shows(message)
  screen.press("{escape}^Z")
  expect screen.shows("as a bidder. Acme is the winner again.")
  screen.press("^Y")
  expect screen.shows("The award to Acme has ended.")
}

test "removing a loser warns of its scores, and leaves the award alone" {
  var screen = Driver.of(scored())
  screen.press("^T{down}d")
  expect screen.shows("Its scores will go with it.")
  screen.press("y")
  expect screen.app.notice is none and screen.app.editor.report.sheet.winner == 0
}

test "undoing a score says so, and doesn't clear the news of a term that has been unlisted" {
  var screen = Driver.of(scored())
  screen.app.revise(changed => edit_sheet(edit changed, sheet => sheet.set_score(1, 1, 24)))
  screen.press("^TtSeal\r{escape}^Z^Z")
  expect screen.shows("Seal is no longer listed. Birch's score for Price is 23 again.")
}
