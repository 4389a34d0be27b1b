import ./driver { Driver, escape }
import ./samples { scored }

test "the export dialog shows what holds each copy back" {
  var screen = Driver.new("Acme and Birch and Birch")
  screen.press("^E\r")
  expect screen.shows("held back by 2 flags") and screen.app.request is none
  screen.press("{escape}^OWinner\r^E")
  expect screen.shows("ready, with 1 exception") and screen.shows("Export 1 copy")
}

fn without_winner(markup: Str) -> Driver {
  var report = scored(markup)
  report.remove_bidder(0)
  Driver.of(report)
}

test "with no winner, the bar, the preview and the export dialog say why a copy is held back" {
  var screen = without_winner("[scores]\n<1>Cedar")
  expect screen.shows("Birch  1!") and screen.shows("Cedar  no winner")
  screen.press("^R2")
  expect screen.shows("│ [scores]") and screen.shows("Held back: its table needs a winner.")
  screen.press("{escape}^E\r")
  expect screen.shows("held back: no winner, and 1 flag")
  expect screen.shows("held back: no winner is named") and screen.app.request is none
}

test "a copy with no [scores] line doesn't wait for a winner, and the dialog names its bidder" {
  var screen = without_winner("<1>[scores]")
  screen.press("^E")
  expect screen.shows("no scores, for: Cedar ") and screen.shows("Export 1 copy")
}

test "the dialog says nothing of scores if every copy has them, or there are no criteria" {
  var screen = if each(true, false) { Driver.of(scored()) } else { Driver.new("Feedback") }
  screen.press("^E")
  expect screen.shows("ready") and not screen.shows("no scores")
}
