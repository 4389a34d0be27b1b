import ./driver { Driver, down, escape, left, right }
import ./samples { scored }

test "the sheet shows each bidder's scores and total, and who has won" {
  var screen = Driver.of(scored())
  screen.press(each("^L", "^R1^L"))
  expect screen.frame.text().lines()[3..8] == [
    " Criterion         Weight  Out of  Acme      Birch     Cedar",
    " Quality           60%     10      [9]       7.5       6",
    " Price             40%     30      25        23        30",
    " Total             100%    100     87.33     75.67     76.00",
    "                                   winner",
  ]
}

test "the arrows choose a score, and the screen says whose it is and what it's for" {
  var screen = Driver.of(scored())
  screen.press("^L{left}{right.repeat(3)}{left}{down}")
  expect screen.shows("[23]") and screen.shows("Bidder 2 of 3: Birch")
  expect screen.shows("Criterion 2 of 2: Price")
  screen.press(escape)
  expect screen.app.mode is :editing and screen.app.is_saved()
}

test "a new report's sheet is empty" {
  var screen = Driver.of(Report.new())
  screen.press("^L{right}{down}")
  expect screen.shows("There are no criteria yet.")
}
