import ./driver { Driver, down, escape, right, select_word }

test "one key marks the selection" {
  (key, marked) = each(("o", "one<P> two</>"), ("p", "<P>one two</>"), ("2", "<1>one<P> two</>"))
  var screen = Driver.new("<P>one two")
  screen.press("{select_word}^K{key}")
  expect screen.markup() == marked and screen.app.mode is :editing
}

test "the arrows and Enter mark it too, starting from its present mark" {
  var screen = Driver.new("<0>one")
  screen.press("^W^K\r")
  expect screen.markup() == "<0>one</>"
  screen.press("^W^K{down}\r^W^K3{escape}")
  expect screen.markup() == "<1>one</>"
}

test "with no selection, the menu chooses who to type for" {
  var screen = Driver.new("")
  screen.press("Score: ^K171^Ko.")
  expect screen.markup() == "Score: <0>71</>."
}

test "the menu won't open a hole in a restricted passage" {
  var screen = Driver.new("<0>ab")
  screen.press("{right}^Ko")
  expect screen.shows("stays restricted")
  screen.press("x")
  expect screen.markup() == "<0>axb</>"
}

test "the menu warns before it flattens a hidden aside" {
  var screen = Driver.new("Good <P>(not really)")
  screen.press("^W^K")
  expect screen.shows("several marks")
}
