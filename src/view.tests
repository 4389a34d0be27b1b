import ./driver { Driver, delete, down, end, escape, left, right, select_word, up }

test "the margin says who each row is for" {
  screen = Driver.new("Open\n<0>Good</>\n<P>Close</>\n<0>a<1>b")
  expect screen.frame.text().lines()[3..7] == [
    "           │ Open",
    "Acme       │ Good",
    "Panel only │ Close",
    "(several)  │ ab",
  ]
}

test "the status line says who typing is for, and typing inherits that" {
  var screen = Driver.new("a <1>bc")
  expect screen.shows("Typing for: Public")
  screen.press("{end}{left}x\ry")
  expect screen.shows("Typing for: Birch") and screen.shows("bx¶")
  expect screen.markup() == "a <1>bx\nyc</>"
}

test "text can be selected, cut, pasted and deleted" {
  var screen = Driver.new("<P>one</> two three")
  screen.press("{select_word}^X{delete}{end}\x7f^V")
  expect screen.markup() == "two thre<P>one</>"
}

test "Up and Down keep their column across a short row" {
  var screen = Driver.new("abcd\n\nefgh")
  screen.press("{right}{right}{down}{down}x{up}{up}y")
  expect screen.markup() == "abcyd\n\nefxgh" and screen.frame.cursor == (17, 3)
}

test "the screen scrolls to follow the cursor" {
  var screen = Driver.new("first\n{"-\n".repeat(40)}last")
  expect screen.shows("first") and not screen.shows("last")
  screen.press(down.repeat(41))
  expect screen.shows("last") and not screen.shows("first")
}

test "quitting asks first only if there's something to lose" {
  var screen = Driver.new("")
  screen.press("a^Q")
  expect screen.shows("Save before quitting?")
  screen.press("{each(escape, "^C")}^C")
  expect screen.app.mode is :editing and not screen.session.has_quit()

  screen = Driver.new("")
  screen.press("^Q")
  expect screen.session.has_quit()
}
