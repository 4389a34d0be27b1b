import ./audience { Audience }
import ./samples { acme, birch }
import ./driver {
  Driver, backspace, delete, down, end, escape, left, page_down, page_up, pasted, right,
  select_left, select_right, select_word, select_word_left, up,
}

test "the margin says who each row is for" {
  screen = Driver.new("Open\n<0>Good</>\n<P>Close</>\n<0>a<1>b")
  expect screen.frame.text().lines()[3..7] == [
    "           │ Open",
    "Acme       │ Good",
    "Panel only │ Close",
    "(several)  │ ab",
  ]
}

test "the screen scrolls to follow the cursor" {
  var screen = Driver.new("first\n{"-\n".repeat(40)}last")
  expect screen.shows("first") and not screen.shows("last")
  screen.press(down.repeat(41))
  expect screen.shows("last") and not screen.shows("first")
}

test "quitting asks first only if there's something to lose" {
  var screen = Driver.new("")
  screen.press("a^Q")
  expect screen.shows("Save before quitting?")
  screen.press("{each(escape, "^C")}^C")
  expect screen.app.mode is :editing and not screen.session.has_quit()

  screen = Driver.new("")
  screen.press("^Q")
  expect screen.session.has_quit()
}

test "a key that has nothing to act on says so, and leaves the report saved" {
  var screen = Driver.new("Results")
  for (keys, message) in [
    ("^D", "The cursor isn't on an open flag. Ctrl-N goes to the next one."),
    ("^O", "The cursor isn't on an open flag. Ctrl-N goes to the next one."),
    ("^C", "Nothing is selected. To quit, press Ctrl-Q."),
    ("^F", "No listed term can be seen by the wrong reader."),
    ("^C^R1^Z", "To undo, go back to the editor first."),
  ] {
    screen.press(keys)
    expect screen.shows(message) and screen.app.is_saved()
  }
}

test "the help lists the keys" {
  var screen = Driver.new("", (80, 24))
  screen.press("^G")
  expect screen.shows("Make an exception") and screen.shows("score sheet")
  expect screen.shows("[scores]") and screen.shows("Esc Close")
  expect screen.shows("paragraph numbers") and screen.shows("Save, and quit")
}

// Every key that does something, and a few sequences that reach deeper than single keys would.
fn any_keys() -> List<Text> {
  "ABCDEFGKLNOPQRTVWXYZ".char_list().map(letter => "^{letter}")
    + "abctrdywxop12\r\t".char_list().map(key => "{key}")
    + [backspace, up, down, left, right, end, delete, escape, select_word, page_up, page_down]
    + [" Acme ", "評e\u{301}", "^Tdy", "^TbCedar\r", "^N^Owhy\r"]
    + ["\r[scores]\r", "^LaAcme\r100\r10\r", "^L5\r{right}5\rw"]
}

test "no keys make the view panic, on a screen of any size" (choices: List<u8>, size: (u8, u8)) {
  var screen = Driver.new("Acme <0>£1,250,000\n<1>Birch\t<P>note", (size.0 % 100, size.1 % 30))
  keys = any_keys()
  for choice in choices.first_items(60) {
    screen.press(keys[choice % keys.size])
    expect screen.app.editor.selection().end <= screen.app.editor.report.cells.size
  }
}

// Moves, edits and changes of bidders, but no marking of selected text. A choice for what's typed
// next isn't that.
const unmarking_keys: List<Text> = ["^A", "^W", "^X", "^C", "^V", "^Z", "^Y", "^N^D", "x", "\r"]
  + [backspace, delete, right, left, select_right, select_left, select_word_left, pasted("pasted")]
  + ["{escape}^Ko^C", "{escape}^K2^C", "^Tdy^C", "^TbCedar\r^C", "^TbAcme\r^C", "^Tr Ltd\r^C", "^B"]

test "no keys show hidden text to a new reader, short of marking it" (choices: List<u8>) {
  // No key types these letters, so each is known wherever it turns up.
  secrets: List<(Char, Audience)> = [('α', :bidder(acme)), ('β', :bidder(birch)), ('π', :panel)]
  var screen = Driver.new("<0>αα</> <1>ββ<P>ππ</> Acme<1>β")
  for choice in choices.first_items(40) {
    screen.press(unmarking_keys[choice % unmarking_keys.size])
    for (secret, audience) in secrets {
      expect screen.app.editor.report.cells.all(cell => {
        cell.char != secret or cell.audience == audience or cell.audience is :panel
      })
    }
  }
}
