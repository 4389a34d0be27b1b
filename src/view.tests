import ./audience { Audience, Reader }
import ./cells { Span }
import ./redact { bar }
import ./samples { Mark, acme, birch, report_on }
import ./driver {
  Driver, backspace, delete, down, end, escape, left, page_down, page_up, pasted, right,
  select_down, select_left, select_right, select_word, select_word_left, text_start, up,
}

test "the margin says who each row is for" {
  screen = Driver.new("Open\n<0>Good</>\n<P>Close</>\n<0>a<1>b")
  expect screen.frame.text().lines()[3..7] == [
    "           │ Open",
    "Acme       │ Good",
    "Panel only │ Close",
    "(several)  │ ab",
  ]
}

test "the status line says who typing is for, and typing inherits that" {
  var screen = Driver.new("a <1>bc")
  expect screen.shows("Typing for: Public")
  screen.press("{end}{left}x\ry")
  expect screen.shows("Typing for: Birch") and screen.shows("bx¶")
  expect screen.markup() == "a <1>bx\nyc</>"
}

test "a key that moves nothing doesn't make the next text public" {
  var screen = Driver.new("<0>1")
  screen.press("{end}{backspace}{each("", "^Kp")}")
  audience = screen.app.editor.next_audience()
  screen.press("{each(end, left, right, up, down, escape, "^W", "^A")}2")
  expect audience is not :public and screen.app.editor.report.cells[0].audience == audience
}

test "text can be selected, cut, pasted and deleted" {
  var screen = Driver.new("<P>one</> two three")
  screen.press("{select_word}^X{delete}{end}{backspace}^V")
  expect screen.markup() == "two thre<P>one</>"
}

test "Up and Down keep their column across a short row" {
  var screen = Driver.new("abcd\n\nefgh")
  screen.press("{right}{right}{down}{down}x{up}{up}y")
  expect screen.markup() == "abcyd\n\nefxgh" and screen.frame.cursor == (17, 3)
}

test "the screen scrolls to follow the cursor" {
  var screen = Driver.new("first\n{"-\n".repeat(40)}last")
  expect screen.shows("first") and not screen.shows("last")
  screen.press(down.repeat(41))
  expect screen.shows("last") and not screen.shows("first")
}

test "quitting asks first only if there's something to lose" {
  var screen = Driver.new("")
  screen.press("a^Q")
  expect screen.shows("Save before quitting?")
  screen.press("{each(escape, "^C")}^C")
  expect screen.app.mode is :editing and not screen.session.has_quit()

  screen = Driver.new("")
  screen.press("^Q")
  expect screen.session.has_quit()
}

test "the export dialog shows what holds each copy back" {
  var screen = Driver.new("Acme and Birch and Birch")
  screen.press("^E\r")
  expect screen.shows("held back by 2 flags") and screen.app.request is none
  screen.press("{escape}^OWinner\r^E")
  expect screen.shows("ready, with 1 exception") and screen.shows("Export 1 copy")
}

test "the help lists the keys" {
  var screen = Driver.new("", (80, 24))
  screen.press("^G")
  expect screen.shows("Make an exception") and screen.shows("score sheet")
  expect screen.shows("[scores]") and screen.shows("Esc Close")
  expect screen.shows("paragraph numbers") and screen.shows("Save, and quit")
}

// Every key that does something, and a few sequences that reach deeper than single keys would.
fn any_keys() -> List<Text> {
  "ABCDEFGKLNOPQRTVWXYZ".char_list().map(letter => "^{letter}")
    + "abctrdywxop12\r\t".char_list().map(key => "{key}")
    + [backspace, up, down, left, right, end, delete, escape, select_word, page_up, page_down]
    + [" Acme ", "評e\u{301}", "^Tdy", "^TbCedar\r", "^N^Owhy\r"]
    + ["\r[scores]\r", "^LaAcme\r100\r10\r", "^L5\r{right}5\rw"]
}

test "no keys make the view panic, on a screen of any size" (choices: List<u8>, size: (u8, u8)) {
  var screen = Driver.new("Acme <0>£1,250,000\n<1>Birch\t<P>note", (size.0 % 100, size.1 % 30))
  keys = any_keys()
  for choice in choices.first_items(60) {
    screen.press(keys[choice % keys.size])
    expect screen.app.editor.selection().end <= screen.app.editor.report.cells.size
  }
}

// Moves, edits and changes of bidders, but no marking of selected text. A choice for what's typed
// next isn't that.
const unmarking_keys: List<Text> = ["^A", "^W", "^X", "^C", "^V", "^Z", "^Y", "^N^D", "x", "\r"]
  + [backspace, delete, right, left, select_right, select_left, select_word_left, pasted("pasted")]
  + ["{escape}^Ko^C", "{escape}^K2^C", "^Tdy^C", "^TbCedar\r^C", "^TbAcme\r^C", "^Tr Ltd\r^C", "^B"]

test "no keys show hidden text to a new reader, short of marking it" (choices: List<u8>) {
  // No key types these letters, so each is known wherever it turns up.
  secrets: List<(Char, Audience)> = [('α', :bidder(acme)), ('β', :bidder(birch)), ('π', :panel)]
  var screen = Driver.new("<0>αα</> <1>ββ<P>ππ</> Acme<1>β")
  for choice in choices.first_items(40) {
    screen.press(unmarking_keys[choice % unmarking_keys.size])
    for (secret, audience) in secrets {
      expect screen.app.editor.report.cells.all(cell => {
        cell.char != secret or cell.audience == audience or cell.audience is :panel
      })
    }
  }
}

test "the clipboard keys copy a passage with its mark, and a terminal's paste inherits one" {
  var screen = Driver.new("<0>one</> two")
  screen.press("{select_word}^C{end}^V{left}{pasted("x")}")
  expect screen.markup() == "<0>one</> two<0>onxe</>"
}

test "a mark that's been chosen isn't lost by deleting a stray space" {
  var screen = Driver.new("")
  screen.press("Price:  ^K1{backspace}12")
  expect screen.markup() == "Price: <0>12</>"

  screen = Driver.new("<1>a</> <1>b")
  screen.press("{right}^K1{delete}12")
  expect screen.markup() == "<1>a<P>12<1>b</>"
}

test "undoing a figure doesn't undo the mark that was chosen for it" {
  var screen = Driver.new("")
  screen.press("Price £^K112^Z13")
  expect screen.markup() == "Price £<0>13</>"
}

// Cuts one of five lines, with its break, and pastes it once the cursor has gone from the top by
// these keys.
fn after_moving(line: Size, keys: Str) -> Driver {
  firms: List<List<Text>> = [["Acme"], ["Birch"], ["Cedar"]]
  var screen = Driver.of(report_on(firms, "Results\n<0>Low.\n<1>Weak.\n<2>Late.\n</>End\n"))
  screen.press("{down.repeat(line)}{select_down}^X{text_start}{keys}^V")
  screen
}

// Returns the warning on the message line, if there is one.
fn Driver.warning(self) -> Text? {
  notice = try @app.notice
  expect notice.is_warning and @shows(notice.text)
  notice.text
}

test "a bidder's feedback is still its own when it's moved beside or between the others'" {
  screen = after_moving(2, down)
  expect screen.warning() is none and screen.sent_to(1) == "Results\nWeak.\n{bar}End\n"

  between = after_moving(3, down.repeat(2))
  expect between.markup() == "Results\n<0>Low.\n<2>Late.\n<1>Weak.\n</>End\n"
  expect between.warning() is none
}

test "a figure that's typed again where a bidder's was erased isn't marked as a paste would be" {
  var screen = Driver.new("<0>a<1>1<P>b")
  screen.press("{right}{delete}{each("2", pasted("2"))}")
  expect screen.markup() == "<0>a<P>2b</>"
}

test "a paste that loses readers says so, and names its new mark" {
  inside = after_moving(2, "{down}{right}")
  expect inside.markup() == "Results\n<0>L<P>Weak.\n<0>ow.\n<2>Late.\n</>End\n"
  expect inside.warning() is some(text) and text.contains("Panel only")

  beside = after_moving(4, down)
  expect beside.markup() == "Results\n<0>End\nLow.\n<1>Weak.\n<2>Late.\n</>"
  expect beside.warning() is some(text) and text.contains("Acme")
}

test "a paste's warning has both new marks on one row, and wraps on a narrow screen" {
  (columns, shown) = each((80, "is now marked: Birch, Panel only."), (30, "Panel only."))
  var screen = Driver.new("a<0>b<1>cd", (columns, 16))
  screen.press("{select_right}{select_right}^C{end}{left}^V")
  expect screen.markup() == "a<0>b<1>ca<P>b<1>d</>" and screen.shows(shown)
}

// Each of these comes between copying and pasting.
const keys_before_pasting: List<Str> = [
  "",
  "",
  "",
  select_right,
  backspace,
  "^Ko",
  "^Kp",
  "^K1",
  "^Tdy^C",
]

test "any paste warns just when some of it has lost a reader, and names each new mark" (
  marks: [Mark; 5],
  copied: (u8, u8),
  place: u8,
  keys: u8,
) {
  var screen = Driver.new(marks.map(mark => "{mark.tag}x").join(""))
  from = copied.0 % 5
  screen.app.editor.select(Span { start: from, end: from + 1 + copied.1 % (5 - from) })
  clipboard = copy screen.app.editor.selected()
  screen.press("^C{text_start}{right.repeat(place % 6)}")
  screen.press(keys_before_pasting[keys % keys_before_pasting.size])
  start = screen.app.editor.selection().start
  screen.press("^V")

  report = screen.app.editor.report
  var new_marks = List<Audience>()
  for at, was in clipboard {
    now = report.cells[start + at].audience
    for reader in [Reader.public, :bidder(acme), :bidder(birch)] {
      expect reader.can_read(was.audience) or not reader.can_read(now)
      if reader.can_read(was.audience) and not reader.can_read(now) { new_marks.push(now) }
    }
  }

  for mark in menus.all_audiences(report) {
    expect (screen.warning() else "").contains(audience_name(report, mark)) == new_marks.has(mark)
  }

  expect (screen.warning() is none) == new_marks.is_empty()
}
