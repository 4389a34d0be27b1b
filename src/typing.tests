// Moving and typing, and then the clipboard.
import ./audience { Audience, Reader }
import ./menus { all_audiences }
import ./redact { bar }
import ./samples { Mark, acme, birch, report_on }
import ./driver {
  Driver, backspace, delete, down, end, escape, left, pasted, right, select_down, select_right,
  select_word, text_start, up,
}

test "Up and Down keep their column across a short row" {
  var screen = Driver.new("abcd\n\nefgh")
  screen.press("{right}{right}{down}{down}x{up}{up}y")
  expect screen.markup() == "abcyd\n\nefxgh" and screen.frame.cursor == (17, 3)
}

test "the status line says who typing is for, and typing inherits that" {
  var screen = Driver.new("a <1>bc")
  expect screen.shows("Typing for: Public")
  screen.press("{end}{left}x\ry")
  expect screen.shows("Typing for: Birch") and screen.shows("bx¶")
  expect screen.markup() == "a <1>bx\nyc</>"
}

test "a key that moves nothing doesn't make the next text public" {
  var screen = Driver.new("<0>1")
  screen.press("{end}{backspace}{each("", "^Kp")}")
  audience = screen.app.editor.next_audience()
  screen.press("{each(end, left, right, up, down, escape, "^W", "^A")}2")
  expect audience is not :public and screen.app.editor.report.cells[0].audience == audience
}

test "a mark that's been chosen isn't lost by deleting a stray space" {
  var screen = Driver.new("")
  screen.press("Price:  ^K1{backspace}12")
  expect screen.markup() == "Price: <0>12</>"

  screen = Driver.new("<1>a</> <1>b")
  screen.press("{right}^K1{delete}12")
  expect screen.markup() == "<1>a<P>12<1>b</>"
}

test "undoing a figure doesn't undo the mark that was chosen for it" {
  var screen = Driver.new("")
  screen.press("Price £^K112^Z13")
  expect screen.markup() == "Price £<0>13</>"
}

test "a figure that's typed again where a bidder's was erased isn't marked as a paste would be" {
  var screen = Driver.new("<0>a<1>1<P>b")
  screen.press("{right}{delete}{each("2", pasted("2"))}")
  expect screen.markup() == "<0>a<P>2b</>"
}

test "text can be selected, cut, pasted and deleted" {
  var screen = Driver.new("<P>one</> two three")
  screen.press("{select_word}^X{delete}{end}{backspace}^V")
  expect screen.markup() == "two thre<P>one</>"
}

test "the clipboard keys copy a passage with its mark, and a terminal's paste inherits one" {
  var screen = Driver.new("<0>one</> two")
  screen.press("{select_word}^C{end}^V{left}{pasted("x")}")
  expect screen.markup() == "<0>one</> two<0>onxe</>"
}

// Cuts one of five lines, with its break, and pastes it once the cursor has gone from the top by
// these keys.
fn after_moving(line: Size, keys: Str) -> Driver {
  firms: List<List<Text>> = [["Acme"], ["Birch"], ["Cedar"]]
  var screen = Driver.of(report_on(firms, "Results\n<0>Low.\n<1>Weak.\n<2>Late.\n</>End\n"))
  screen.press("{down.repeat(line)}{select_down}^X{text_start}{keys}^V")
  screen
}

// Returns the warning on the message line, if there is one.
fn Driver.warning(self) -> Text? {
  notice = try @app.notice
  expect notice is :warning(_) and @shows(notice.text())
  notice.text()
}

test "a bidder's feedback is still its own when it's moved beside or between the others'" {
  screen = after_moving(2, down)
  expect screen.warning() is none and screen.sent_to(1) == "Results\nWeak.\n{bar}End\n"

  between = after_moving(3, down.repeat(2))
  expect between.markup() == "Results\n<0>Low.\n<2>Late.\n<1>Weak.\n</>End\n"
  expect between.warning() is none
}

// Copies Birch's "Weak", and pastes it once the cursor has gone by these keys from before the "a".
fn after_pasting(keys: Str) -> Driver {
  var screen = Driver.new("<1>Weak</> a<P>bc")
  screen.press("{select_word}^C{text_start}{right.repeat(5)}{keys}^V")
  screen
}

test "a bidder's text is still its own at the edge of a hidden passage, even if public is chosen" {
  screen = after_pasting("{right}{each("", "^Ko")}")
  expect screen.markup() == "<1>Weak</> a<1>Weak<P>bc</>" and screen.warning() is none
}

test "a bidder's text is panel only under another's mark, inside a passage or over a selection" {
  (keys, markup) = each<(Text, Str)>(
    ("{right}^K1", "<1>Weak</> a<P>Weakbc</>"),
    ("{right}{right}", "<1>Weak</> a<P>bWeakc</>"),
    (select_right, "<1>Weak</> <P>Weakbc</>"),
  )

  screen = after_pasting(keys)
  expect screen.markup() == markup
  expect screen.warning() == "Some pasted text lost readers, and is now marked: Panel only."
}

test "a paste that loses readers says so, and names its new mark" {
  inside = after_moving(2, "{down}{right}")
  expect inside.markup() == "Results\n<0>L<P>Weak.\n<0>ow.\n<2>Late.\n</>End\n"
  expect inside.warning() is some(text) and text.contains("Panel only")

  beside = after_moving(4, down)
  expect beside.markup() == "Results\n<0>End\nLow.\n<1>Weak.\n<2>Late.\n</>"
  expect beside.warning() is some(text) and text.contains("Acme")
}

test "a paste's warning has both new marks on one row, and wraps on a narrow screen" {
  (columns, shown) = each((80, "is now marked: Birch, Panel only."), (30, "Panel only."))
  var screen = Driver.new("a<0>b<1>cd", (columns, 16))
  screen.press("{select_right}{select_right}^C{end}{left}^V")
  expect screen.markup() == "a<0>b<1>ca<P>b<1>d</>" and screen.shows(shown)
}

// Each of these comes between copying and pasting.
const keys_before_pasting: List<Str> = [
  "",
  "",
  "",
  select_right,
  backspace,
  "^Ko",
  "^Kp",
  "^K1",
  "^Tdy^C",
]

test "any paste warns just when some of it has lost a reader, and names each new mark" (
  marks: [Mark; 5],
  copied: (u8, u8),
  place: u8,
  keys: u8,
) {
  var screen = Driver.new(marks.map(mark => "{mark.tag}x").join(""))
  from = copied.0 % 5
  screen.app.editor.select(Span { start: from, end: from + 1 + copied.1 % (5 - from) })
  clipboard = copy screen.app.editor.selected()
  screen.press("^C{text_start}{right.repeat(place % 6)}")
  screen.press(keys_before_pasting[keys % keys_before_pasting.size])
  start = screen.app.editor.selection().start
  screen.press("^V")

  report = screen.app.editor.report
  var new_marks = List<Audience>()
  for at, was in clipboard {
    now = report.cells[start + at].audience
    for reader in [Reader.public, :bidder(acme), :bidder(birch)] {
      expect reader.can_read(was.audience) or not reader.can_read(now)
      if reader.can_read(was.audience) and not reader.can_read(now) { new_marks.push(now) }
    }
  }

  for mark in all_audiences(report) {
    expect (screen.warning() else "").contains(audience_name(report, mark)) == new_marks.has(mark)
  }

  expect (screen.warning() is none) == new_marks.is_empty()
}
