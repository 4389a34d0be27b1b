import ./samples { acme, birch, markup_of, sample }

fn editing(markup: Str, start: Size, end: Size) -> Editor {
  var editor = Editor.new(sample(markup))
  editor.select(Span { start, end })
  editor
}

fn Editor.markup(self) -> Text { markup_of(@report.cells) }

test "a figure that's erased and typed again is still restricted" {
  var editor = editing("£<0>12</>.", 3, 3)
  for toward in [2, 1, 0] { editor.delete(toward) }
  expect editor.next_audience() == :bidder(acme)
  editor.type_text("£13")
  expect editor.markup() == "<0>£13</>."
}

test "a choice lasts until the cursor moves" {
  var editor = editing("ab", 1, 1)
  expect editor.mark(:panel)
  editor.type_text("x")
  expect editor.mark(:public)
  editor.type_text("y")
  editor.type_text("z")
  editor.move_to(2)
  editor.type_text("w")
  expect editor.markup() == "a<P>xw</>yzb"
}

test "a choice ends on deleting back into a restricted passage" {
  var editor = editing("<0>12", 2, 2)
  expect editor.mark(:public)
  editor.delete(1)
  editor.type_text("3")
  expect editor.markup() == "<0>13</>"
}

test "a wider audience can't be chosen inside a restricted passage" {
  var editor = editing("<0>ab", 1, 1)
  expect not editor.mark(each(:public, :bidder(birch)))
  expect editor.next_audience() == :bidder(acme)
}

test "text that's cut and pasted keeps its marks, even if their bidder has gone" {
  var editor = editing("<0>a<1>b</>cd", 0, 3)
  editor.cut()
  editor.revise(changed => changed.remove_bidder(1))
  editor.move_to(1)
  editor.paste()
  expect editor.markup() == "d<0>a<P>b</>c"
}

test "typing for a bidder who's then removed goes on for the panel" {
  var editor = editing("", 0, 0)
  expect editor.mark(:bidder(birch))
  editor.revise(changed => changed.remove_bidder(1))
  editor.type_text("a")
  expect editor.markup() == "<P>a</>"
}

test "a terminal's paste keeps its lines, and loses its control characters" {
  var editor = editing("", 0, 0)
  editor.type_text("a\r\nb\rc\x1b\td")
  expect editor.markup() == "a\nb\nc\td"
}

test "the flags follow each change" {
  var editor = editing("Acm", 3, 3)
  editor.type_text("e")
  expect editor.flags.size == 1
  editor.select(Span { start: 0, end: 4 })
  expect editor.mark(:bidder(acme)) and editor.flags.is_empty()
}
