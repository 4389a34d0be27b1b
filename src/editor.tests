import ./samples { acme, audience_at, birch, markup_of, sample, scored }
import ./terms

fn editing(markup: Str, start: Size, end: Size) -> Editor {
  var editor = Editor.new(sample(markup))
  editor.select(Span { start, end })
  editor
}

fn Editor.markup(self) -> Text { markup_of(@report.cells) }

test "a terminal's paste keeps its lines, and loses its control characters" {
  var editor = editing("", 0, 0)
  editor.type_text("a\r\nb\rc\x1b\td")
  expect editor.markup() == "a\nb\nc\td"
}

test "a figure that's erased and typed again is still restricted" {
  var editor = editing("£<0>12</>.", 3, 3)
  for toward in [2, 1, 0] { editor.delete(toward) }
  expect editor.next_audience() == :bidder(acme)
  editor.type_text("£13")
  expect editor.markup() == "<0>£13</>."
}

test "a figure that's erased is still restricted after its bidder is removed" {
  var editor = editing("£<1>12</>.", 1, 3)
  editor.delete(3)
  editor.revise(changed => changed.remove_bidder(1))
  editor.type_text("13")
  expect editor.markup() == "£<P>13</>."
}

test "a choice lasts until the cursor moves" {
  var editor = editing("ab", 1, 1)
  expect editor.mark(:panel)
  editor.type_text("x")
  expect editor.mark(:public)
  editor.type_text("y")
  editor.type_text("z")
  editor.move_to(2)
  editor.type_text("w")
  expect editor.markup() == "a<P>xw</>yzb"
}

test "a choice ends on deleting back into a restricted passage" {
  var editor = editing("<0>12", 2, 2)
  expect editor.mark(:public)
  editor.delete(1)
  editor.type_text("3")
  expect editor.markup() == "<0>13</>"
}

test "a wider audience can't be chosen inside a restricted passage" {
  var editor = editing("<0>ab", 1, 1)
  expect not editor.mark(each(:public, :bidder(birch)))
  expect editor.next_audience() == :bidder(acme)
}

test "typing for a bidder who's then removed goes on for the panel" {
  var editor = editing("", 0, 0)
  expect editor.mark(:bidder(birch))
  editor.revise(changed => changed.remove_bidder(1))
  editor.type_text("a")
  expect editor.markup() == "<P>a</>"
}

test "text that's cut and pasted keeps its marks, even if their bidder has gone" {
  var editor = editing("<0>a<1>b</>cd", 0, 3)
  editor.cut()
  editor.revise(changed => changed.remove_bidder(1))
  editor.move_to(1)
  expect editor.paste() == [:panel]
  expect editor.markup() == "d<0>a<P>b</>c"
}

test "the flags follow each change" {
  var editor = editing("Acm", 3, 3)
  editor.type_text("e")
  expect editor.flags.size == 1
  editor.select(Span { start: 0, end: 4 })
  expect editor.mark(:bidder(acme)) and editor.flags.is_empty()
}

test "undo takes back a word at a time" {
  var editor = editing("", 0, 0)
  for char in "one two".chars { editor.type_text("{char}") }
  editor.undo()
  expect editor.markup() == "one "
  editor.redo()
  expect editor.markup() == "one two" and editor.caret.cursor == 7
}

test "after an undo, typing is for whoever it was for then" {
  var editor = editing("", 0, 0)
  expect editor.mark(:panel)
  editor.type_text("a")
  editor.undo()
  editor.type_text("b")
  expect editor.markup() == "<P>b</>"
}

test "text that was copied for an undone bidder doesn't go to the next one" {
  var editor = editing("a", 0, 1)
  editor.revise(changed => _ = changed.add_bidder("Cedar"))
  expect editor.mark(:bidder(editor.report.bidders[2].id))
  editor.select(Span { start: 0, end: 1 })
  editor.copy_selection()
  for _ in 0..2 { editor.undo() }
  editor.revise(changed => _ = changed.add_bidder("Delta"))
  expect editor.paste() == [:panel]
  expect editor.markup() == "<P>a</>"
}

test "undo brings back a removed winner with its scores and its award" {
  var editor = Editor.new(scored())
  editor.revise(changed => changed.remove_bidder(0))
  removed = copy editor.report.value
  editor.undo()
  expect editor.report.value == scored()
  editor.redo()
  expect editor.report.value == removed
}

type Action =
  | select(u8, u8)
  | type_letter
  | type_name
  | backspace
  | cut
  | paste
  | mark(u8)
  | allow(u8)
  | remove_bidder
  | switch_numbering
  | undo
  | redo

fn Editor.perform(edit self, action: Action) {
  positions = @report.cells.size + 1
  match action {
    :select(one, other) => @select(Span.between(one % positions, other % positions))
    :type_letter => @type_text("x")
    :type_name => @type_text(" Acme ")
    :backspace => @delete(max(@caret.cursor - 1, 0))
    :cut => @cut()
    :paste => _ = @paste()
    :mark(n) => _ = @mark(audience_at(@report, n))
    :allow(n) => if not @flags.is_empty() {
      flag = copy @flags[n % @flags.size]
      if flag.open.last() is some(reader) {
        @revise(changed => changed.allow(flag.exposure(reader), "Agreed"))
      }
    }
    :remove_bidder => if @report.bidders.size > 1 { @revise(changed => changed.remove_bidder(1)) }
    :switch_numbering => @revise(changed => changed.set_numbered(not changed.is_numbered))
    :undo => @undo()
    :redo => @redo()
  }
}

test "any edits can be undone and redone, with their marks and exceptions" (actions: List<Action>) {
  var editor = editing("Acme <0>£1,250,000</> <1>Birch <P>note", 0, 0)
  first = copy editor.report.value
  for action in actions {
    editor.perform(action)

    // Every exception is still on the very word that it was made for.
    for exposure, _ in editor.report.exceptions {
      word = cells.text_of(editor.report.cells[exposure.span.start..exposure.span.end])
      expect terms.Term.of(word) is some(found) and terms.Term.of(exposure.term)?.key == found.key
        or editor.report.cells[exposure.span.start..exposure.span.end].any(
          cell => not exposure.reader.can_read(cell.audience)
        )
    }
  }

  last = copy editor.report.value
  steps = editor.undo_steps.size
  for _ in 0..steps { editor.undo() }
  expect editor.report.value == first
  for _ in 0..steps { editor.redo() }
  expect editor.report.value == last and editor.flags.value == flags_of(last)
}

test "after any edits, typing that's undone and done again is for the same readers" (
  actions: List<Action>,
) {
  var editor = editing("Acme <0>£1,250,000</> <1>Birch <P>note", 0, 0)
  for action in actions {
    editor.perform(action)
    var retyping = copy editor
    retyping.type_text("x")
    retyping.undo()
    expect retyping.next_audience() == editor.next_audience()
  }
}
