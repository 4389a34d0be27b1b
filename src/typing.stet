// The keys that move the cursor and change the text.
import extra/tui { Event, Key, Mods }
import ./app { App }
import ./cells { Span }
import ./labels { audience_name }
import ./layout { glyph_after, glyph_before, paragraph_at, row_near, word_after, word_before }
import ./page { Area }

// Returns false if the event isn't one of these keys.
pub fn handle(edit app: App, event: Event, area: Area) -> Bool {
  if event is :key(key, mods) and rows_moved_by(key, area) is some(rows) {
    move_vertically(edit app, rows, mods.has_shift, area)
    return true
  }

  app.goal_column = none
  edit editor = app.editor
  cursor = editor.caret.cursor
  match event {
    :paste(text) => editor.type_text(text)
    :key(:char(char), :plain) => editor.type_text("{char}")
    :key(:enter, _) => editor.type_text("\n")
    :key(:tab, :plain) => editor.type_text("\t")
    :key(:backspace, _) => editor.delete(glyph_before(editor.report.cells, cursor))
    :key(:delete, _) => editor.delete(glyph_after(editor.report.cells, cursor))
    :key(:escape, _) => editor.move_to(cursor)
    :key(:char('a'), :ctrl) => editor.select(Span { start: 0, end: editor.report.cells.size })
    :key(:char('w'), :ctrl) => editor.select(paragraph_at(editor.report.cells, cursor))
    :key(:char('z'), :ctrl) => app.undo()
    :key(:char('y'), :ctrl) => app.redo()
    :key(:char('x'), :ctrl) => editor.cut()
    :key(:char('v'), :ctrl) => paste(edit app)
    :key(:char('c'), :ctrl) => {
      editor.copy_selection()
      app.tell(
        if editor.selection().is_empty() {
          "Nothing is selected. To quit, press Ctrl-Q."
        } else {
          "Copied, with its marks."
        }
      )
    }
    :key(key, mods) => {
      target = destination(app, key, mods, area) else return false
      app.editor.move_to(target, extends: mods.has_shift)
    }
    else => return false
  }

  true
}

fn paste(edit app: App) {
  new_marks = app.editor.paste()
  if new_marks.is_empty() { return }
  names = new_marks.map(mark => audience_name(app.editor.report, mark)).join(", ")
  app.warn("Some pasted text lost readers, and is now marked: {names}.")
}

pub fn rows_moved_by(key: Key, area: Area) -> Int? {
  match key {
    :up => -1
    :down => 1
    :page_up => -max(area.height - 1, 1)
    :page_down => max(area.height - 1, 1)
    else => none
  }
}

// Going past the first row or the last reaches that end of the text.
fn move_vertically(edit app: App, rows: Int, extends: Bool, area: Area) {
  text = app.editor.report.cells
  cursor = app.editor.caret.cursor
  here = row_near(text, cursor, area.width, 0)
  there = row_near(text, cursor, area.width, rows)
  column = app.goal_column else here.column_of(cursor)
  target = if there.start != here.start {
    there.position_at(column)
  } else if rows < 0 {
    0
  } else {
    text.size
  }

  app.goal_column = column
  app.editor.move_to(target, extends)
}

fn destination(app: App, key: Key, mods: Mods, area: Area) -> Size? {
  text = app.editor.report.cells
  cursor = app.editor.caret.cursor
  selection = app.editor.selection()
  is_far = mods.has_ctrl or mods.has_alt
  leaves_selection = mods is :plain and not selection.is_empty()
  match key {
    :left if leaves_selection => selection.start
    :right if leaves_selection => selection.end
    :left => if is_far { word_before(text, cursor) } else { glyph_before(text, cursor) }
    :right => if is_far { word_after(text, cursor) } else { glyph_after(text, cursor) }
    :home => if is_far { 0 } else { row_near(text, cursor, area.width, 0).start }
    :end => if is_far { text.size } else { row_near(text, cursor, area.width, 0).end }
    else => none
  }
}
