// Draws the report's text, with a margin that says who each row is for, and has any numbers.
import unicode
import extra/tui { Frame, Style }
import ./audience { Audience }
import ./cells { Cell, text_of }
import ./editor { Editor }
import ./flags { Flag }
import ./labels { alarm, audience_name, audience_style, muted }
import ./layout { Glyph, Row, rows_from }

const label_width = 10

// Longer rows are hard to read.
const max_text_width = 100

// The text has `width` columns, and starts at the column `margin`.
pub data Area { margin: Size, width: Size, height: Size, has_labels: Bool }

// A narrow terminal has no room for labels. One column is kept for the cursor at a row's end.
pub fn Area.of(columns: Size, rows: Size, last_number: Size = 0) -> Area {
  has_labels = columns >= 40
  number_width = if last_number == 0 { 0 } else { "{last_number} ".size }
  margin = (if has_labels { label_width + 3 } else { 2 }) + number_width
  width = (columns - margin - 1).clamp(1, max_text_width)
  Area { margin, width, height: max(rows, 1), has_labels }
}

// `numbered` has the start of each paragraph that's to have a number.
pub fn draw_editor(
  edit frame: Frame,
  editor: Editor,
  numbered: [Size],
  top: Size,
  area: Area,
  has_cursor: Bool,
) {
  text = editor.report.cells
  selection = editor.selection()
  cursor = editor.caret.cursor
  for y, row in rows_from(text, top, area.width, area.height) {
    flags = flags_in(editor.flags, row.start, row.end)
    draw_margin(edit frame, editor, row, y, area)
    if numbered.find(row.start) is some(index) {
      number = "{index + 1} "
      frame.put(area.margin - 2 - number.size, y, number, Style {})
    }

    if flags.any(flag => flag.is_open()) { frame.put(area.margin - 2, y, "!", alarm) }
    for glyph in row.glyphs {
      at = glyph.span.start
      style = Style {
        ..flagged(audience_style(text[at].audience), flags, at),
        reverse: selection.start <= at < selection.end,
      }

      draw_glyph(edit frame, text, glyph, area.margin, y, style)
    }

    // A line break has a mark of its own, which is shown when it matters.
    if text.get(row.end) is some(Cell { char: '\n', audience }) {
      is_selected = selection.start <= row.end < selection.end
      if is_selected or audience is not :public {
        frame.put(area.margin + row.end_column, y, "¶", Style {
          ..audience_style(audience),
          reverse: is_selected,
        })
      }
    }

    if has_cursor and row.start <= cursor {
      frame.cursor = (area.margin + row.column_of(cursor), y)
    }
  }
}

// Returns the flags that touch the cells from `first` to `last`.
fn flags_in(flags: [Flag], first: Size, last: Size) -> List<Flag> {
  flags.filter(flag => flag.span.start <= last and first < flag.span.end)
}

// A flagged term is underlined, and it's red too unless it has all its exceptions.
fn flagged(style: Style, flags: [Flag], at: Size) -> Style {
  here = flags_in(flags, at, at)
  if here.is_empty() { return style }
  Style { ..if here.any(flag => flag.is_open()) { alarm } else { style }, underline: true }
}

pub fn draw_glyph(
  edit frame: Frame,
  text: [Cell],
  glyph: Glyph,
  margin: Size,
  y: Int,
  style: Style,
) {
  shown = text_of(text[glyph.span.start..glyph.span.end])
  if shown == "\t" {
    return frame.put(margin + glyph.column, y, " ".repeat(glyph.width), style)
  }

  frame.put(
    margin + glyph.column,
    y,
    if tui.display_width(shown) == 0 { "·" } else { shown },
    style,
  )
}

fn draw_margin(edit frame: Frame, editor: Editor, row: Row, y: Int, area: Area) {
  frame.put(area.margin - 2, y, "│", muted)
  if not area.has_labels { return }
  var restrictions = List<Audience>()
  for cell in editor.report.cells[row.start..min(row.end + 1, editor.report.cells.size)] {
    if cell.audience is not :public { restrictions.push_unique(cell.audience) }
  }

  match restrictions {
    [] => {}
    [only] => {
      name = audience_name(editor.report, only)
      frame.put(0, y, unicode.truncate(name, label_width, "…"), audience_style(only))
    }
    else => frame.put(0, y, "(several)", Style { italic: true })
  }
}
