// Wraps text into rows, and finds the positions that the cursor can move to. Only the paragraphs
// near a position are laid out, so the cost doesn't grow with the report.
import unicode
import extra/tui
import ./cells { Cell, Span, text_of }

const tab_width = 4

// What a person sees as one character, such as a letter with its accents.
pub data Glyph { span: Span, column: Size, width: Size }

// `end` is the last position that the cursor can have in the row, and `end_column` is its column.
pub data Row { start: Size, end: Size, end_column: Size, glyphs: List<Glyph> }

pub fn Row.column_of(self, at: Size) -> Size {
  @glyphs.first_where(glyph => at < glyph.span.end)?.column else @end_column
}

pub fn Row.position_at(self, column: Size) -> Size {
  @glyphs.first_where(glyph => column < glyph.column + glyph.width)?.span.start else @end
}

// Returns the paragraph around a position, without its line break.
pub fn paragraph_at(text: [Cell], at: Size) -> Span {
  start = text[..at].find_last_where(cell => cell.char == '\n').map(found => found + 1) else 0
  Span { start, end: at + (text[at..].find_where(cell => cell.char == '\n') else text.size - at) }
}

// The glyphs' columns are left at 0.
fn glyphs_of(text: [Cell], paragraph: Span) -> List<Glyph> {
  var glyphs = List<Glyph>(), start = paragraph.start
  for grapheme in unicode.graphemes(text_of(text[paragraph.start..paragraph.end])) {
    end = start + grapheme.char_count()

    // Even an invisible character gets a column, so that the author can find it.
    width = if grapheme == "\t" { tab_width } else { max(tui.display_width(grapheme), 1) }
    glyphs.push(Glyph { span: Span { start, end }, column: 0, width })
    start = end
  }

  glyphs
}

// Rows break after a space if they can. That space, or the cursor, may be one column past `width`.
fn wrap(text: [Cell], paragraph: Span, width: Size) -> List<Row> {
  glyphs = glyphs_of(text, paragraph)
  var rows = List<Row>(), first = 0
  loop {
    var next = first, used = 0, after_space: Size? = none
    while next < glyphs.size {
      is_space = text[glyphs[next].span.start].char is ' ' | '\t'
      if next > first and used + (if is_space { 0 } else { glyphs[next].width }) > width { break }
      used += glyphs[next].width
      next += 1
      if is_space { after_space = next }
    }

    if next == glyphs.size and (used <= width or next == first) {
      rows.push(row_of(glyphs[first..], paragraph.end))
      return rows
    }

    end = after_space else next
    rows.push(row_of(glyphs[first..end], glyphs[end - 1].span.start))
    first = end
  }
}

fn row_of(glyphs: [Glyph], end: Size) -> Row {
  var placed = List<Glyph>(), column = 0, end_column = 0
  for glyph in glyphs {
    placed.push(Glyph { ..glyph, column })
    column += glyph.width
    if glyph.span.start < end { end_column = column }
  }

  Row { start: glyphs.first()?.span.start else end, end, end_column, glyphs: placed }
}

// Returns the row that has this position and those below it, up to `count` in all.
pub fn rows_from(text: [Cell], at: Size, width: Size, count: Size) -> List<Row> {
  var paragraph = paragraph_at(text, at), rows = wrap(text, paragraph, width)
  rows.remove_range(0, rows.count(row => row.start <= at) - 1)
  while rows.size < count and paragraph.end < text.size {
    paragraph = paragraph_at(text, paragraph.end + 1)
    rows.append(wrap(text, paragraph, width))
  }

  rows.truncate(count)
  rows
}

// Returns the row that's `offset` rows below this position's, or above it if that's negative. It
// stops at the first row or the last.
pub fn row_near(text: [Cell], at: Size, width: Size, offset: Int) -> Row {
  if offset >= 0 {
    return rows_from(text, at, width, offset + 1).last() else panic("no row")
  }

  var paragraph = paragraph_at(text, at), rows = wrap(text, paragraph, width)
  var index = rows.count(row => row.start <= at) - 1 + offset
  while index < 0 and paragraph.start > 0 {
    paragraph = paragraph_at(text, paragraph.start - 1)
    rows = wrap(text, paragraph, width)
    index += rows.size
  }

  rows[max(index, 0)]
}

// Returns where the screen should start to show the cursor, having scrolled as little as it can.
pub fn scrolled_to(text: [Cell], top: Size, cursor: Size, width: Size, height: Size) -> Size {
  if cursor <= top { return row_near(text, cursor, width, 0).start }
  max(top, row_near(text, cursor, width, -max(height - 1, 0)).start)
}

pub fn glyph_after(text: [Cell], at: Size) -> Size {
  glyphs = glyphs_of(text, paragraph_at(text, at))
  glyphs.first_where(glyph => glyph.span.end > at)?.span.end else min(at + 1, text.size)
}

pub fn glyph_before(text: [Cell], at: Size) -> Size {
  glyphs = glyphs_of(text, paragraph_at(text, at))
  glyphs.last_where(glyph => glyph.span.start < at)?.span.start else max(at - 1, 0)
}

// Returns the end of the next word, which is anything between spaces.
pub fn word_after(text: [Cell], at: Size) -> Size {
  var end = at
  while end < text.size and text[end].char.is_space() { end += 1 }
  while end < text.size and not text[end].char.is_space() { end += 1 }
  end
}

pub fn word_before(text: [Cell], at: Size) -> Size {
  var start = at
  while start > 0 and text[start - 1].char.is_space() { start -= 1 }
  while start > 0 and not text[start - 1].char.is_space() { start -= 1 }
  start
}
