// The `[scores]` lines of a reader's copy, and the text once a table has taken their place. Here a
// line runs between line breaks, blackouts and the ends of the text.
part proofs/filling

import ./audience { Reader }
import ./cells { Cell, Span }
import ./redact { hiding_closes, is_hidden, redacted, same_from_here }

const marker: List<Char> = ['[', 's', 'c', 'o', 'r', 'e', 's', ']']

// The report's `line` has become the filled text's `table`, with any line breaks that were added.
// `rows` is the table without those.
pub data Slot { line: Span, table: Span, rows: Span }

// The report's text with one reader's tables in it. Nothing has been blacked out yet.
pub data Filled { cells: List<Cell>, slots: List<Slot> }

// Any hidden character ends a line, so that a table can't tell which blackouts hide a line break.
fn ends_line(cell: Cell, reader: Reader) -> Bool {
  cell.char == '\n' or not reader.can_read(cell.audience)
}

fn is_score_line(line: [Cell]) -> Bool {
  claim result == reads_scores(line)

  line.count(cell => not cell.char.is_space()) == marker.size and printed(line) == marker
}

fn printed(cells: [Cell]) -> List<Char> {
  cells.filter(cell => not cell.char.is_space()).map(cell => cell.char)
}

// Returns whether these cells could take in a whole `[scores]` line, for any reader. It's asked of
// the whole report after every key, so it copies nothing.
pub fn has_marker(cells: [Cell]) -> Bool {
  var matched = 0
  for cell in cells {
    if cell.char == marker[0] {
      matched = 1
    } else if matched > 0 and not cell.char.is_space() {
      matched = if cell.char == marker[matched] { matched + 1 } else { 0 }
      if matched == marker.size { return true }
    }
  }

  false
}

pub fn has_score_line(cells: [Cell], reader: Reader) -> Bool {
  claim result == shows_scores(cells, reader)

  var start = 0, is_found = false
  for at, cell in cells {
    invariant 0 <= start <= at and last_line(cells[..at], reader) == cells[start..at]
    invariant is_found == has_finished_scores(cells[..at], reader)

    if not ends_line(cell, reader) { continue }
    if is_score_line(cells[start..at]) { is_found = true }
    start = at + 1
  }

  is_found or is_score_line(cells[start..])
}

pub fn fill(cells: [Cell], reader: Reader, table: [Cell]) -> Filled {
  claim result.cells == with_tables(cells, reader, table)
  claim result.slots.is_empty() == not shows_scores(cells, reader)
  claim if result.slots.is_empty() { result.cells == cells }
  claim has_tables_at(result, table_places(cells, reader, table), table.size, reader)

  var filled = Filled { cells: [], slots: [] }, start = 0
  filled.cells.reserve(cells.size)
  for at, cell in cells {
    invariant 0 <= start <= at and last_line(cells[..at], reader) == cells[start..at]
    invariant filled.cells == finished_lines(cells[..at], reader, table)
    invariant filled.slots.is_empty() == not has_finished_scores(cells[..at], reader)
    invariant if filled.slots.is_empty() { filled.cells == cells[..start] }
    invariant has_tables_at(filled, finished_places(cells[..at], reader, table), table.size, reader)

    if not ends_line(cell, reader) { continue }
    filled.add_line(cells, Span { start, end: at }, reader, table)
    filled.cells.push(cell)
    start = at + 1
  }

  filled.add_line(cells, Span { start, end: cells.size }, reader, table)
  filled
}

fn Filled.add_line(edit self, cells: [Cell], line: Span, reader: Reader, table: [Cell]) {
  claim @cells
    == with_line(old @cells, cells[line.start..line.end], cells.get(line.end), reader, table)
  claim @slots.size
    == old @slots.size + if reads_scores(cells[line.start..line.end]) { 1 } else { 0 }
  claim every places: List<Int> {
    if has_tables_at(old self, places, table.size, reader) {
      has_tables_at(
        self,
        with_place(places, old @cells, cells[line.start..line.end], reader),
        table.size,
        reader,
      )
    }
  }

  written = cells[line.start..line.end]
  if not is_score_line(written) { return @cells.extend(written) }

  start = @cells.size
  line_break = Cell { char: '\n', audience: reader.own_audience() }
  if @cells.last() is some(before) and not reader.can_read(before.audience) {
    @cells.push(line_break)
  }

  rows = Span { start: @cells.size, end: @cells.size + table.size }
  @cells.extend(table)
  if cells.get(line.end) is some(after) and not reader.can_read(after.audience) {
    @cells.push(line_break)
  }

  @slots.push(Slot { line, table: Span { start, end: @cells.size }, rows })
}

// Returns where in the report a cell of the filled text came from. A table's came from its line.
pub fn source_of(slots: [Slot], at: Size) -> Span {
  passed = slots.partition_point(slot => slot.table.start <= at)
  if passed == 0 { return Span { start: at, end: at + 1 } }
  Slot { line, table, .. } = slots[passed - 1]
  if at < table.end { return line }
  Span { start: line.end + at - table.end, end: line.end + at - table.end + 1 }
}

// Goes the other way. Any place in a replaced line leads to its table's first row.
pub fn Filled.position_of(self, place: Size) -> Size {
  slot = @slots.last_where(each => each.line.start <= place) else return place
  if place < slot.line.end { slot.rows.start } else { slot.table.end + place - slot.line.end }
}

spec fn reads_scores(line: [Cell]) -> Bool {
  line.filter(cell => not cell.char.is_space()).map(cell => cell.char) == marker
}

spec fn is_break(cell: Cell, reader: Reader) -> Bool {
  cell.char == '\n' or not reader.can_read(cell.audience)
}

spec fn last_line(cells: [Cell], reader: Reader) -> [Cell] {
  last = cells.last() else return []
  if is_break(last, reader) { [] } else { last_line(cells[..cells.size - 1], reader) + [last] }
}

pub spec fn shows_scores(cells: [Cell], reader: Reader) -> Bool {
  has_finished_scores(cells, reader) or reads_scores(last_line(cells, reader))
}

spec fn has_finished_scores(cells: [Cell], reader: Reader) -> Bool {
  last = cells.last() else return false
  before = cells[..cells.size - 1]
  has_finished_scores(before, reader)
    or (is_break(last, reader) and reads_scores(last_line(before, reader)))
}

// What goes between a table and the cell beside it.
spec fn gap(neighbor: Cell?, reader: Reader) -> [Cell] {
  if neighbor is some(cell) and not reader.can_read(cell.audience) {
    [Cell { char: '\n', audience: reader.own_audience() }]
  } else {
    []
  }
}

// The text `above` and one more line, or the table in its place. `next` is what ends that line.
spec fn with_line(
  above: [Cell],
  line: [Cell],
  next: Cell?,
  reader: Reader,
  table: [Cell],
) -> [Cell] {
  above
    + if reads_scores(line) { gap(above.last(), reader) + table + gap(next, reader) } else { line }
}

// All the lines but the last, with the table in place of each that reads "[scores]".
spec fn finished_lines(cells: [Cell], reader: Reader, table: [Cell]) -> [Cell] {
  last = cells.last() else return []
  before = cells[..cells.size - 1]
  above = finished_lines(before, reader, table)
  if is_break(last, reader) {
    with_line(above, last_line(before, reader), last, reader, table) + [last]
  } else {
    above
  }
}

pub spec fn with_tables(cells: [Cell], reader: Reader, table: [Cell]) -> [Cell] {
  with_line(finished_lines(cells, reader, table), last_line(cells, reader), none, reader, table)
}

// A table's place is the number of pieces that come before it in the reader's copy.
spec fn with_place(places: [Int], above: [Cell], line: [Cell], reader: Reader) -> [Int] {
  if not reads_scores(line) { return places }
  places + [redacted(above + gap(above.last(), reader), reader).size]
}

// The places of the tables on all the lines but the last.
spec fn finished_places(cells: [Cell], reader: Reader, table: [Cell]) -> [Int] {
  last = cells.last() else return []
  before = cells[..cells.size - 1]
  places = finished_places(before, reader, table)
  if is_break(last, reader) {
    with_place(places, finished_lines(before, reader, table), last_line(before, reader), reader)
  } else {
    places
  }
}

pub spec fn table_places(cells: [Cell], reader: Reader, table: [Cell]) -> [Int] {
  above = finished_lines(cells, reader, table)
  with_place(finished_places(cells, reader, table), above, last_line(cells, reader), reader)
}

// True if the slots are for tables of this size, at these places.
pub spec fn has_tables_at(filled: Filled, places: [Int], size: Int, reader: Reader) -> Bool {
  filled.slots.size == places.size and every i, slot in filled.slots {
    slot.rows.start + size == slot.rows.end <= filled.cells.size
      and redacted(filled.cells[..slot.rows.start], reader).size == places[i]
  }
}
