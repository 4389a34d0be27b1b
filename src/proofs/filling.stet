// The proof that putting tables into a text gives away nothing of its hidden passages.
part of score_lines

pub proof fn filling_keeps_hidden(
  before: [Cell],
  one: [Cell],
  other: [Cell],
  after: [Cell],
  reader: Reader,
  table: [Cell],
) {
  require is_hidden(one, reader) and is_hidden(other, reader)
  claim redacted(with_tables(before + one + after, reader, table), reader)
    == redacted(with_tables(before + other + after, reader, table), reader)
  claim table_places(before + one + after, reader, table)
    == table_places(before + other + after, reader, table)

  // Either passage ends the line before it in the same way.
  hidden_text_ends_line(before, one, reader, table)
  hidden_text_ends_line(before, other, reader, table)

  // The first leaves the copy ending in a blackout.
  spec so_far = with_line(
    finished_lines(before, reader, table),
    last_line(before, reader),
    one[0],
    reader,
    table,
  )
  hiding_closes(so_far, one, reader)

  // The second leaves it ending in the same one.
  hiding_closes(so_far, other, reader)

  // The rest then reads the same.
  alike_from_here(before + one, before + other, after, reader, table)
  alike_once_filled(before + one + after, before + other + after, none, reader, table)
}

// True if the two read the same so far, and their last lines would be replaced in the same way.
spec fn are_alike(first: [Cell], second: [Cell], reader: Reader, table: [Cell]) -> Bool {
  above_one = finished_lines(first, reader, table)
  above_other = finished_lines(second, reader, table)
  redacted(above_one, reader) == redacted(above_other, reader)
    and gap(above_one.last(), reader) == gap(above_other.last(), reader)
    and last_line(first, reader) == last_line(second, reader)
    and finished_places(first, reader, table) == finished_places(second, reader, table)
}

proof fn hidden_text_ends_line(before: [Cell], passage: [Cell], reader: Reader, table: [Cell]) {
  require is_hidden(passage, reader)

  spec above = finished_lines(before, reader, table)
  claim last_line(before + passage, reader).size == 0
  claim finished_lines(before + passage, reader, table)
    == with_line(above, last_line(before, reader), passage[0], reader, table) + passage
  claim finished_places(before + passage, reader, table) == table_places(before, reader, table)

  if passage.size > 1 {
    hidden_text_ends_line(before, passage[..passage.size - 1], reader, table)
  }
}

proof fn alike_once_filled(
  first: [Cell],
  second: [Cell],
  next: Cell?,
  reader: Reader,
  table: [Cell],
) {
  require are_alike(first, second, reader, table)

  spec above_one = finished_lines(first, reader, table)
  spec above_other = finished_lines(second, reader, table)
  spec line = last_line(first, reader)
  claim redacted(with_line(above_one, line, next, reader, table), reader)
    == redacted(with_line(above_other, line, next, reader, table), reader)
  claim table_places(first, reader, table) == table_places(second, reader, table)

  spec added = if reads_scores(line) {
    gap(above_one.last(), reader) + table + gap(next, reader)
  } else {
    line
  }

  same_from_here(above_one, above_other, added, reader)
}

proof fn alike_after_cell(
  first: [Cell],
  second: [Cell],
  cell: Cell,
  reader: Reader,
  table: [Cell],
) {
  require are_alike(first, second, reader, table)
  claim are_alike(first + [cell], second + [cell], reader, table)

  if is_break(cell, reader) { alike_once_filled(first, second, cell, reader, table) }
}

proof fn alike_from_here(
  first: [Cell],
  second: [Cell],
  after: [Cell],
  reader: Reader,
  table: [Cell],
) {
  require are_alike(first, second, reader, table)
  claim are_alike(first + after, second + after, reader, table)

  if after.last() is some(last) {
    spec rest = after[..after.size - 1]
    alike_from_here(first, second, rest, reader, table)
    alike_after_cell(first + rest, second + rest, last, reader, table)
  }
}
