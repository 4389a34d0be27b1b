// The proof that putting tables into a text gives away nothing of its hidden passages.
part of score_lines

pub proof fn filling_keeps_hidden(
  before: [Cell],
  one: [Cell],
  other: [Cell],
  after: [Cell],
  reader: Reader,
  table: [Cell],
) {
  require is_hidden(one, reader) and is_hidden(other, reader)
  claim redacted(with_tables(before + one + after, reader, table), reader)
    == redacted(with_tables(before + other + after, reader, table), reader)

  // Either passage just carries on the line that it's in.
  hidden_text_ends_no_line(before, one, reader, table)
  hidden_text_ends_no_line(before, other, reader, table)

  // The first leaves the copy ending in a blackout.
  spec so_far = finished_lines(before, reader, table) + last_line(before, reader)
  hiding_closes(so_far, one, reader)

  // The second leaves it ending in the same one.
  hiding_closes(so_far, other, reader)

  // The rest then reads the same.
  alike_from_here(before + one, before + other, after, reader, table)
  alike_once_filled(before + one + after, before + other + after, reader, table)
}

spec fn is_readable(line: [Cell], reader: Reader) -> Bool {
  every cell in line { reader.can_read(cell.audience) }
}

// True if the two read the same so far, and their last lines would be replaced in the same way.
spec fn are_alike(first: [Cell], second: [Cell], reader: Reader, table: [Cell]) -> Bool {
  one = last_line(first, reader)
  other = last_line(second, reader)
  above_one = finished_lines(first, reader, table)
  above_other = finished_lines(second, reader, table)
  redacted(above_one + one, reader) == redacted(above_other + other, reader)
    and ((not is_readable(one, reader) and not is_readable(other, reader))
      or (one == other and redacted(above_one, reader) == redacted(above_other, reader)))
}

proof fn hidden_text_ends_no_line(before: [Cell], passage: [Cell], reader: Reader, table: [Cell]) {
  require is_hidden(passage, reader)
  claim last_line(before + passage, reader) == last_line(before, reader) + passage
  claim finished_lines(before + passage, reader, table) == finished_lines(before, reader, table)
  claim not is_readable(last_line(before + passage, reader), reader)

  if passage.size > 1 {
    hidden_text_ends_no_line(before, passage[..passage.size - 1], reader, table)
  }
}

proof fn alike_once_filled(first: [Cell], second: [Cell], reader: Reader, table: [Cell]) {
  require are_alike(first, second, reader, table)
  claim redacted(with_tables(first, reader, table), reader)
    == redacted(with_tables(second, reader, table), reader)

  if reads_scores(last_line(first, reader), reader) {
    same_from_here(
      finished_lines(first, reader, table),
      finished_lines(second, reader, table),
      table,
      reader,
    )
  }
}

proof fn alike_after_cell(
  first: [Cell],
  second: [Cell],
  cell: Cell,
  reader: Reader,
  table: [Cell],
) {
  require are_alike(first, second, reader, table)
  claim are_alike(first + [cell], second + [cell], reader, table)

  if is_break(cell, reader) {
    alike_once_filled(first, second, reader, table)
    same_from_here(
      with_tables(first, reader, table),
      with_tables(second, reader, table),
      [cell],
      reader,
    )
  } else {
    same_from_here(
      finished_lines(first, reader, table) + last_line(first, reader),
      finished_lines(second, reader, table) + last_line(second, reader),
      [cell],
      reader,
    )
  }
}

proof fn alike_from_here(
  first: [Cell],
  second: [Cell],
  after: [Cell],
  reader: Reader,
  table: [Cell],
) {
  require are_alike(first, second, reader, table)
  claim are_alike(first + after, second + after, reader, table)

  if after.last() is some(last) {
    spec rest = after[..after.size - 1]
    alike_from_here(first, second, rest, reader, table)
    alike_after_cell(first + rest, second + rest, last, reader, table)
  }
}
