// The order in which flags are visited, and which of those at a cursor comes first.
import ./flags { Flag }

// Returns the index of the flag that a cursor is on or just after. An open one comes first, and
// then the longest.
pub fn flag_at(flags: [Flag], cursor: Size) -> Size? {
  at = try flags.find_max_by(flag => {
    (flag.span.start <= cursor <= flag.span.end, flag.is_open(), flag.span.start, flag.span.end)
  })

  if flags[at].span.start <= cursor <= flags[at].span.end { at } else { none }
}

// Returns the flags' indexes in the order that they're visited, which is longest first at one
// place. Those in a table all have its line as their span, so there it goes by their mentions.
pub fn in_turn(flags: [Flag]) -> List<Size> {
  List.filled_by(flags.size, at => Size(at)).sorted_by(at => {
    Flag { span, in_tables, .. } = flags[at]
    longest = in_tables.map(each => each.cells.size).max() else 0
    (span.start, -span.end, -longest)
  })
}
