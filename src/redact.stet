// Blacks out what a reader may not read. It's the second step of a copy, in copies.stet.
import ./audience { Reader }
import ./cells { Cell, Span }

// Stands in for hidden text of any length. It has no letters, so it can't spell a listed term.
pub const bar = "████████"

// A blackout holds nothing, so nothing of what it hides can be drawn from it. A `label` is a
// character of a paragraph's number, which is added once the text has been blacked out.
pub type Piece = shown(Char) | blackout | label(Char)

// Pieces, each with its position in what they were made from, in rising order.
pub data Traced { pieces: List<Piece>, sources: List<Size> }

// Returns where the cells of `span` are among the pieces. They have to be readable, and the first
// mustn't be white space, so that no blackout has taken any of them in.
pub fn Traced.place_of(self, span: Span) -> Span {
  claim @sources.get(result.start) == span.start
  claim result.end - result.start == span.end - span.start

  start = @sources.partition_point(source => source < span.start)
  if @sources[start] != span.start { panic("a readable character has a piece") }
  Span { start, end: start + (span.end - span.start) }
}

pub fn Piece.is_space(self) -> Bool { self is :shown(char) and char.is_space() }

// Hidden passages with only white space between them become one blackout. Otherwise, a reader could
// count the words or the paragraphs that were hidden one at a time.
pub fn redact(cells: [Cell], reader: Reader) -> Traced {
  claim result.pieces == redacted(cells, reader)
  claim result.sources.size == result.pieces.size
  claim every i, source in result.sources {
    source < cells.size and redacted(cells[..source], reader).size == i
  }

  var pieces = List<Piece>(), sources = List<Size>()
  for at, cell in cells {
    if reader.can_read(cell.audience) {
      pieces.push(:shown(cell.char))
      sources.push(at)
    } else if open_blackout(pieces) is some(last) {
      pieces.truncate(last + 1)
      sources.truncate(last + 1)
    } else {
      pieces.push(:blackout)
      sources.push(at)
    }
  }

  Traced { pieces, sources }
}

// Returns the position of a blackout that only white space follows.
fn open_blackout(pieces: [Piece]) -> Size? {
  claim if result is some(last) {
    trimmed(pieces) == pieces[..last + 1] and pieces[last] is :blackout
  } else {
    not ends_in_blackout(trimmed(pieces))
  }

  var end = pieces.size
  while end > 0 and pieces[end - 1].is_space() { end -= 1 }

  if end > 0 and pieces[end - 1] is :blackout { end - 1 } else { none }
}

pub fn Piece.text(self) -> Text {
  claim result.chars.remaining() == chars_of(self)

  match self {
    :shown(char) | :label(char) => "{char}"
    :blackout => bar
  }
}

pub fn text_of(pieces: [Piece]) -> Text {
  claim result.chars.remaining() == drawn(pieces)

  var text = ""
  for piece in pieces { text.add(piece.text()) }

  text
}

// The rest of this file says what a copy can and can't reveal.

spec fn chars_of(piece: Piece) -> [Char] {
  match piece {
    :shown(char) | :label(char) => [char]
    :blackout => bar.chars.remaining()
  }
}

pub spec fn drawn(pieces: [Piece]) -> [Char] {
  last = pieces.last() else return []
  drawn(pieces[..pieces.size - 1]) + chars_of(last)
}

pub spec fn redacted(cells: [Cell], reader: Reader) -> [Piece] {
  claim every piece in result { piece is not :label(_) }

  last = cells.last() else return []
  before = redacted(cells[..cells.size - 1], reader)
  if reader.can_read(last.audience) { before + [:shown(last.char)] } else { closed(before) }
}

pub spec fn closed(pieces: [Piece]) -> [Piece] {
  claim ends_in_blackout(result)

  if ends_in_blackout(trimmed(pieces)) { trimmed(pieces) } else { pieces + [:blackout] }
}

spec fn trimmed(pieces: [Piece]) -> [Piece] {
  if pieces.last() is some(:shown(char)) and char.is_space() {
    trimmed(pieces[..pieces.size - 1])
  } else {
    pieces
  }
}

spec fn ends_in_blackout(pieces: [Piece]) -> Bool { pieces.last() is some(:blackout) }

pub spec fn is_hidden(passage: [Cell], reader: Reader) -> Bool {
  passage.size > 0 and every cell in passage { not reader.can_read(cell.audience) }
}

// Swap a hidden passage for any other, of any length and with any marks that hide it, and the
// reader's copy is the same. So the copy says nothing about the passage, except that it's there.
pub proof fn hidden_text_leaves_no_trace(
  first: [Cell],
  second: [Cell],
  reader: Reader,
  before: [Cell],
  one: [Cell],
  other: [Cell],
  after: [Cell],
) {
  require first == before + one + after and second == before + other + after
  require is_hidden(one, reader) and is_hidden(other, reader)
  claim redacted(first, reader) == redacted(second, reader)
  claim text_of(redact(first, reader).pieces) == text_of(redact(second, reader).pieces)

  // Either passage leaves the copy ending in the same blackout, and the rest then reads the same.
  hiding_closes(before, one, reader)
  hiding_closes(before, other, reader)
  same_from_here(before + one, before + other, after, reader)
}

pub proof fn hiding_closes(before: [Cell], passage: [Cell], reader: Reader) {
  require is_hidden(passage, reader)
  claim redacted(before + passage, reader) == closed(redacted(before, reader))

  if passage.size > 1 { hiding_closes(before, passage[..passage.size - 1], reader) }
}

pub proof fn same_from_here(first: [Cell], second: [Cell], after: [Cell], reader: Reader) {
  require redacted(first, reader) == redacted(second, reader)
  claim redacted(first + after, reader) == redacted(second + after, reader)

  if after.size > 0 {
    same_from_here(first, second, after[..after.size - 1], reader)
  }
}

// Leaving white space aside, a reader is shown exactly the characters that they may read, in order.
pub proof fn nothing_readable_is_lost(cells: [Cell], reader: Reader) {
  claim printed(redacted(cells, reader)) == readable(cells, reader)

  if cells.size > 0 {
    nothing_readable_is_lost(cells[..cells.size - 1], reader)
    trimming_drops_only_space(redacted(cells[..cells.size - 1], reader))
  }
}

spec fn printed(pieces: [Piece]) -> [Char] {
  last = pieces.last() else return []
  before = printed(pieces[..pieces.size - 1])
  if last is :shown(char) and not char.is_space() { before + [char] } else { before }
}

spec fn readable(cells: [Cell], reader: Reader) -> [Char] {
  cells
    .filter(cell => reader.can_read(cell.audience) and not cell.char.is_space())
    .map(cell => cell.char)
}

proof fn trimming_drops_only_space(pieces: [Piece]) {
  claim printed(trimmed(pieces)) == printed(pieces)

  if pieces.size > 0 { trimming_drops_only_space(pieces[..pieces.size - 1]) }
}
