// Marked text. Each character carries its own mark, so no edit can leave a mark in the wrong place.
// A passage is just a run of cells that have the same audience.
import ./audience { Audience, Reader, stricter }

pub data Cell { char: Char, audience: Audience }

// The cells from `start` up to, but not including, `end`.
pub data Span { start: Size, end: Size } where start <= end

pub fn Span.at(position: Size) -> Span { Span { start: position, end: position } }

pub fn Span.between(one: Size, other: Size) -> Span {
  Span { start: min(one, other), end: max(one, other) }
}

pub fn Span.is_empty(self) -> Bool { @start == @end }

pub fn Span.encloses(self, other: Span) -> Bool { @start <= other.start and other.end <= @end }

pub fn marked(text: Str, audience: Audience) -> List<Cell> {
  claim result == text.chars.remaining().map(char => Cell { char, audience })

  text.char_list().map(char => Cell { char, audience })
}

pub fn text_of(cells: [Cell]) -> Text {
  claim result.chars.remaining() == cells.map(cell => cell.char)

  var text = ""
  for cell in cells { text.push_char(cell.char) }

  text
}

// Returns the text with `incoming` in place of `span`. It runs for every key, so it copies once.
pub fn spliced(cells: [Cell], span: Span, incoming: [Cell]) -> List<Cell> {
  require span.end <= cells.size
  claim result == cells[..span.start] + incoming + cells[span.end..]

  var text = List<Cell>()
  text.reserve(cells.size + incoming.size)
  text.extend(cells[..span.start])
  text.extend(incoming)
  text.extend(cells[span.end..])
  text
}

// Returns the audience of those who can read all of these cells.
pub fn strictest(cells: [Cell]) -> Audience {
  claim every reader: Reader {
    reader.can_read(result) == every cell in cells { reader.can_read(cell.audience) }
  }

  claim if result is :bidder(_) {
    any cell in cells { cell.audience == result }
  }

  var audience = Audience.public
  for cell in cells { audience = stricter(audience, cell.audience) }

  audience
}
