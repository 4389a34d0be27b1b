// Marked text. Each character carries its own mark, so no edit can leave a mark in the wrong place.
// A passage is just a run of cells that have the same audience.
import ./audience { Audience, Reader, stricter }

pub data Cell { char: Char, audience: Audience }

// The cells from `start` up to, but not including, `end`.
pub data Span { start: Size, end: Size } where start <= end

pub fn Span.at(position: Size) -> Span { Span { start: position, end: position } }

pub fn Span.between(one: Size, other: Size) -> Span {
  Span { start: min(one, other), end: max(one, other) }
}

pub fn Span.is_empty(self) -> Bool { @start == @end }

pub fn Span.encloses(self, other: Span) -> Bool { @start <= other.start and other.end <= @end }

pub fn marked(text: Str, audience: Audience) -> List<Cell> {
  claim result == text.chars.remaining().map(char => Cell { char, audience })

  text.char_list().map(char => Cell { char, audience })
}

pub fn text_of(cells: [Cell]) -> Text {
  claim result.chars.remaining() == cells.map(cell => cell.char)

  var text = ""
  for cell in cells { text.push_char(cell.char) }

  text
}

// Returns the audience of those who can read all of these cells.
pub fn strictest(cells: [Cell]) -> Audience {
  claim every reader: Reader {
    reader.can_read(result) == every cell in cells { reader.can_read(cell.audience) }
  }

  claim if result is :bidder(_) {
    any cell in cells { cell.audience == result }
  }

  var audience = Audience.public
  for cell in cells { audience = stricter(audience, cell.audience) }

  audience
}

// Returns whether the author may start typing for `choice` at this position. Between two restricted
// characters, that can't be a way to let a new reader in.
pub fn may_choose(cells: [Cell], at: Size, choice: Audience) -> Bool {
  if at == 0 or at >= cells.size { return true }
  before = cells[at - 1].audience
  after = cells[at].audience
  before is :public or after is :public or choice is :panel or choice == before or choice == after
}

// Returns the audience of text that's typed in place of `span`. It's the author's choice, if that's
// allowed here, and otherwise as strict as both that and all that the text replaces or touches.
pub fn typing_audience(cells: [Cell], span: Span, choice: Audience?) -> Audience {
  require span.end <= cells.size

  if choice is some(chosen) and span.is_empty() and may_choose(cells, span.start, chosen) {
    return chosen
  }

  around = cells[max(span.start - 1, 0)..min(span.end + 1, cells.size)]
  stricter(choice else :public, strictest(around))
}

// Returns whether text with this mark keeps it when it's pasted at `span`. A bidder's text does,
// unless it's put inside a restricted passage, over a selection or under a chosen mark.
pub fn is_pasted_as_marked(cells: [Cell], span: Span, choice: Audience?, mark: Audience) -> Bool {
  is_inside = 0 < span.start < cells.size
    and cells[span.start].audience is not :public
    and cells[span.start - 1].audience == cells[span.start].audience
  mark is :bidder(_) and span.is_empty() and choice is none and not is_inside
}
