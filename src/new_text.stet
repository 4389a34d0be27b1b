// Who may read text that's typed or pasted in place of a span. `choice` is who the author has asked
// to type for, if anyone.
import ./audience { Audience, Reader, stricter }
import ./cells { Cell, Span, strictest }

// Returns the audience of typed text. It's the author's choice, if that's allowed here, and
// otherwise as strict as both that and all that the text replaces or touches.
pub fn typing_audience(cells: [Cell], span: Span, choice: Audience?) -> Audience {
  require span.end <= cells.size

  // With no choice, it's read by just those who could read what it replaces and its neighbors.
  claim if choice is none {
    every reader: Reader { reader.can_read(result) == reads_around(reader, cells, span) }
  }

  // No choice opens a hole in a restricted passage.
  claim every reader: Reader {
    if is_shut_out(reader, cells, span) { not reader.can_read(result) }
  }

  if choice is some(chosen) and span.is_empty() and may_choose(cells, span.start, chosen) {
    return chosen
  }

  around = cells[max(span.start - 1, 0)..min(span.end + 1, cells.size)]
  stricter(choice else :public, strictest(around))
}

// Returns whether the author may start typing for `choice` at this position. Between two restricted
// characters, that can't be a way to let a new reader in.
pub fn may_choose(cells: [Cell], at: Size, choice: Audience) -> Bool {
  if at == 0 or at >= cells.size { return true }
  before = cells[at - 1].audience
  after = cells[at].audience
  before is :public or after is :public or choice is :panel or choice == before or choice == after
}

// Pasted text keeps any restriction that it came with. It also takes on the one that typing there
// would get, unless it's a bidder's text that can stay so.
pub fn as_pasted(cells: [Cell], span: Span, choice: Audience?, copied: [Cell]) -> List<Cell> {
  require span.end <= cells.size
  claim result.size == copied.size
  claim every i, cell in copied {
    result[i]
      == if stays_with_bidder(cells, span, choice, cell.audience) {
        cell
      } else {
        Cell { ..cell, audience: stricter(cell.audience, typing_audience(cells, span, choice)) }
      }
  }

  // With no choice, it's read by just those who could read it, what it replaces and its neighbors.
  // A bidder's text may have that bidder too.
  claim if choice is none {
    every reader: Reader {
      every i, cell in copied {
        (reader is :bidder(id) and cell.audience == :bidder(id))
          or reader.can_read(result[i].audience)
            == (reader.can_read(cell.audience) and reads_around(reader, cells, span))
      }
    }
  }

  // Whatever the choice, moving text doesn't reveal it. Nor does it open a hole in restricted text,
  // unless it's a bidder's and goes between two passages.
  claim every reader: Reader {
    every i, cell in copied {
      if reader.can_read(result[i].audience) {
        reader.can_read(cell.audience)
          and if is_shut_out(reader, cells, span) {
            cell.audience is :bidder(_)
              and cells[span.start - 1].audience != cells[span.end].audience
          }
      }
    }
  }

  place = typing_audience(cells, span, choice)
  copied.map(cell => {
    if stays_with_bidder(cells, span, choice, cell.audience) { return cell }
    Cell { ..cell, audience: stricter(cell.audience, place) }
  })
}

// Returns whether text with this mark keeps it when it's pasted at `span`. A bidder's text does,
// unless it's put inside a restricted passage, over a selection or under a chosen mark.
fn stays_with_bidder(cells: [Cell], span: Span, choice: Audience?, mark: Audience) -> Bool {
  is_inside = 0 < span.start < cells.size
    and cells[span.start].audience is not :public
    and cells[span.start - 1].audience == cells[span.start].audience
  mark is :bidder(_) and span.is_empty() and choice is none and not is_inside
}

// True if this reader can read all of `span`, and the character on either side.
spec fn reads_around(reader: Reader, cells: [Cell], span: Span) -> Bool {
  every i in max(span.start - 1, 0)..min(span.end + 1, cells.size) {
    reader.can_read(cells[i].audience)
  }
}

// True if `span` is between two characters, and this reader can read neither.
spec fn is_shut_out(reader: Reader, cells: [Cell], span: Span) -> Bool {
  0 < span.start
    and span.end < cells.size
    and not reader.can_read(cells[span.start - 1].audience)
    and not reader.can_read(cells[span.end].audience)
}
