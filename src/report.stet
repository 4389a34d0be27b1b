// The report, and every way in which it can change.
import ./audience { Audience, Reader, stricter }
import ./cells { Cell, Span, typing_audience }

pub type Report { pub readonly cells: List<Cell> = [] }

pub fn Report.new() -> Report { Report {} }

// Puts typed or pasted text in place of `span`. The text keeps any restriction that it came with,
// and takes on that of its new place. `choice` is what the author has asked to type for, if
// anything.
pub fn Report.write(edit self, span: Span, incoming: [Cell], choice: Audience? = none) {
  require span.end <= @cells.size
  spec before = old @cells
  spec end = span.start + incoming.size

  // The text goes in, and the rest of the report keeps its characters and its marks.
  claim @cells.size == before.size - (span.end - span.start) + incoming.size
  claim @cells[..span.start] == before[..span.start] and @cells[end..] == before[span.end..]
  claim every i in 0..incoming.size { @cells[span.start + i].char == incoming[i].char }

  // With no choice, it's read by just those who could read it, what it replaces and its neighbors.
  claim if choice is none {
    every reader: Reader {
      every i in 0..incoming.size {
        reader.can_read(@cells[span.start + i].audience)
          == (reader.can_read(incoming[i].audience)
            and every j in max(span.start - 1, 0)..min(span.end + 1, before.size) {
              reader.can_read(before[j].audience)
            })
      }
    }
  }

  // Whatever the choice, moving text doesn't reveal it, and nor does typing in a hidden passage.
  claim every reader: Reader {
    every i in 0..incoming.size {
      if reader.can_read(@cells[span.start + i].audience) {
        reader.can_read(incoming[i].audience)
          and if 0 < span.start and span.end < before.size {
            left = before[span.start - 1].audience
            right = before[span.end].audience
            left is :public or right is :public or reader.can_read(left) or reader.can_read(right)
          }
      }
    }
  }

  place = typing_audience(@cells, span, choice)
  written = incoming.map(cell => Cell { ..cell, audience: stricter(cell.audience, place) })
  @cells.replace_range(span.start, span.end, written)
}

// Gives all of `span` this audience, whether that's wider or narrower than before.
pub fn Report.mark(edit self, span: Span, audience: Audience) {
  require span.end <= @cells.size
  claim @cells.size == old @cells.size
  claim every i, cell in old @cells {
    @cells[i] == if span.start <= i < span.end { Cell { ..cell, audience } } else { cell }
  }

  for at in span.start..span.end { @cells[at].audience = audience }
}
