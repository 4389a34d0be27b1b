// A reader's copy, laid out to be read on the screen.
import ./audience { Reader }
import ./cells { Cell, Span, marked }
import ./copies { copy_for, in_report, traced_copy }
import ./flags { exposures }
import ./redact { drawn }
import ./report { Report }
import ./score_lines { Filled, Slot, source_of }
import ./terms { letters_of }

// `sources` has the position in the filled text of each cell of `text`, or none for a blackout's
// or a number's. `slots` lead from there to the report.
pub data Preview {
  reader: Reader,
  text: Frozen<List<Cell>>,
  sources: Frozen<List<Size?>>,
  slots: List<Slot>,
  // Where the filled text shows a term that this reader has no exception for.
  flagged: Frozen<List<Span>>,
  // A position in the first row on the screen.
  top: Size,
}

// It opens at `place` in the report, or at the blackout or the table that covers it.
pub fn Preview.new(report: Report, reader: Reader, place: Size) -> Preview {
  // It has the very text that this reader's file would have.
  claim result.reader == reader
  claim if copy_for(report, reader) returns sent {
    result.text.value.map(cell => cell.char) == sent.chars.remaining()
  }

  traced = traced_copy(report, reader)
  wanted = traced.filled.position_of(place)
  var text = List<Cell>(), sources = List<Size?>(), top = 0
  for at, piece in traced.pieces {
    invariant text.map(cell => cell.char) == drawn(traced.pieces[..at])

    // A number has the source of the piece after it, and the screen never opens between the two.
    source = traced.sources[at]
    if source <= wanted and traced.sources.get(at - 1) != source { top = text.size }
    text.append(marked(piece.text(), :public))
    sources.grow_to(text.size, if piece is :shown(_) { source } else { none })
  }

  Preview {
    reader,
    text: Frozen.of(text),
    sources: Frozen.of(sources),
    slots: traced.filled.slots,
    flagged: Frozen.of(open_places(report, traced.filled, reader)),
    top,
  }
}

// A flag has only its table's line, but here the author can be shown which figures it's for.
fn open_places(report: Report, filled: Filled, reader: Reader) -> List<Span> {
  if reader is :panel { return [] }
  exposures(report.bidders, letters_of(filled.cells), reader)
    .filter(found => not report.exceptions.has(in_report(found, filled.slots)))
    .map(found => found.span)
}

// Returns the position in the report that the screen has been scrolled to.
pub fn Preview.place(self) -> Size {
  at = @sources.first_items(@top + 1).find_last_where(source => source is not none) else return 0
  source = source_of(@slots, @sources[at] else panic("it was just found"))
  if at < @top { source.end } else { source.start }
}
