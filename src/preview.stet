// A reader's copy, laid out to be read on the screen.
import ./audience { Reader }
import ./cells { Cell, marked }
import ./redact { copy_text, drawn, redact }
import ./report { Report }

// `sources` has the position in the report of each cell of `text`, or none for a blackout's.
pub data Preview {
  reader: Reader,
  text: Frozen<List<Cell>>,
  sources: Frozen<List<Size?>>,
  // A position in the first row on the screen.
  top: Size,
}

// It opens at `place` in the report, or at the blackout that covers it.
pub fn Preview.new(report: Report, reader: Reader, place: Size) -> Preview {
  // It has the very text that this reader's file would have.
  claim result.reader == reader
  claim result.text.value.map(cell => cell.char)
    == copy_text(report.cells, reader).chars.remaining()

  redacted = redact(report.cells, reader)
  var text = List<Cell>(), sources = List<Size?>(), top = 0
  for at, piece in redacted.pieces {
    invariant text.map(cell => cell.char) == drawn(redacted.pieces[..at])

    source = redacted.sources[at]
    if source <= place { top = text.size }
    text.append(marked(piece.text(), :public))
    sources.grow_to(text.size, if piece is :blackout { none } else { source })
  }

  Preview { reader, text: Frozen.of(text), sources: Frozen.of(sources), top }
}

// Returns the position in the report that the screen has been scrolled to.
pub fn Preview.place(self) -> Size {
  at = @sources.first_items(@top + 1).find_last_where(source => source is not none) else return 0
  (@sources[at] else panic("it was just found")) + (if at < @top { 1 } else { 0 })
}
