// A reader's copy as a whole: the report's text with that reader's table, and then its blackouts.
import ./audience { Reader }
import ./cells { Span, marked }
import ./exposure { Exposure }
import ./redact { copy_text }
import ./report { Report }
import ./score_lines { Filled, Slot, fill, has_score_line, source_of }
import ./score_table { table_for }

// The search, the preview and the export all start from this. While a reader has no table, their
// `[scores]` lines stay as they're written.
pub fn filled_for(report: Report, reader: Reader) -> Filled {
  if table_for(report.sheet, report.bidders, reader) is some(table) {
    fill(report.cells, reader, marked(table, reader.own_audience()))
  } else {
    Filled { cells: report.cells, slots: [] }
  }
}

pub fn copy_for(report: Report, reader: Reader) -> Text {
  copy_text(filled_for(report, reader).cells, reader)
}

// Returns whether this reader's copy would have a table, but for the lack of a winner.
pub fn awaits_award(report: Report, reader: Reader) -> Bool {
  table_for(report.sheet, report.bidders, reader) is none and has_score_line(report.cells, reader)
}

pub fn awaiting_award(report: Report) -> List<Reader> {
  if not has_score_line(report.cells, :panel) { return [] }
  report.bidders
    .map(bidder => Reader.bidder(bidder.id))
    .filter(reader => awaits_award(report, reader))
}

// Takes what was found in a filled text to its place in the report, where exceptions are kept.
pub fn in_report(found: Exposure, slots: [Slot]) -> Exposure {
  if slots.is_empty() { return found }
  first = source_of(slots, found.span.start)
  last = source_of(slots, found.span.end - 1)
  Exposure { ..found, span: Span { start: first.start, end: last.end } }
}
