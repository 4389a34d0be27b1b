// A reader's copy as a whole: the report's text with that reader's table, then its blackouts, and
// then any numbers.
import ./audience { Reader }
import ./cells { Cell, Span, marked }
import ./exposure { Exposure }
import ./numbering { labeled, labels_for, unlabeled }
import ./redact { Piece, drawn, is_hidden, redact, redacted }
import ./report { Report }
import ./score_lines {
  Filled, Slot, fill, filling_keeps_hidden, has_marker, has_score_line, shows_scores, source_of,
}
import ./score_table { table_for }

// The search, the preview and the export all start from this. While a reader has no table, their
// `[scores]` lines stay as they're written.
pub fn filled_for(report: Report, reader: Reader) -> Filled {
  claim if not shows_scores(report.cells, reader) {
    result.cells == report.cells and result.slots.is_empty()
  }

  if table_for(report.sheet, report.bidders, reader) is some(table) {
    fill(report.cells, reader, marked(table, reader.own_audience()))
  } else {
    Filled { cells: report.cells, slots: [] }
  }
}

pub fn copy_for(report: Report, reader: Reader) -> Text {
  spec plain = redacted(filled_for(report, reader).cells, reader)

  // With numbering off, it's just the blacked-out text. With it on, only labels are added.
  claim if not report.is_numbered { result.chars.remaining() == drawn(plain) }
  claim any sent: List<Piece> {
    result.chars.remaining() == drawn(sent) and unlabeled(sent) == plain
  }

  pieces = redact(filled_for(report, reader).cells, reader).pieces
  redact.text_of(with_numbers(pieces, report, reader))
}

// Numbers the `pieces` of this reader's copy, if numbering is on. The search never sees the result.
pub fn with_numbers(take pieces: List<Piece>, report: Report, reader: Reader) -> List<Piece> {
  if not report.is_numbered { return pieces }
  table = table_for(report.sheet, report.bidders, reader)
  labeled(pieces, labels_for(redact(report.cells, reader).pieces, table))
}

// Returns whether this reader's copy would have a table, but for the lack of a winner.
pub fn awaits_award(report: Report, reader: Reader) -> Bool {
  claim result
    == (report.sheet.winner is none
      and shows_scores(report.cells, reader)
      and any at, bidder in report.bidders {
        reader == :bidder(bidder.id) and not report.sheet.tenders[at].is_excluded
      })

  table_for(report.sheet, report.bidders, reader) is none and has_score_line(report.cells, reader)
}

pub fn awaiting_award(report: Report) -> List<Reader> {
  if not has_marker(report.cells) { return [] }
  report.bidders
    .map(bidder => Reader.bidder(bidder.id))
    .filter(reader => awaits_award(report, reader))
}

// Takes what was found in a filled text to its place in the report, where exceptions are kept.
pub fn in_report(found: Exposure, slots: [Slot]) -> Exposure {
  claim result == Exposure { ..found, span: result.span }
  claim if slots.is_empty() { result == found }

  if slots.is_empty() { return found }
  first = source_of(slots, found.span.start)
  last = source_of(slots, found.span.end - 1)
  Exposure { ..found, span: Span { start: first.start, end: last.end } }
}

// The rest of this file says what a copy with a table can and can't reveal.

// Change any other loser's scores, or exclude it, and while the award stands the copy is the same.
// So it says nothing of those scores, nor of its reader's rank among them.
pub proof fn other_losers_leave_no_trace(one: Report, other: Report, bidder: Size) {
  require one.cells == other.cells and one.bidders == other.bidders and bidder < one.bidders.size
  require one.sheet.criteria == other.sheet.criteria and one.sheet.winner == other.sheet.winner
  require one.is_numbered == other.is_numbered
  require every at, tender in one.sheet.tenders {
    (at != bidder and one.sheet.winner != at) or other.sheet.tenders[at] == tender
  }

  spec reader = Reader.bidder(one.bidders[bidder].id)
  claim copy_for(one, reader) == copy_for(other, reader)
}

// Swap a hidden passage for any other, and the copy is the same, tables, numbers and all.
pub proof fn hidden_text_leaves_no_trace(
  first: Report,
  second: Report,
  reader: Reader,
  before: [Cell],
  one: [Cell],
  other: [Cell],
  after: [Cell],
) {
  require first.cells == before + one + after and second.cells == before + other + after
  require first.bidders == second.bidders and first.sheet == second.sheet
  require first.is_numbered == second.is_numbered
  require is_hidden(one, reader) and is_hidden(other, reader)
  claim if copy_for(first, reader) returns sent {
    if copy_for(second, reader) returns also_sent { sent == also_sent }
  }

  if table_for(first.sheet, first.bidders, reader) is some(table) {
    filling_keeps_hidden(before, one, other, after, reader, marked(table, reader.own_audience()))
  }

  // The numbers come from the text without its tables, and so does a copy that has none.
  redact.hidden_text_leaves_no_trace(first.cells, second.cells, reader, before, one, other, after)
}
