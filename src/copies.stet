// The one path from a report to a reader's copy, which both the preview and the export take.
import ./audience { Reader }
import ./cells { Cell, Span, marked }
import ./exposure { Exposure }
import ./numbering { unlabeled, with_numbers }
import ./redact { Piece, Traced, drawn, is_hidden, redact, redacted }
import ./report { Report }
import ./score_lines {
  Filled, Slot, fill, filling_keeps_hidden, has_marker, has_score_line, shows_scores, source_of,
}
import ./score_table { is_excluded, table_for }

// A copy, and the way back from it. `sources` has the position in `filled` of each piece.
pub data TracedCopy { filled: Filled, pieces: List<Piece>, sources: List<Size> }

pub fn copy_for(report: Report, reader: Reader) -> Text {
  spec plain = redacted(filled_for(report, reader).cells, reader)

  // With numbering off, it's just the blacked-out text. With it on, only labels are added.
  claim if not report.is_numbered { result.chars.remaining() == drawn(plain) }
  claim any sent: List<Piece> {
    result.chars.remaining() == drawn(sent) and unlabeled(sent) == plain
  }

  redact.text_of(traced_copy(report, reader).pieces)
}

// Puts the reader's tables into the text, then blacks it out, and then adds any numbers.
pub fn traced_copy(report: Report, reader: Reader) -> TracedCopy {
  filled = filled_for(report, reader)
  plain = redact(filled.cells, reader)
  if not report.is_numbered {
    return TracedCopy { filled, pieces: plain.pieces, sources: plain.sources }
  }

  // An excluded bidder's one sentence is numbered like any other text.
  is_sentence = is_excluded(report.sheet, report.bidders, reader)
  numbered = with_numbers(plain.pieces, if is_sentence { [] } else { tables_in(plain, filled) })
  sources = numbered.sources.map(at => plain.sources[at])
  TracedCopy { filled, pieces: numbered.pieces, sources }
}

fn tables_in(plain: Traced, filled: Filled) -> List<Span> {
  claim result.size == filled.slots.size
  claim every i, slot in filled.slots {
    plain.sources.get(result[i].start) == slot.rows.start
      and result[i].end - result[i].start == slot.rows.end - slot.rows.start
  }

  filled.slots.map(slot => plain.place_of(slot.rows))
}

// The search for terms reads this too, so it never sees a number. While a reader has no table,
// their `[scores]` lines stay as they're written.
pub fn filled_for(report: Report, reader: Reader) -> Filled {
  claim if not shows_scores(report.cells, reader) {
    result.cells == report.cells and result.slots.is_empty()
  }

  if table_for(report.sheet, report.bidders, reader) is some(table) {
    fill(report.cells, reader, marked(table, reader.own_audience()))
  } else {
    Filled { cells: report.cells, slots: [] }
  }
}

// Returns whether this reader's copy would have a table, but for the lack of a winner.
pub fn awaits_award(report: Report, reader: Reader) -> Bool {
  claim result
    == (report.sheet.winner is none
      and shows_scores(report.cells, reader)
      and any at, bidder in report.bidders {
        reader == :bidder(bidder.id) and not report.sheet.tenders[at].is_excluded
      })

  table_for(report.sheet, report.bidders, reader) is none and has_score_line(report.cells, reader)
}

pub fn awaiting_award(report: Report) -> List<Reader> {
  if not has_marker(report.cells) { return [] }
  report.bidders
    .map(bidder => Reader.bidder(bidder.id))
    .filter(reader => awaits_award(report, reader))
}

// Takes what was found in a filled text to its place in the report, where exceptions are kept.
pub fn in_report(found: Exposure, slots: [Slot]) -> Exposure {
  claim result == Exposure { ..found, span: result.span }
  claim if slots.is_empty() { result == found }

  if slots.is_empty() { return found }
  first = source_of(slots, found.span.start)
  last = source_of(slots, found.span.end - 1)
  Exposure { ..found, span: Span { start: first.start, end: last.end } }
}

// The rest of this file says what a copy with a table can and can't reveal.

// Change any other loser's scores, or exclude it, and while the award stands the copy is the same.
// So it says nothing of those scores, nor of its reader's rank among them.
pub proof fn other_losers_leave_no_trace(one: Report, other: Report, bidder: Size) {
  require one.cells == other.cells and one.bidders == other.bidders and bidder < one.bidders.size
  require one.sheet.criteria == other.sheet.criteria and one.sheet.winner == other.sheet.winner
  require one.is_numbered == other.is_numbered
  require every at, tender in one.sheet.tenders {
    (at != bidder and one.sheet.winner != at) or other.sheet.tenders[at] == tender
  }

  spec reader = Reader.bidder(one.bidders[bidder].id)
  claim copy_for(one, reader) == copy_for(other, reader)
}

// Swap a hidden passage for any other, and the copy is the same, tables, numbers and all.
pub proof fn hidden_text_leaves_no_trace(
  first: Report,
  second: Report,
  reader: Reader,
  before: [Cell],
  one: [Cell],
  other: [Cell],
  after: [Cell],
) {
  require first.cells == before + one + after and second.cells == before + other + after
  require first.bidders == second.bidders and first.sheet == second.sheet
  require first.is_numbered == second.is_numbered
  require is_hidden(one, reader) and is_hidden(other, reader)
  claim if copy_for(first, reader) returns sent {
    if copy_for(second, reader) returns also_sent { sent == also_sent }
  }

  if table_for(first.sheet, first.bidders, reader) is some(table) {
    filling_keeps_hidden(before, one, other, after, reader, marked(table, reader.own_audience()))
  }

  // This is for a reader who has no table.
  redact.hidden_text_leaves_no_trace(first.cells, second.cells, reader, before, one, other, after)
}
