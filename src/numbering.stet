// Paragraph numbers. They're worked out whenever the text is shown, and are never part of it.
import ./cells { Cell, Span }
import ./redact { Piece, Traced }

// Returns where each paragraph starts, for the editor's margin. The first is number 1.
pub fn paragraph_starts(text: [Cell]) -> List<Size> {
  var starts = List<Size>(), start = 0
  for line in text.split_where(cell => cell.char == '\n') {
    if line.any(cell => not cell.char.is_space()) { starts.push(start) }
    start += line.size + 1
  }

  starts
}

// Puts a number in front of each paragraph of a copy. It's given only what the reader sees, so no
// number can tell how many paragraphs are hidden. Each of the `tables` is one paragraph, with its
// number on a line above it to keep its columns aligned.
pub fn with_numbers(pieces: [Piece], tables: [Span]) -> Traced {
  claim unlabeled(result.pieces) == unlabeled(pieces)

  var numbered = Traced { pieces: [], sources: [] }, number = 0, tables_done = 0, start = 0
  while start < pieces.size {
    is_table = tables.get(tables_done)?.start == start
    end = next_line(pieces, if is_table { tables[tables_done].end } else { start })
    if pieces[start..end].any(piece => not piece.is_space()) {
      number += 1
      add_label(edit numbered, if is_table { "{number}.\n" } else { "{number}. " }, start)
    }

    add_span(edit numbered, pieces, Span { start, end })
    if is_table { tables_done += 1 }
    start = end
  }

  numbered
}

// Returns the position just after the next line break, or else the end.
fn next_line(pieces: [Piece], from: Size) -> Size {
  line_break = pieces[from..].find(:shown('\n')) else return pieces.size
  from + line_break + 1
}

// A label has the same source as the piece that it goes in front of.
fn add_label(edit numbered: Traced, label: Str, source: Size) {
  claim unlabeled(numbered.pieces) == unlabeled(old numbered.pieces)

  numbered.pieces.append(label.char_list().map(char => Piece.label(char)))
  numbered.sources.grow_to(numbered.pieces.size, source)
}

fn add_span(edit numbered: Traced, pieces: [Piece], span: Span) {
  claim numbered.pieces == old numbered.pieces + pieces[span.start..span.end]

  numbered.pieces.extend(pieces[span.start..span.end])
  for at in span.start..span.end { numbered.sources.push(at) }
}

pub spec fn unlabeled(pieces: [Piece]) -> [Piece] { pieces.filter(piece => piece is not :label(_)) }
