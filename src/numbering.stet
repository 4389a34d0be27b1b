// Paragraph numbers. They're worked out whenever the text is shown, and are never part of it.
import ./cells { Cell, marked }
import ./redact { Piece }
import ./score_lines { fill, has_score_line }

const blackout = Cell { char: '█', audience: :panel }

fn lines_of(text: [Cell]) -> List<[Cell]> { text.split_where(cell => cell.char == '\n') }

fn is_paragraph(line: [Cell]) -> Bool { line.any(cell => not cell.char.is_space()) }

// Returns where each paragraph starts. The first is number 1.
pub fn paragraph_starts(text: [Cell]) -> List<Size> {
  var starts = List<Size>(), start = 0
  for line in lines_of(text) {
    if is_paragraph(line) { starts.push(start) }
    start += line.size + 1
  }

  starts
}

// Returns what goes in front of each line of a copy, once `table` is in place of its `[scores]`
// lines. `seen` is already blacked out, so no number can tell how many paragraphs are hidden.
pub fn labels_for(seen: [Piece], table: Text?) -> List<Text> {
  var text = seen.map(piece => {
    if piece is :shown(char) { Cell { char, audience: :public } } else { blackout }
  })

  // A table beside a blackout starts or ends a line. Its marker stands in for it here.
  if table is not none {
    text = fill(text, :public, marked("[scores]", :public)).cells
  }

  var labels = List<Text>(), number = 0
  for line in lines_of(text) {
    if not is_paragraph(line) {
      labels.push("")
      continue
    }

    number += 1

    // An excluded bidder's "table" is one sentence, with no columns to keep aligned.
    if table is some(rows) and has_score_line(line, :public) and rows.has('\n') {
      labels.push("{number}.\n")
      labels.grow_by(rows.count("\n"), "")
    } else {
      labels.push("{number}. ")
    }
  }

  labels
}

// Puts each label in front of its line.
pub fn labeled(pieces: [Piece], labels: [Text]) -> List<Piece> {
  claim unlabeled(result) == unlabeled(pieces)

  var all = List<Piece>(), line = 0
  for at, piece in pieces {
    invariant unlabeled(all) == unlabeled(pieces[..at])

    if at == 0 or pieces[at - 1] is :shown('\n') {
      all.append(labels[line].char_list().map(char => Piece.label(char)))
      line += 1
    }

    all.push(piece)
  }

  all
}

pub spec fn unlabeled(pieces: [Piece]) -> [Piece] { pieces.filter(piece => piece is not :label(_)) }
