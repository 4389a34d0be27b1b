// What each reader is told of the score sheet.
import unicode
import ./audience { BidderId, Reader }
import ./report { Bidder }
import ./scores { Criterion, Score, score_text, total }
import ./sheet { Sheet, weight_of }

data Column { heading: Text, scores: List<Score?> }

// Returns none for a bidder who can't have a table until there's a winner.
pub fn table_for(sheet: Sheet, bidders: [Bidder], reader: Reader) -> Text? {
  match reader {
    :public => laid_out(sheet.criteria, [])
    :panel => laid_out(sheet.criteria, competing(sheet, bidders))
    :bidder(id) => bidder_table(sheet, index_of(bidders, id))
  }
}

// An excluded bidder has one sentence in place of a table.
pub fn is_excluded(sheet: Sheet, bidders: [Bidder], reader: Reader) -> Bool {
  reader is :bidder(id) and sheet.tenders[index_of(bidders, id)].is_excluded
}

fn index_of(bidders: [Bidder], id: BidderId) -> Size {
  bidders.find_where(bidder => bidder.id == id) else panic("a reader is a listed bidder")
}

fn competing(sheet: Sheet, bidders: [Bidder]) -> List<Column> {
  var columns = List<Column>()
  for at, tender in sheet.tenders {
    if not tender.is_excluded {
      columns.push(Column { heading: bidders[at].name.text, scores: tender.scores })
    }
  }

  columns
}

fn bidder_table(sheet: Sheet, bidder: Size) -> Text? {
  if sheet.tenders[bidder].is_excluded { return "Your tender was excluded." }
  winner = try sheet.winner
  own = Column { heading: "Yours", scores: sheet.tenders[bidder].scores }
  if winner == bidder { return laid_out(sheet.criteria, [own]) }
  laid_out(sheet.criteria, [
    own,
    Column { heading: "Winner", scores: sheet.tenders[winner].scores },
  ])
}

// It's given only the scores that it shows, so not even a column's width can tell of any others.
fn laid_out(criteria: [Criterion], columns: [Column]) -> Text {
  var rows: List<List<Text>> = [["Criterion", "Weight", "Out of"]]
  for criterion in criteria {
    rows.push([criterion.name, "{criterion.weight}%", "{criterion.top}"])
  }

  rows.push(["Total", "{weight_of(criteria)}%", "{weight_of(criteria)}"])
  for column in columns {
    rows[0].push(column.heading)
    for at, score in column.scores { rows[at + 1].push(score_text(score)) }

    rows[criteria.size + 1].push(total(criteria, column.scores).text())
  }

  unicode.format_table(rows, []).trim_suffix("\n")
}
