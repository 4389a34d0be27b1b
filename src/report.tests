import ./scores { Score }
import ./samples { acme, birch, edit_sheet, markup_of, sample, scored }

test "marking changes only the span" {
  var report = sample("ab<P>cd</>e")
  report.mark(Span { start: 1, end: 3 }, :bidder(acme))
  expect markup_of(report.cells) == "a<0>bc<P>d</>e"
}

fn listed_for(report: Report, id: BidderId) -> List<Text> {
  report.bidder(id).listed().map(term => term.text)
}

test "two bidders can't have names that read the same" {
  var report = sample("")
  expect report.add_bidder(" ACME. ") fails :name_taken
  expect report.rename_bidder(1, "acme") fails :name_taken
  expect report.add_bidder("  ") fails :no_letters
  expect report.bidders.map(bidder => bidder.name.text) == ["Acme", "Birch"]
}

test "a renamed bidder keeps its passages, and its old name stays listed" {
  var report = sample("<0>a")
  report.rename_bidder(0, "Apex")
  expect listed_for(report, acme) == ["Apex", "Acme", "£1,250,000"]
  report.rename_bidder(0, "ACME")
  expect listed_for(report, acme) == ["ACME", "Apex", "£1,250,000"]
  expect markup_of(report.cells) == "<0>a</>"
}

test "a removed bidder's passages go to the panel, and not to the next bidder" {
  var report = sample("a<0>b<1>c")
  report.remove_bidder(1)
  expect report.add_bidder("Birch") != birch
  expect markup_of(report.cells) == "a<0>b<P>c</>"
}

test "scores follow a renamed bidder, and go with a removed one" {
  var report = scored()
  report.rename_bidder(2, "Cypress")
  report.remove_bidder(1)
  expect report.bidders.map(bidder => bidder.name.text) == ["Acme", "Cypress"]
  expect report.sheet.tenders.map(tender => tender.scores) == [[9, 25], [6, 30]]
  expect report.sheet.winner == 0
}

test "removing the winner ends the award, and so does a new bidder with no scores" {
  var report = scored()
  if each(true, false) { report.remove_bidder(0) } else { _ = report.add_bidder("Delta") }
  expect report.sheet.winner is none
}

test "a term is listed once, and can be removed" {
  var report = sample("")
  expect report.add_term(0, each("1250000", "acme")) fails :already_listed
  report.add_term(0, " Apex ")
  report.remove_term(0, 0)
  expect listed_for(report, acme) == ["Acme", "Apex"]
}

test "a term with another's letters is listed only if it has a form that the other lacks" {
  var report = sample("")
  report.add_term(1, "Project & Oak")
  expect report.add_term(1, each("PROJECT&OAK", "Project-Oak")) fails :already_listed
  expect listed_for(report, birch) == ["Birch", "Project Oak", "Project & Oak"]
}

// Cedar's name is allowed for Acme and for Birch, both in the text and at the table's line.
fn with_exceptions() -> Report {
  var report = scored("Cedar\n[scores]")
  for span in [Span { start: 0, end: 5 }, Span { start: 6, end: 14 }] {
    for reader in [Reader.bidder(acme), :bidder(birch)] {
      report.allow(Exposure { span, owner: report.bidders[2].id, term: "Cedar", reader }, "Agreed")
    }
  }

  report
}

fn allowed_at(report: Report, start: Size) -> List<Reader> {
  report.exceptions.keys().filter(each => each.span.start == start).map(each => each.reader)
}

test "an exception at a table's line lapses for good when that reader's table changes" {
  var report = with_exceptions()
  edit_sheet(edit report, sheet => sheet.set_score(2, 1, 29))
  expect allowed_at(report, 6) == [:bidder(acme), :bidder(birch)]
  for price in [Score(24), 23] {
    edit_sheet(edit report, sheet => sheet.set_score(1, 1, price))
    expect allowed_at(report, 6) == [:bidder(acme)] and allowed_at(report, 0).size == 2
  }
}

test "an exception at a table's line lapses when a change of bidders ends the award" {
  var report = with_exceptions()
  if each(true, false) { report.remove_bidder(0) } else { _ = report.add_bidder("Delta") }
  expect allowed_at(report, 6) == [] and allowed_at(report, 0).has(:bidder(birch))
}
