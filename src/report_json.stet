// A report as a JSON file. Bidders are referred to by name, so the file can be read by itself.
part proofs/round_trip

import json { Json }
import unicode
import ./audience { Audience, BidderId, Reader }
import ./cells { Cell, Span, marked, text_of }
import ./exposure { Exposure }
import ./report { Bidder, Refusal, Report, are_distinct, is_known, lists_each_once }
import ./scores { Criterion, Score, Tender }
import ./sheet { Sheet }

// A passage that has lost its audience mustn't be read as public, so a field may be missing only if
// older reports lack it, as they do the sheet and the numbering.
data SavedReport {
  bidders: List<SavedBidder>,
  passages: List<SavedPassage>,
  exceptions: List<SavedException>,
  sheet: SavedSheet?,
  is_numbered: Bool = false,
}

data SavedBidder { name: Text, terms: List<Text> }
data SavedPassage { audience: SavedAudience, text: Text }
type SavedAudience = public | panel | bidder(Text)

// `start` and `end` count characters from the start of the first passage.
data SavedException {
  start: Size,
  end: Size,
  owner: Text,
  term: Text,
  reader: SavedAudience,
  reason: Text,
}

// `tenders` are in the order of the bidders.
data SavedSheet { criteria: List<Criterion>, tenders: List<SavedTender>, winner: Text? }
data SavedTender { bidder: Text, scores: List<Score?>, is_excluded: Bool }

SavedReport is Json { is_saved = true }

pub data Invalid { why: Text }

pub fn encode(report: Report) -> Text {
  claim any saved: SavedReport {
    json.means_as_saved(result, saved) and describes(saved, report)
  }

  claim json.unmarked(result) == result.bytes

  json.pretty(json.encode(saved_report(report))) + "\n"
}

fn saved_report(report: Report) -> SavedReport {
  claim describes(result, report)

  bidders = report.bidders.map(bidder => SavedBidder {
    name: bidder.name.text,
    terms: bidder.terms.map(term => term.text),
  })

  SavedReport {
    bidders,
    passages: saved_passages(report),
    exceptions: saved_exceptions(report),
    sheet: saved_sheet(report),
    is_numbered: report.is_numbered,
  }
}

fn saved_sheet(report: Report) -> SavedSheet {
  claim has_sheet(result, report.sheet, report.bidders)

  tenders = List.filled_by(report.bidders.size, at => SavedTender {
    bidder: report.bidders[at].name.text,
    scores: report.sheet.tenders[at].scores,
    is_excluded: report.sheet.tenders[at].is_excluded,
  })

  winner = report.sheet.winner.map(at => report.bidders[at].name.text)
  SavedSheet { criteria: report.sheet.criteria, tenders, winner }
}

fn saved_passages(report: Report) -> List<SavedPassage> {
  claim has_text(spelled_out(result), report.cells, report.bidders)
  claim every passage in result { has_name(report.bidders, passage.audience) }

  var passages = List<SavedPassage>()
  spec var done = 0
  for at, run in report.cells.chunks_by(cell => cell.audience) {
    invariant 0 <= done <= report.cells.size
    invariant report.cells.chunks_by(cell => cell.audience)[at..]
      == report.cells[done..].chunks_by(cell => cell.audience)
    invariant has_text(spelled_out(passages), report.cells[..done], report.bidders)

    prove run == report.cells[done..done + run.size]
    prove every cell in run { cell.audience == run[0].audience }
    passages.push(SavedPassage {
      audience: saved_audience(report, run[0].audience),
      text: text_of(run),
    })

    spec done += run.size
  }

  passages
}

fn saved_exceptions(report: Report) -> List<SavedException> {
  claim has_exceptions(result, report)

  var exceptions = List<SavedException>()
  for exposure, reason in report.exceptions {
    exceptions.push(SavedException {
      start: exposure.span.start,
      end: exposure.span.end,
      owner: report.bidder(exposure.owner).name.text,
      term: exposure.term,
      reader: saved_audience(report, exposure.reader.own_audience()),
      reason,
    })
  }

  exceptions
}

fn saved_audience(report: Report, audience: Audience) -> SavedAudience {
  claim stands_for(result, audience, report.bidders)

  match audience {
    :public => :public
    :panel => :panel
    :bidder(id) => :bidder(report.bidder(id).name.text)
  }
}

pub fn decode(bytes: [u8]) -> Report fails Invalid {
  claim every file: SavedReport {
    every original: Report {
      if is_utf8(bytes)
          and json.unmarked(bytes) == bytes
          and json.means_as_saved(bytes, file)
          and describes(file, original) {
        succeeds and describes(file, result)
      }
    }
  }

  saved = json.decode_saved<SavedReport>(bytes) catch e { fail Invalid { why: "{e}" } }
  rebuild(saved) catch Refusal(refusal) {
    fail Invalid { why: "a bidder, a term or an exception is wrong. {refusal.message}" }
  }
}

// A file goes through the same checks as what's typed.
fn rebuild(saved: SavedReport) -> Report {
  claim every original: Report {
    if describes(saved, original) { succeeds and describes(saved, result) }
  }

  var report = with_bidders(saved.bidders)
  report.set_numbered(saved.is_numbered)
  if saved.sheet is some(sheet) { report.set_sheet(sheet_of(sheet, report.bidders)) }
  report = report.replaced(Span.at(0), cells_of(report, saved.passages))
  prove every original: Report {
    if describes(saved, original) {
      are_sound(saved.exceptions, report.cells.size, report.bidders)
    }
  } by {
    exceptions_are_sound(saved, original, report)
  }

  add_exceptions(edit report, saved.exceptions)
  report
}

fn with_bidders(saved: [SavedBidder]) -> Report {
  claim if succeeds { result.cells.is_empty() and result.exceptions.is_empty() }
  claim every original: Report {
    if has_bidders(saved, original.bidders) { succeeds and has_bidders(saved, result.bidders) }
  }

  var report = Report.new()
  for index, bidder in saved {
    invariant report.cells.is_empty()
      and report.exceptions.is_empty()
      and report.bidders.size == index
    invariant every original: Report {
      if has_bidders(saved, original.bidders) { has_bidders(saved[..index], report.bidders) }
    }

    add_bidder(edit report, bidder)
  }

  report
}

fn add_bidder(edit report: Report, saved: SavedBidder) {
  spec before = old report.bidders
  claim report.cells == old report.cells
  claim if (old report.exceptions).is_empty() { report.exceptions.is_empty() }
  claim if succeeds {
    report.bidders.size == before.size + 1
      and every i, other in before { report.bidders[i] == other }
  }

  claim every original: Bidder {
    if has_terms(saved, original)
        and lists_each_once(original)
        and every other in before { other.name.key != original.name.key } {
      succeeds and has_terms(saved, report.bidders[before.size])
    }
  }

  index = report.bidders.size
  _ = report.add_bidder(saved.name)
  for at, term in saved.terms {
    invariant every original: Bidder {
      if has_terms(saved, original) {
        report.bidders[index].name == original.name
          and report.bidders[index].terms == original.terms[..at]
      }
    }

    report.add_term(index, term)
  }
}

fn sheet_of(saved: SavedSheet, bidders: [Bidder]) -> Sheet {
  claim every original: Sheet {
    if has_sheet(saved, original, bidders) and are_distinct(bidders) {
      succeeds and result == original
    }
  }

  names = bidders.map(bidder => bidder.name.text)
  if saved.tenders.map(tender => tender.bidder) != names {
    fail Invalid { why: "its sheet doesn't have its bidders, in their order" }
  }

  winner = if saved.winner is some(name) {
    some(names.find(name) else fail Invalid { why: "{name} isn't one of its bidders" })
  } else {
    none
  }

  tenders = saved.tenders.map(each => Tender { scores: each.scores, is_excluded: each.is_excluded })
  Sheet.of(saved.criteria, tenders, winner)
    else fail Invalid { why: "its scores don't fit its criteria, or its award" }
}

fn cells_of(report: Report, passages: [SavedPassage]) -> List<Cell> {
  claim if succeeds { has_text(spelled_out(passages), result, report.bidders) }
  claim if every passage in passages { has_name(report.bidders, passage.audience) } { succeeds }

  var text = List<Cell>()
  for at, passage in passages {
    invariant has_text(spelled_out(passages[..at]), text, report.bidders)

    text.append(marked(passage.text, audience_of(report, passage.audience)))
  }

  text
}

fn add_exceptions(edit report: Report, saved: [SavedException]) {
  proved require report.exceptions.is_empty()
  claim report.cells == old report.cells and report.bidders == old report.bidders
  claim report.sheet == old report.sheet and report.is_numbered == old report.is_numbered
  claim if are_sound(saved, report.cells.size, report.bidders) {
    succeeds and has_exceptions(saved, report)
  }

  for at, exception in saved {
    invariant report.cells == old report.cells and report.bidders == old report.bidders
    invariant if are_sound(saved, report.cells.size, report.bidders) {
      has_exceptions(saved[..at], report)
    }

    // allow(slow-guard): it goes through the bidders, once for each exception in the file
    report.allow(exposure_of(report, exception), exception.reason)
  }
}

fn exposure_of(report: Report, saved: SavedException) -> Exposure {
  claim if succeeds { is_for(saved, result, report.bidders) }
  claim if is_sound(saved, report.cells.size, report.bidders) { succeeds }

  SavedException { start, end, term, .. } = saved
  owner = id_of(report, saved.owner)
  if not start < end <= report.cells.size {
    fail Invalid { why: "an exception is outside the text" }
  }

  if not report.bidder(owner).listed().any(listed => listed.text == term) {
    fail Invalid { why: "an exception is for {term}, which isn't listed" }
  }

  reader = audience_of(report, saved.reader).reader()
  Exposure { span: Span { start, end }, owner, term, reader }
}

fn audience_of(report: Report, saved: SavedAudience) -> Audience {
  claim if has_name(report.bidders, saved) {
    succeeds and stands_for(saved, result, report.bidders)
  } else {
    fails
  }

  match saved {
    :public => :public
    :panel => :panel
    :bidder(name) => :bidder(id_of(report, name))
  }
}

fn id_of(report: Report, name: Str) -> BidderId {
  bidder = report.bidders.first_where(each => each.name.text == name)
  bidder?.id else fail Invalid { why: "{name} isn't one of its bidders" }
}
