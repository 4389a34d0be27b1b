// What a saved file says of a report, and the proof that reopening it changes nothing.
part of report_json

// Whatever is saved can be opened, and is the same report. Only the bidders' ids may differ.
pub fn reopened(report: Report) -> Report fails Invalid {
  claim succeeds and is_same_report(report, result)

  // So no bidder can read a character that it couldn't before, or loses one that it could.
  claim succeeds and every n, bidder in report.bidders {
    every i, cell in report.cells {
      Reader.bidder(result.bidders[n].id).can_read(result.cells[i].audience)
        == Reader.bidder(bidder.id).can_read(cell.audience)
    }
  }

  opened = decode(encode(report))
  prove every saved: SavedReport {
    if describes(saved, report) and describes(saved, opened) { is_same_report(report, opened) }
  } by {
    describes_one_report(saved, report, opened)
  }

  opened
}

spec fn is_same_report(one: Report, other: Report) -> Bool {
  are_same_bidders(one.bidders, other.bidders)
    and one.sheet == other.sheet
    and one.is_numbered == other.is_numbered
    and one.cells.size == other.cells.size
    and (every i, cell in one.cells {
      cell.char == other.cells[i].char
        and is_same_mark(cell.audience, one.bidders, other.cells[i].audience, other.bidders)
    })
    and exceptions_are_in(one, other)
    and exceptions_are_in(other, one)
}

spec fn are_same_bidders(ones: [Bidder], others: [Bidder]) -> Bool {
  ones.size == others.size
    and every i, one in ones { one.name == others[i].name and one.terms == others[i].terms }
}

// Bidders are matched by their place in each list.
spec fn is_same_mark(one: Audience, ones: [Bidder], other: Audience, others: [Bidder]) -> Bool {
  if one is :bidder(id) {
    any i, bidder in ones {
      bidder.id == id and i < others.size and other == :bidder(others[i].id)
    }
  } else {
    other == one
  }
}

spec fn exceptions_are_in(one: Report, other: Report) -> Bool {
  every exposure, reason in one.exceptions {
    any twin, given in other.exceptions {
      given == reason and are_twins(exposure, one.bidders, twin, other.bidders)
    }
  }
}

spec fn are_twins(one: Exposure, ones: [Bidder], other: Exposure, others: [Bidder]) -> Bool {
  (other.span, other.term) == (one.span, one.term)
    and is_same_mark(:bidder(one.owner), ones, :bidder(other.owner), others)
    and is_same_mark(one.reader.own_audience(), ones, other.reader.own_audience(), others)
}

spec fn describes(saved: SavedReport, report: Report) -> Bool {
  has_bidders(saved.bidders, report.bidders)
    and has_text(spelled_out(saved.passages), report.cells, report.bidders)
    and (every passage in saved.passages { has_name(report.bidders, passage.audience) })
    and has_exceptions(saved.exceptions, report)
    and saved.is_numbered == report.is_numbered
    and saved.sheet is some(sheet)
    and has_sheet(sheet, report.sheet, report.bidders)
}

spec fn has_sheet(saved: SavedSheet, sheet: Sheet, bidders: [Bidder]) -> Bool {
  saved.criteria == sheet.criteria
    and saved.tenders.size == sheet.tenders.size
    and sheet.tenders.size == bidders.size
    and (every i, tender in saved.tenders {
      tender.bidder == bidders[i].name.text
        and tender.scores == sheet.tenders[i].scores
        and tender.is_excluded == sheet.tenders[i].is_excluded
    })
    and if sheet.winner is some(at) {
      saved.winner is some(name) and name == bidders[at].name.text
    } else {
      saved.winner is none
    }
}

spec fn has_bidders(saved: [SavedBidder], bidders: [Bidder]) -> Bool {
  saved.size == bidders.size and every i, bidder in bidders { has_terms(saved[i], bidder) }
}

spec fn has_terms(saved: SavedBidder, bidder: Bidder) -> Bool {
  saved.name == bidder.name.text
    and saved.terms.size == bidder.terms.size
    and every i, term in bidder.terms { saved.terms[i] == term.text }
}

spec fn has_name(bidders: [Bidder], saved: SavedAudience) -> Bool {
  if saved is :bidder(name) {
    any bidder in bidders { bidder.name.text == name }
  } else {
    true
  }
}

spec fn stands_for(saved: SavedAudience, audience: Audience, bidders: [Bidder]) -> Bool {
  match saved {
    :public => audience is :public
    :panel => audience is :panel
    :bidder(name) => any bidder in bidders {
      bidder.name.text == name and audience == :bidder(bidder.id)
    }
  }
}

spec data SavedCell { char: Char, audience: SavedAudience }

spec fn spelled_out(passages: [SavedPassage]) -> [SavedCell] {
  last = passages.last() else return []
  spelled_out(passages[..passages.size - 1])
    + last.text.chars.remaining().map(char => SavedCell { char, audience: last.audience })
}

spec fn has_text(saved: [SavedCell], cells: [Cell], bidders: [Bidder]) -> Bool {
  saved.size == cells.size and every i, cell in cells {
    saved[i].char == cell.char and stands_for(saved[i].audience, cell.audience, bidders)
  }
}

spec fn is_for(saved: SavedException, exposure: Exposure, bidders: [Bidder]) -> Bool {
  saved.start == exposure.span.start
    and saved.end == exposure.span.end
    and saved.term == exposure.term
    and (any bidder in bidders {
      bidder.name.text == saved.owner and bidder.id == exposure.owner
    })
    and stands_for(saved.reader, exposure.reader.own_audience(), bidders)
}

spec fn has_exceptions(saved: [SavedException], report: Report) -> Bool {
  (every each in saved {
    any exposure, reason in report.exceptions {
      is_for(each, exposure, report.bidders) and each.reason == reason
    }
  })
    and every exposure, reason in report.exceptions {
      any each in saved {
        is_for(each, exposure, report.bidders) and each.reason == reason
      }
    }
}

spec fn is_sound(saved: SavedException, text_size: Int, bidders: [Bidder]) -> Bool {
  saved.start < saved.end <= text_size
    and has_name(bidders, saved.reader)
    and saved.reason.size > 0
    and unicode.trim(saved.reason) == saved.reason
    and any bidder in bidders {
      bidder.name.text == saved.owner
        and (bidder.name.text == saved.term or any term in bidder.terms { term.text == saved.term })
    }
}

// Each can be made again, and none would replace another's reason.
spec fn are_sound(saved: [SavedException], text_size: Int, bidders: [Bidder]) -> Bool {
  every one in saved {
    is_sound(one, text_size, bidders) and every other in saved {
      if (one.start, one.end, one.owner, one.term, one.reader)
          == (other.start, other.end, other.owner, other.term, other.reader) {
        one.reason == other.reason
      }
    }
  }
}

proof fn describes_one_report(saved: SavedReport, one: Report, other: Report) {
  require describes(saved, one) and describes(saved, other)
  claim is_same_report(one, other)

  // The search is quicker with one direction at a time.
  has_same_exceptions(saved, one, other)
  has_same_exceptions(saved, other, one)
}

proof fn has_same_exceptions(saved: SavedReport, one: Report, other: Report) {
  require has_bidders(saved.bidders, one.bidders) and has_bidders(saved.bidders, other.bidders)
  require has_exceptions(saved.exceptions, one) and has_exceptions(saved.exceptions, other)
  claim exceptions_are_in(one, other)

  // Two exceptions that are saved alike are the same, apart from their ids.
  prove every each in saved.exceptions {
    every exposure, _ in one.exceptions {
      every twin, _ in other.exceptions {
        if is_for(each, exposure, one.bidders) and is_for(each, twin, other.bidders) {
          are_twins(exposure, one.bidders, twin, other.bidders)
        }
      }
    }
  } by {
    saved_alike(saved.bidders, each, exposure, one, twin, other)
  }
}

proof fn saved_alike(
  bidders: [SavedBidder],
  saved: SavedException,
  exposure: Exposure,
  one: Report,
  twin: Exposure,
  other: Report,
) {
  require has_bidders(bidders, one.bidders) and has_bidders(bidders, other.bidders)
  require is_for(saved, exposure, one.bidders) and is_for(saved, twin, other.bidders)
  claim are_twins(exposure, one.bidders, twin, other.bidders)
}

proof fn exceptions_are_sound(saved: SavedReport, original: Report, rebuilt: Report) {
  require describes(saved, original) and has_bidders(saved.bidders, rebuilt.bidders)
  claim are_sound(saved.exceptions, original.cells.size, rebuilt.bidders)

  prove every each in saved.exceptions {
    every exposure, reason in original.exceptions {
      if is_for(each, exposure, original.bidders) { each.reason == reason }
    }
  } by {
    prove every other, _ in original.exceptions {
      if is_for(each, other, original.bidders) { other == exposure }
    } by {
      is_for_one_exposure(each, exposure, other, original)
    }
  }
}

proof fn is_for_one_exposure(
  saved: SavedException,
  one: Exposure,
  other: Exposure,
  report: Report,
) {
  require is_for(saved, one, report.bidders) and is_for(saved, other, report.bidders)
  claim one == other
}
