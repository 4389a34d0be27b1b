// Making and withdrawing an exception, and each way in which one lapses.
part of report

pub fn Report.allow(edit self, exposure: Exposure, typed_reason: Str) {
  require is_possible(exposure, @cells.size, @bidders)
  claim @cells == old @cells and @bidders == old @bidders
  claim fails == unicode.trim(typed_reason).is_empty()
  claim if succeeds { @exceptions.get(exposure) == unicode.trim(typed_reason) }
  claim every other: Exposure {
    (succeeds and other == exposure) or @exceptions.get(other) == (old @exceptions).get(other)
  }

  reason = unicode.trim(typed_reason)
  if reason.is_empty() { fail Refusal.no_reason }
  @exceptions[exposure] = reason
}

pub fn Report.withdraw(edit self, exposure: Exposure) {
  claim @cells == old @cells and not @exceptions.has(exposure)

  @exceptions.retain((other, _) => other != exposure)
}

pub fn is_possible(exposure: Exposure, text_size: Size, bidders: [Bidder]) -> Bool {
  exposure.span.start < exposure.span.end <= text_size and is_listed(exposure, bidders)
}

fn is_listed(exposure: Exposure, bidders: [Bidder]) -> Bool {
  is_known(bidders, exposure.reader.own_audience()) and bidders.any(bidder => {
    bidder.id == exposure.owner
      and (bidder.name.text == exposure.term
        or bidder.terms.any(term => term.text == exposure.term))
  })
}

// Returns the exceptions that are left once `span` has made way for `count` new cells, giving
// `text`. One lapses if the edit reaches into its words, or makes its number longer.
fn Report.exceptions_after(self, span: Span, count: Size, text: [Cell]) -> Exceptions {
  added = Span { start: span.start, end: span.start + count }
  var kept = Exceptions()
  for exposure, reason in @exceptions {
    now = moved(exposure.span, span, count) else continue
    if is_untouched(excepted_text(@cells, exposure.span), span)
        and is_untouched(excepted_number(text, now), added) {
      kept[Exposure { ..exposure, span: now }] = reason
    }
  }

  kept
}

// An exception was for the text as it was marked, so it lapses if any of those marks is to change.
fn Report.drop_remarked(edit self, span: Span, new_mark: fn(Audience) -> Audience) {
  proved require span.end <= @cells.size
  claim @cells == old @cells and @bidders == old @bidders
  claim every exposure, reason in @exceptions {
    place = excepted_text(@cells, exposure.span)
    (old @exceptions).get(exposure) == reason and every i in place.start..place.end {
      if span.start <= i < span.end { new_mark(@cells[i].audience) == @cells[i].audience }
    }
  }

  @exceptions.retain((exposure, _) => {
    keeps_marks(@cells, span, excepted_text(@cells, exposure.span), new_mark)
  })
}

fn keeps_marks(cells: [Cell], span: Span, place: Span, new_mark: fn(Audience) -> Audience) -> Bool {
  require span.end <= cells.size
  claim result == every i in place.start..place.end {
    if span.start <= i < span.end { new_mark(cells[i].audience) == cells[i].audience }
  }

  for at in max(span.start, place.start)..min(span.end, place.end) {
    if new_mark(cells[at].audience) != cells[at].audience { return false }
  }

  true
}

// An exception ends with its term or its reader, so listing them again doesn't bring it back.
fn drop_unlisted(edit exceptions: Exceptions, bidders: [Bidder]) {
  exceptions.retain((exposure, _) => is_listed(exposure, bidders))
}

// Ends the exceptions for each table that isn't as it was `before`.
fn Report.drop_outdated(edit self, before: Report) {
  claim @cells == old @cells and @bidders == old @bidders and @sheet == old @sheet
  claim every exposure, reason in @exceptions { (old @exceptions).get(exposure) == reason }
  claim every exposure, _ in old @exceptions {
    @exceptions.has(exposure) == not is_outdated(exposure, before, @sheet, @bidders)
  }

  @exceptions.retain((exposure, _) => not is_outdated(exposure, before, @sheet, @bidders))
}

// An exception for a term in a table is kept at the table's line, so that's how it's recognized.
fn is_outdated(exposure: Exposure, before: Report, sheet: Sheet, bidders: [Bidder]) -> Bool {
  has_marker(before.cells[exposure.span.start..exposure.span.end])
    and table_for(before.sheet, before.bidders, exposure.reader)
      != table_for(sheet, bidders, exposure.reader)
}

pub spec fn keeps_exceptions_in_place(before: Report, after: Report) -> Bool {
  after.cells.size == before.cells.size and every exposure, reason in after.exceptions {
    before.exceptions.get(exposure) == reason
      and every i in exposure.span.start..exposure.span.end {
        looks_same(exposure.reader, before.cells[i], after.cells[i])
      }
  }
}

spec fn looks_same(reader: Reader, one: Cell, other: Cell) -> Bool {
  one.char == other.char and reader.can_read(one.audience) == reader.can_read(other.audience)
}
