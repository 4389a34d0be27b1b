// One bidder's term, at one place in the report, where one other reader could see it.
import ./audience { BidderId, Reader }
import ./cells { Span }

pub data Exposure { span: Span, owner: BidderId, term: Text, reader: Reader }

// The exposures that the author has allowed, each with the reason that was given.
pub type Exceptions = Map<Exposure, Text>

// Returns whether an edit of `replaced` leaves all of `span` as it was, and in one piece.
pub fn is_untouched(span: Span, replaced: Span) -> Bool {
  span.end <= replaced.start or replaced.end <= span.start
}

// Returns where the cells of `span` are once `replaced` has made way for `inserted` new cells, or
// none if the edit reached into them.
pub fn moved(span: Span, replaced: Span, inserted: Size) -> Span? {
  if not is_untouched(span, replaced) { return none }
  if span.end <= replaced.start { return span }
  shift = inserted - (replaced.end - replaced.start)
  Span { start: span.start + shift, end: span.end + shift }
}

// An exception follows its text through an edit, and lapses if that text itself is edited.
pub fn after_edit(exceptions: Exceptions, replaced: Span, inserted: Size) -> Exceptions {
  claim every after, reason in result {
    any before, given in exceptions {
      becomes(before, after, replaced, inserted) and given == reason
    }
  }

  claim every before, _ in exceptions {
    every after: Exposure {
      if becomes(before, after, replaced, inserted) { result.has(after) }
    }
  }

  var kept = Exceptions()
  for exposure, reason in exceptions {
    span = moved(exposure.span, replaced, inserted) else continue
    kept[Exposure { ..exposure, span }] = reason
  }

  kept
}

// True if `after` is for the same term, the same reader and the very cells that `before` was for,
// none of which the edit has touched.
pub spec fn becomes(before: Exposure, after: Exposure, replaced: Span, inserted: Int) -> Bool {
  is_ahead = before.span.end <= replaced.start
  shift = if is_ahead { 0 } else { inserted - (replaced.end - replaced.start) }
  (is_ahead or replaced.end <= before.span.start)
    and after.span.start == before.span.start + shift
    and after.span.end == before.span.end + shift
    and (after.owner, after.term, after.reader) == (before.owner, before.term, before.reader)
}
