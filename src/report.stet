// The report, and every way in which it can change.
part report/bidders, report/exceptions, report/patch

import unicode
import ./audience { Audience, BidderId, Reader, stricter }
import ./cells { Cell, Span, spliced }
import ./exposure { Exceptions, Exposure, after_edit, becomes, is_untouched, moved }
import ./forms { repeats }
import ./score_lines { has_marker }
import ./score_table { table_for }
import ./sheet { Sheet }
import ./surroundings { excepted_number, excepted_text }
import ./terms { Term }

pub table Refusal | message: Str {
  no_letters      | "That needs at least one letter or digit."
  name_taken      | "Another bidder has that name."
  already_listed  | "That's already listed for this bidder."
  no_reason       | "An exception needs a reason."
}

// The claims on every method are about those that edit a report in place. `replaced` and `patched`
// make a new one, and have claims of their own.
pub type Report {
  pub readonly cells: List<Cell> = [],
  pub readonly bidders: List<Bidder> = [],
  pub readonly exceptions: Exceptions = Map(),
  pub readonly sheet: Sheet = Sheet.new(),
  // Whether paragraphs are shown with numbers, which are never part of the text.
  pub readonly is_numbered: Bool = false,
  next_id: u32 = 0,
}
  // No mark is left over from a bidder who's gone, for a later bidder to inherit.
  claim every cell in @cells { is_known(@bidders, cell.audience) }
  claim every bidder in @bidders { u32(bidder.id) < @next_id }
  // An id or a name stands for just one bidder, and a bidder lists a term just once.
  claim are_distinct(@bidders)
  claim every bidder in @bidders { lists_each_once(bidder) }
  claim every _, reason in @exceptions { reason.size > 0 and unicode.trim(reason) == reason }
  // An exception is for some of the text, a listed term and a reader who's still there.
  claim every exposure, _ in @exceptions { is_possible(exposure, @cells.size, @bidders) }
  // No other change makes an exception, moves one, or changes what its reader sees there.
  claim every pub method except [allow] { keeps_exceptions_in_place(old self, self) }
  // Nor does one hide the rest of the word or the number that an exception's term is part of.
  claim every pub method except [allow] {
    every exposure, _ in @exceptions {
      if excepted_text(old @cells, exposure.span) returns word {
        every i in word.start..word.end { looks_same(exposure.reader, (old @cells)[i], @cells[i]) }
      }
    }
  }
  // No other change lists a term, or stops one from being flagged.
  claim every pub method except [add_bidder, rename_bidder, remove_bidder, add_term, remove_term] {
    @bidders == old @bidders
  }
  // The sheet has a tender for each bidder, in the same order.
  claim @sheet.tenders.size == @bidders.size
  // No other change alters a score or the award.
  claim every pub method except [set_sheet, add_bidder, remove_bidder] { @sheet == old @sheet }
  // An exception at a `[scores]` line lasts only while its reader's table stays the same. Nothing
  // is flagged for the panel.
  claim every pub method except [allow] {
    every exposure, _ in @exceptions {
      exposure.reader is :panel or not is_outdated(exposure, old self, @sheet, @bidders)
    }
  }
  // No other change turns numbering on or off.
  claim every pub method except [set_numbered] { @is_numbered == old @is_numbered }

pub fn Report.new() -> Report { Report {} }

pub fn Report.set_numbered(edit self, is_numbered: Bool) {
  claim identical(self, Report { ..old self, is_numbered })

  @is_numbered = is_numbered
}

pub fn Report.set_sheet(edit self, sheet: Sheet) {
  require sheet.tenders.size == @bidders.size
  claim @sheet == sheet and @cells == old @cells
  claim every exposure, _ in old @exceptions {
    @exceptions.has(exposure) or is_outdated(exposure, old self, @sheet, @bidders)
  }

  before = copy self
  @sheet = sheet
  @drop_outdated(before)
}

// Returns the report with `incoming` in place of `span`. It goes in just as it's marked, so typed
// or pasted text has to get its marks from new_text.stet first.
// allow(slow-guard): it goes through `incoming` anyway
pub fn Report.replaced(self, span: Span, incoming: [Cell]) -> Report {
  require span.end <= @cells.size
  require incoming.all(cell => is_known(@bidders, cell.audience))
  spec added = Span { start: span.start, end: span.start + incoming.size }

  // The text goes in, and the rest of the report keeps its characters and its marks.
  claim result.cells == @cells[..span.start] + incoming + @cells[span.end..]
  claim result.bidders == @bidders and result.sheet == @sheet and result.is_numbered == @is_numbered

  // An exception stays on its own words, for its own reader, unless the edit reaches into them.
  // They include the rest of its word or its number, and the edit mustn't add to that number.
  claim every now, reason in result.exceptions {
    any was, given in @exceptions {
      becomes(was, now, span, incoming.size)
        and given == reason
        and result.cells[now.span.start..now.span.end] == @cells[was.span.start..was.span.end]
        and is_untouched(excepted_text(@cells, was.span), span)
        and is_untouched(excepted_number(result.cells, now.span), added)
    }
  }

  claim every was, _ in @exceptions {
    every now: Exposure {
      if becomes(was, now, span, incoming.size)
          and is_untouched(excepted_text(@cells, was.span), span)
          and is_untouched(excepted_number(result.cells, now.span), added) {
        result.exceptions.has(now)
      }
    }
  }

  text = spliced(@cells, span, incoming)
  exceptions = @exceptions_after(span, incoming.size, text)
  Report {
    cells: text,
    bidders: copy @bidders,
    exceptions,
    sheet: copy @sheet,
    is_numbered: @is_numbered,
    next_id: @next_id,
  }
}

// Gives all of `span` this audience, whether that's wider or narrower than before.
pub fn Report.mark(edit self, span: Span, audience: Audience) {
  require span.end <= @cells.size and is_known(@bidders, audience)
  claim @cells.size == old @cells.size
  claim every i, cell in old @cells {
    @cells[i] == if span.start <= i < span.end { Cell { ..cell, audience } } else { cell }
  }

  @drop_remarked(span, _ => audience)
  for at in span.start..span.end { @cells[at].audience = audience }
}

// Hides what `readers` can see of `span` from everyone outside this audience. The rest of it may be
// someone else's passage, so it's left alone.
pub fn Report.restrict(edit self, span: Span, readers: [Reader], audience: Audience) {
  require span.end <= @cells.size and is_known(@bidders, audience)
  claim @cells.size == old @cells.size
  claim every i, cell in old @cells {
    @cells[i]
      == if span.start <= i < span.end and readers.any(reader => reader.can_read(cell.audience)) {
        Cell { ..cell, audience: stricter(cell.audience, audience) }
      } else {
        cell
      }
  }

  @drop_remarked(span, before => restricted(before, readers, audience))
  for at in span.start..span.end {
    @cells[at].audience = restricted(@cells[at].audience, readers, audience)
  }
}

fn restricted(mark: Audience, readers: [Reader], audience: Audience) -> Audience {
  if readers.any(reader => reader.can_read(mark)) { stricter(mark, audience) } else { mark }
}
