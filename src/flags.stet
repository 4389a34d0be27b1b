// Finds the places where a listed term could be seen by the wrong reader.
part proofs/coverage

import ./audience { BidderId, Reader }
import ./cells { Cell, Span }
import ./copies { filled_for, in_report }
import ./exposure { Exposure, is_untouched }
import ./forms { other_forms }
import ./report { Bidder, Report }
import ./score_lines { Filled, has_marker }
import ./terms {
  Letter, Term, is_written, letters_of, occurs, outline, outlines, seen_chars, sees_a_letter,
  spelling, written_term_occurs,
}

// One term at one place, as it's listed or in another form. `open` are the wrong readers who could
// see it, and `allowed` are those for whom the author has made an exception.
pub data Flag {
  span: Span,
  owner: BidderId,
  term: Text,
  open: List<Reader>,
  allowed: List<Reader>,
  // A term in a table is flagged at the table's line, once for all its readers and mentions.
  in_tables: List<Mention> = [],
}

// A term that's at least partly in a table. `span` is in that reader's filled text.
pub data Mention { reader: Reader, span: Span, cells: List<Cell> }

pub fn Flag.is_in_table(self) -> Bool { not @in_tables.is_empty() }

pub fn Flag.is_open(self) -> Bool { not @open.is_empty() }

pub fn Flag.exposure(self, reader: Reader) -> Exposure {
  Exposure { span: @span, owner: @owner, term: @term, reader }
}

// Counts the places that stand in the way of this reader's copy.
pub fn open_count(flags: [Flag], reader: Reader) -> Size {
  flags.count(flag => flag.open.has(reader))
}

// Returns every flag in the report, in the order of the text.
pub fn flags_of(report: Report) -> List<Flag> {
  letters = letters_of(report.cells)
  wanted = wanted_from(report.bidders)
  may_have_tables = has_marker(report.cells)
  var flags = Map<(Span, BidderId, Text), Flag>()
  for reader in [Reader.public] + report.bidders.map(bidder => Reader.bidder(bidder.id)) {
    // The readers who have no table can all be searched for in the same letters.
    filled = if may_have_tables {
      filled_for(report, reader)
    } else {
      Filled { cells: [], slots: [] }
    }

    all_found = if filled.slots.is_empty() {
      exposures_of(wanted, letters, reader)
    } else {
      exposures_of(wanted, letters_of(filled.cells), reader)
    }

    for found in all_found {
      exposure = in_report(found, filled.slots)
      Exposure { span, owner, term, .. } = exposure
      edit flag =
        flags.get_or_insert((span, owner, term), Flag { span, owner, term, open: [], allowed: [] })
      if report.exceptions.has(exposure) {
        flag.allowed.push_unique(reader)
      } else {
        flag.open.push_unique(reader)
      }

      if filled.slots.any(slot => not is_untouched(slot.table, found.span)) {
        cells = filled.cells[found.span.start..found.span.end]
        flag.in_tables.push(Mention { reader, span: found.span, cells })
      }
    }
  }

  flags.values().sorted_by(flag => (flag.span.start, flag.span.end))
}

// Returns where this reader could see another bidder's term, with or without an exception.
pub fn exposures(bidders: [Bidder], letters: [Letter], reader: Reader) -> Set<Exposure> {
  spec visible = seen_by(letters, reader)
  claim covers(result, bidders, letters, reader) and covers(result, bidders, visible, reader)

  // It finds nothing else.
  claim every exposure in result {
    is_match(exposure, bidders, letters, reader) or is_match(exposure, bidders, visible, reader)
  }

  exposures_of(wanted_from(bidders), letters, reader)
}

// It searches twice. The whole text gives the terms that are only partly hidden, as in
// "£█,250,000". The reader's own letters give those with a hidden note in their middle.
fn exposures_of(wanted: [Wanted], letters: [Letter], reader: Reader) -> Set<Exposure> {
  spec visible = seen_by(letters, reader)
  claim covers_each(result, wanted, letters, reader)
    and covers_each(result, wanted, visible, reader)
  claim every exposure in result {
    any each in wanted {
      is_match_for(exposure, each, letters, reader) or is_match_for(exposure, each, visible, reader)
    }
  }

  rivals = wanted.filter(each => reader != :bidder(each.owner))
  var found = search(rivals, letters, reader)
  seen = seen_by(letters, reader)
  more = search(rivals, seen, reader)
  spec whole = found
  found.add_all(more)
  kept = without_repeats(found)

  // Neither search's results are lost when the repeats are left out.
  prove every one in found { one.exposure.reader == reader }
  proof kept_matches_cover(kept, whole, rivals, letters, reader)
  proof kept_matches_cover(kept, more, rivals, seen, reader)

  // Each search found only what's there.
  prove every one in whole {
    any each in rivals { is_match_for(one.exposure, each, letters, reader) }
  }

  prove every one in more {
    any each in rivals { is_match_for(one.exposure, each, seen, reader) }
  }

  kept
}

// `is_as_listed` is false where a term is written in one of its other forms.
data Match { exposure: Exposure, is_as_listed: Bool }

// The sum in "£90,000.50" is no second flag where all of that is flagged. So another form is left
// out if it's inside one of the same firm's places, whose exception would allow it anyway.
fn without_repeats(matches: Set<Match>) -> Set<Exposure> {
  claim every each in matches { is_kept(result, each) }
  claim every exposure in result {
    any each in matches { each.exposure == exposure }
  }

  if matches.all(each => each.is_as_listed) { return Set.of(matches.map(each => each.exposure)) }

  // Whatever encloses a match comes before it.
  in_order = matches.keys()
    .sorted_by(each => (each.exposure.span.start, -each.exposure.span.end, not each.is_as_listed))
  var kept = Set<Exposure>(), furthest = Map<BidderId, Span>()
  for at, each in in_order {
    invariant every firm, span in furthest {
      any exposure in kept { exposure.owner == firm and exposure.span == span }
    }

    invariant every done in in_order[..at] { is_kept(kept, done) }
    invariant every exposure in kept {
      any one in matches { one.exposure == exposure }
    }

    Exposure { span, owner, .. } = each.exposure
    is_inside = furthest.get(owner) is some(around) and around.encloses(span)
    if each.is_as_listed or not is_inside { kept.add(each.exposure) }
    if not is_inside { furthest[owner] = span }
  }

  kept
}

pub fn seen_by(letters: [Letter], reader: Reader) -> List<Letter> {
  claim result.map(letter => outline(letter))
    == letters.map(letter => outline(letter)).filter(each => reader.can_read(each.audience))

  letters.filter(letter => reader.can_read(letter.audience))
}

// `form` is what to search for, and `term` is what's listed.
data Wanted { owner: BidderId, term: Text, form: Term, is_as_listed: Bool }

fn wanted_from(bidders: [Bidder]) -> List<Wanted> {
  claim wants_all(result, bidders)
  claim every each in result { is_listed_by(each, bidders) }

  var wanted = List<Wanted>()
  for at, bidder in bidders {
    invariant wants_all(wanted, bidders[..at])

    wanted.append(wanted_for(bidder))
  }

  wanted
}

fn wanted_for(bidder: Bidder) -> List<Wanted> {
  claim every term in [bidder.name] + bidder.terms { wants(result, bidder.id, term) }
  claim every each in result { is_form_of(each, bidder) }

  var wanted = List<Wanted>()
  listed = bidder.listed()
  for at, term in listed {
    invariant every done in listed[..at] { wants(wanted, bidder.id, done) }

    as_listed = Wanted { owner: bidder.id, term: term.text, form: term, is_as_listed: true }
    wanted.push(as_listed)
    wanted.append(other_forms(term).map(form => Wanted { ..as_listed, form, is_as_listed: false }))
  }

  wanted
}

// The report is searched after every key, so terms are grouped by their first letter.
const group_count = 64

fn group_of(char: Char) -> Size { Int(char) % group_count }

fn search(wanted: [Wanted], letters: [Letter], reader: Reader) -> Set<Match> {
  claim finds_all(result, wanted, letters, reader)

  claim every one in result {
    any each in wanted {
      any at in 0..letters.size { is_match_at(one, each, letters, at, reader) }
    }
  }

  groups =
    List.filled_by(group_count, group => wanted.filter(each => group_of(each.form.key[0]) == group))
  var found = Set<Match>()
  for at, first in letters {
    invariant every each in wanted {
      every done in 0..at { is_found(found, each, letters, done, reader) }
    }

    if not first.starts_word { continue }
    group = groups[group_of(first.char)]

    // No term outside this group can begin here.
    prove every each in wanted {
      if occurs(each.form, letters, at) { group.has(each) }
    }

    spec earlier = found
    for index, each in group {
      invariant every one in earlier { found.has(one) }
      invariant every done in group[..index] { is_found(found, done, letters, at, reader) }

      if match_at(each, letters, at, reader) is some(one) { found.add(one) }
    }
  }

  found
}

fn match_of(wanted: Wanted, span: Span, reader: Reader) -> Match {
  exposure = Exposure { span, owner: wanted.owner, term: wanted.term, reader }
  Match { exposure, is_as_listed: wanted.is_as_listed }
}

fn match_at(wanted: Wanted, letters: [Letter], at: Size, reader: Reader) -> Match? {
  claim result
    == place_of(wanted.form, letters, at, reader).map(span => match_of(wanted, span, reader))

  if not wanted.form.is_at(letters, at) { return none }
  end = at + wanted.form.key.size
  if not letters[at..end].any(letter => reader.can_read(letter.audience)) { return none }
  span = Span {
    start: letters[at].span.start,
    end: max(letters[at].span.end, letters[end - 1].span.end),
  }

  match_of(wanted, span, reader)
}
