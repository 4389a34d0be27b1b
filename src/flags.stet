// Finds the places where a listed term could be seen by the wrong reader.
import ./audience { BidderId, Reader }
import ./cells { Cell, Span }
import ./exposure { Exposure }
import ./forms { other_forms, sums_of }
import ./report { Bidder, Report }
import ./terms {
  Letter, Term, is_written, letters_of, occurs, outline, outlines, seen_chars, sees_a_letter,
  spelling, written_term_occurs,
}

// One term at one place, as it's listed or in another form. `open` are the wrong readers who could
// see it, and `allowed` are those for whom the author has made an exception.
pub data Flag { span: Span, owner: BidderId, term: Text, open: List<Reader>, allowed: List<Reader> }

pub fn Flag.is_open(self) -> Bool { not @open.is_empty() }

pub fn Flag.exposure(self, reader: Reader) -> Exposure {
  Exposure { span: @span, owner: @owner, term: @term, reader }
}

// Returns every flag in the report, in the order of the text.
pub fn flags_of(report: Report) -> List<Flag> {
  letters = letters_of(report.cells)
  wanted = wanted_from(report.bidders)
  var flags = Map<(Span, BidderId, Text), Flag>()
  for reader in [Reader.public] + report.bidders.map(bidder => Reader.bidder(bidder.id)) {
    for exposure in exposures_of(wanted, letters, reader) {
      Exposure { span, owner, term, .. } = exposure
      edit flag =
        flags.get_or_insert((span, owner, term), Flag { span, owner, term, open: [], allowed: [] })
      if report.exceptions.has(exposure) {
        flag.allowed.push(reader)
      } else {
        flag.open.push(reader)
      }
    }
  }

  flags.values().sorted_by(flag => (flag.span.start, flag.span.end))
}

// Returns where this reader could see another bidder's term, with or without an exception.
pub fn exposures(bidders: [Bidder], letters: [Letter], reader: Reader) -> Set<Exposure> {
  spec visible = seen_by(letters, reader)
  claim covers(result, bidders, letters, reader) and covers(result, bidders, visible, reader)

  // It finds nothing else.
  claim every exposure in result {
    is_match(exposure, bidders, letters, reader) or is_match(exposure, bidders, visible, reader)
  }

  exposures_of(wanted_from(bidders), letters, reader)
}

// It searches twice. The whole text gives the terms that are only partly hidden, as in
// "£█,250,000". The reader's own letters give those with a hidden note in their middle.
fn exposures_of(wanted: [Wanted], letters: [Letter], reader: Reader) -> Set<Exposure> {
  spec visible = seen_by(letters, reader)
  claim covers_each(result, wanted, letters, reader)
    and covers_each(result, wanted, visible, reader)
  claim every exposure in result {
    any each in wanted {
      is_match_for(exposure, each, letters, reader) or is_match_for(exposure, each, visible, reader)
    }
  }

  rivals = wanted.filter(each => reader != :bidder(each.owner))
  var found = search(rivals, letters, reader)
  seen = seen_by(letters, reader)
  more = search(rivals, seen, reader)
  spec whole = found
  found.add_all(more)
  kept = without_repeats(found)

  // Neither search's results are lost when the repeats are left out.
  prove every one in found { one.exposure.reader == reader }
  proof kept_matches_cover(kept, whole, rivals, letters, reader)
  proof kept_matches_cover(kept, more, rivals, seen, reader)
  prove every one in whole {
    any each in rivals { is_match_for(one.exposure, each, letters, reader) }
  }

  prove every one in more {
    any each in rivals { is_match_for(one.exposure, each, seen, reader) }
  }

  kept
}

spec fn covers_each(
  found: Set<Exposure>,
  wanted: [Wanted],
  letters: [Letter],
  reader: Reader,
) -> Bool {
  every each in wanted {
    reader == :bidder(each.owner) or every at in 0..letters.size {
      is_enclosed(found, each.owner, each.form, letters, at, reader)
        and if each.is_as_listed and each.term == each.form.text {
          is_covered(found, each.owner, each.form, letters, at, reader)
        }
    }
  }
}

proof fn kept_matches_cover(
  kept: Set<Exposure>,
  found: Set<Match>,
  wanted: [Wanted],
  letters: [Letter],
  reader: Reader,
) {
  require finds_all(found, wanted, letters, reader)
  require every one in found { is_kept(kept, one) }
  require every exposure in kept { exposure.reader == reader }
  claim covers_each(kept, wanted, letters, reader)
}

// `is_as_listed` is false where a term is written in one of its other forms.
data Match { exposure: Exposure, is_as_listed: Bool }

// The sum in "£90,000.50" is no second flag where all of that is flagged. So another form is left
// out if it's inside one of the same firm's places, whose exception would allow it anyway.
fn without_repeats(matches: Set<Match>) -> Set<Exposure> {
  claim every each in matches { is_kept(result, each) }
  claim every exposure in result {
    any each in matches { each.exposure == exposure }
  }

  if matches.all(each => each.is_as_listed) { return Set.of(matches.map(each => each.exposure)) }

  // Whatever encloses a match comes before it.
  in_order = matches.keys()
    .sorted_by(each => (each.exposure.span.start, -each.exposure.span.end, not each.is_as_listed))
  var kept = Set<Exposure>(), furthest = Map<BidderId, Span>()
  for at, each in in_order {
    invariant every firm, span in furthest {
      any exposure in kept { exposure.owner == firm and exposure.span == span }
    }

    invariant every done in in_order[..at] { is_kept(kept, done) }
    invariant every exposure in kept {
      any one in matches { one.exposure == exposure }
    }

    Exposure { span, owner, .. } = each.exposure
    is_inside = furthest.get(owner) is some(around) and around.encloses(span)
    if each.is_as_listed or not is_inside { kept.add(each.exposure) }
    if not is_inside { furthest[owner] = span }
  }

  kept
}

spec fn is_kept(kept: Set<Exposure>, one: Match) -> Bool {
  kept.has(one.exposure)
    or (not one.is_as_listed and any around in kept {
      around.owner == one.exposure.owner and around.span.encloses(one.exposure.span)
    })
}

pub fn seen_by(letters: [Letter], reader: Reader) -> List<Letter> {
  claim result.map(letter => outline(letter))
    == letters.map(letter => outline(letter)).filter(each => reader.can_read(each.audience))

  letters.filter(letter => reader.can_read(letter.audience))
}

// True if `found` has each place in `letters` where the reader sees any of another bidder's term.
// For a term's other forms, it's enough that one of the same bidder's places encloses it.
pub spec fn covers(
  found: Set<Exposure>,
  bidders: [Bidder],
  letters: [Letter],
  reader: Reader,
) -> Bool {
  every bidder in bidders {
    reader == :bidder(bidder.id) or every term in [bidder.name] + bidder.terms {
      every at in 0..letters.size {
        is_covered(found, bidder.id, term, letters, at, reader)
          and every form in other_forms(term) {
            is_enclosed(found, bidder.id, form, letters, at, reader)
          }
      }
    }
  }
}

// The cells that a term or a form takes up, if it begins at this letter and the reader sees any of
// it.
spec fn place_of(form: Term, letters: [Letter], at: Int, reader: Reader) -> Span? {
  end = at + form.key.size
  if occurs(form, letters, at) and any i in at..end { reader.can_read(letters[i].audience) } {
    Span {
      start: letters[at].span.start,
      end: max(letters[at].span.end, letters[end - 1].span.end),
    }
  } else {
    none
  }
}

spec fn is_covered(
  found: Set<Exposure>,
  owner: BidderId,
  term: Term,
  letters: [Letter],
  at: Int,
  reader: Reader,
) -> Bool {
  span = place_of(term, letters, at, reader) else return true
  found.has(Exposure { span, owner, term: term.text, reader })
}

spec fn is_enclosed(
  found: Set<Exposure>,
  owner: BidderId,
  form: Term,
  letters: [Letter],
  at: Int,
  reader: Reader,
) -> Bool {
  span = place_of(form, letters, at, reader) else return true
  any around in found {
    around.owner == owner and around.reader == reader and around.span.encloses(span)
  }
}

// True if the reader does see some of another bidder's term there, in one form or another.
pub spec fn is_match(
  exposure: Exposure,
  bidders: [Bidder],
  letters: [Letter],
  reader: Reader,
) -> Bool {
  opaque

  any wanted: Wanted {
    is_listed_by(wanted, bidders) and is_match_for(exposure, wanted, letters, reader)
  }
}

spec fn is_match_for(
  exposure: Exposure,
  wanted: Wanted,
  letters: [Letter],
  reader: Reader,
) -> Bool {
  reader != :bidder(wanted.owner)
    and (exposure.owner, exposure.term, exposure.reader) == (wanted.owner, wanted.term, reader)
    and any at in 0..letters.size { place_of(wanted.form, letters, at, reader) == exposure.span }
}

pub proof fn still_covers(
  found: Set<Exposure>,
  more: Set<Exposure>,
  bidders: [Bidder],
  letters: [Letter],
  reader: Reader,
) {
  require covers(found, bidders, letters, reader), every exposure in found { more.has(exposure) }
  claim covers(more, bidders, letters, reader)
}

// True if `found` has each place where a rival's term is written and the reader sees any letter of
// it. It may be written in the whole text, or in just what the reader sees.
pub spec fn covers_written(
  found: Set<Exposure>,
  bidders: [Bidder],
  text: [Cell],
  reader: Reader,
) -> Bool {
  every rival in bidders {
    reader == :bidder(rival.id) or every term in [rival.name] + rival.terms {
      every span: Span {
        (if is_shown(term, text, span, reader) { has_place(found, rival, term, span, reader) })
          and every form in other_forms(term) {
            if is_shown(form, text, span, reader) { reaches(found, rival, span, reader) }
          }
      }
    }
  }
}

spec fn is_shown(term: Term, text: [Cell], span: Span, reader: Reader) -> Bool {
  (is_written(term, text, span, :panel) or is_written(term, text, span, reader))
    and spelling(seen_chars(text, span.start, span.end, reader)).size > 0
}

spec fn has_place(
  found: Set<Exposure>,
  rival: Bidder,
  term: Term,
  span: Span,
  reader: Reader,
) -> Bool {
  any exposure in found {
    (exposure.owner, exposure.term, exposure.reader) == (rival.id, term.text, reader)
      and span.start <= exposure.span.start < span.end
  }
}

spec fn reaches(found: Set<Exposure>, rival: Bidder, span: Span, reader: Reader) -> Bool {
  any around in found {
    (around.owner, around.reader) == (rival.id, reader)
      and around.span.start < span.end
      and span.start <= around.span.end
  }
}

pub proof fn covers_what_is_written(
  found: Set<Exposure>,
  bidders: [Bidder],
  text: [Cell],
  letters: [Letter],
  seen: [Letter],
  reader: Reader,
) {
  require covers(found, bidders, letters, reader) and covers(found, bidders, seen, reader)
  require letters.map(letter => outline(letter)) == outlines(text, 0, text.size, :panel)
  require seen.map(letter => outline(letter)) == outlines(text, 0, text.size, reader)
  claim covers_written(found, bidders, text, reader)

  prove every rival in bidders {
    every term in [rival.name] + rival.terms {
      every span: Span {
        if reader != :bidder(rival.id) and is_shown(term, text, span, reader) {
          has_place(found, rival, term, span, reader)
        }
      }
    }
  } by {
    if is_written(term, text, span, :panel) {
      covers_one_place(found, bidders, text, letters, reader, :panel, rival, term, span)
    } else {
      covers_one_place(found, bidders, text, seen, reader, reader, rival, term, span)
    }
  }

  prove every rival in bidders {
    every term in [rival.name] + rival.terms {
      every form in other_forms(term) {
        every span: Span {
          if reader != :bidder(rival.id) and is_shown(form, text, span, reader) {
            reaches(found, rival, span, reader)
          }
        }
      }
    }
  } by {
    if is_written(form, text, span, :panel) {
      encloses_one_place(found, text, letters, reader, :panel, rival, form, span)
    } else {
      encloses_one_place(found, text, seen, reader, reader, rival, form, span)
    }
  }
}

// `viewer` is the reader, or else the panel for a term that's partly hidden.
proof fn covers_one_place(
  found: Set<Exposure>,
  bidders: [Bidder],
  text: [Cell],
  letters: [Letter],
  reader: Reader,
  viewer: Reader,
  rival: Bidder,
  term: Term,
  span: Span,
) {
  require covers(found, bidders, letters, reader)
  require letters.map(letter => outline(letter)) == outlines(text, 0, text.size, viewer)
  require viewer is :panel or viewer == reader
  require bidders.has(rival)
    and reader != :bidder(rival.id)
    and ([rival.name] + rival.terms).has(term)
  require is_written(term, text, span, viewer)
  require spelling(seen_chars(text, span.start, span.end, reader)).size > 0
  claim has_place(found, rival, term, span, reader)

  written_term_occurs(term, text, span, viewer, letters)
  sees_a_letter(text, span, viewer, reader)
  spec at = outlines(text, 0, span.start, viewer).size
  prove is_covered(found, rival.id, term, letters, at, reader)
}

// The same for one of a term's other forms.
proof fn encloses_one_place(
  found: Set<Exposure>,
  text: [Cell],
  letters: [Letter],
  reader: Reader,
  viewer: Reader,
  rival: Bidder,
  form: Term,
  span: Span,
) {
  require every at in 0..letters.size { is_enclosed(found, rival.id, form, letters, at, reader) }
  require letters.map(letter => outline(letter)) == outlines(text, 0, text.size, viewer)
  require viewer is :panel or viewer == reader
  require is_written(form, text, span, viewer)
  require spelling(seen_chars(text, span.start, span.end, reader)).size > 0
  claim reaches(found, rival, span, reader)

  written_term_occurs(form, text, span, viewer, letters)
  sees_a_letter(text, span, viewer, reader)
}

// `form` is what to search for, and `term` is what's listed.
data Wanted { owner: BidderId, term: Text, form: Term, is_as_listed: Bool }

spec fn wants_all(wanted: [Wanted], bidders: [Bidder]) -> Bool {
  every bidder in bidders {
    every term in [bidder.name] + bidder.terms { wants(wanted, bidder.id, term) }
  }
}

spec fn wants(wanted: [Wanted], owner: BidderId, term: Term) -> Bool {
  wanted.has(Wanted { owner, term: term.text, form: term, is_as_listed: true })
    and every form in other_forms(term) {
      wanted.has(Wanted { owner, term: term.text, form, is_as_listed: false })
    }
}

spec fn is_form_of(wanted: Wanted, bidder: Bidder) -> Bool {
  wanted.owner == bidder.id and any term in [bidder.name] + bidder.terms {
    term.text == wanted.term and (wanted.form == term or other_forms(term).has(wanted.form))
  }
}

spec fn is_listed_by(wanted: Wanted, bidders: [Bidder]) -> Bool {
  any bidder in bidders { is_form_of(wanted, bidder) }
}

fn wanted_from(bidders: [Bidder]) -> List<Wanted> {
  claim wants_all(result, bidders)
  claim every each in result { is_listed_by(each, bidders) }

  var wanted = List<Wanted>()
  for at, bidder in bidders {
    invariant wants_all(wanted, bidders[..at])

    wanted.append(wanted_for(bidder))
  }

  wanted
}

fn wanted_for(bidder: Bidder) -> List<Wanted> {
  claim every term in [bidder.name] + bidder.terms { wants(result, bidder.id, term) }
  claim every each in result { is_form_of(each, bidder) }

  var wanted = List<Wanted>()
  listed = bidder.listed()
  for at, term in listed {
    invariant every done in listed[..at] { wants(wanted, bidder.id, done) }

    as_listed = Wanted { owner: bidder.id, term: term.text, form: term, is_as_listed: true }
    wanted.push(as_listed)
    wanted.append(other_forms(term).map(form => Wanted { ..as_listed, form, is_as_listed: false }))
  }

  wanted
}

// The report is searched after every key, so terms are grouped by their first letter.
const group_count = 64

fn group_of(char: Char) -> Size { Int(char) % group_count }

fn search(wanted: [Wanted], letters: [Letter], reader: Reader) -> Set<Match> {
  claim finds_all(result, wanted, letters, reader)

  claim every one in result {
    any each in wanted {
      any at in 0..letters.size { is_match_at(one, each, letters, at, reader) }
    }
  }

  groups =
    List.filled_by(group_count, group => wanted.filter(each => group_of(each.form.key[0]) == group))
  var found = Set<Match>()
  for at, first in letters {
    invariant every each in wanted {
      every done in 0..at { is_found(found, each, letters, done, reader) }
    }

    if not first.starts_word { continue }
    group = groups[group_of(first.char)]

    // No term outside this group can begin here.
    prove every each in wanted {
      if occurs(each.form, letters, at) { group.has(each) }
    }

    spec earlier = found
    for index, each in group {
      invariant every one in earlier { found.has(one) }
      invariant every done in group[..index] { is_found(found, done, letters, at, reader) }

      if match_at(each, letters, at, reader) is some(one) { found.add(one) }
    }
  }

  found
}

spec fn finds_all(found: Set<Match>, wanted: [Wanted], letters: [Letter], reader: Reader) -> Bool {
  every each in wanted {
    every at in 0..letters.size { is_found(found, each, letters, at, reader) }
  }
}

spec fn is_found(
  found: Set<Match>,
  wanted: Wanted,
  letters: [Letter],
  at: Int,
  reader: Reader,
) -> Bool {
  span = place_of(wanted.form, letters, at, reader) else return true
  found.has(match_of(wanted, span, reader))
}

spec fn is_match_at(
  one: Match,
  wanted: Wanted,
  letters: [Letter],
  at: Int,
  reader: Reader,
) -> Bool {
  place_of(wanted.form, letters, at, reader) is some(span) and one == match_of(wanted, span, reader)
}

fn match_of(wanted: Wanted, span: Span, reader: Reader) -> Match {
  exposure = Exposure { span, owner: wanted.owner, term: wanted.term, reader }
  Match { exposure, is_as_listed: wanted.is_as_listed }
}

fn match_at(wanted: Wanted, letters: [Letter], at: Size, reader: Reader) -> Match? {
  claim result
    == place_of(wanted.form, letters, at, reader).map(span => match_of(wanted, span, reader))

  if not wanted.form.is_at(letters, at) { return none }
  end = at + wanted.form.key.size
  if not letters[at..end].any(letter => reader.can_read(letter.audience)) { return none }
  span = Span {
    start: letters[at].span.start,
    end: max(letters[at].span.end, letters[end - 1].span.end),
  }

  match_of(wanted, span, reader)
}

// Returns the flag that a cursor is on or just after. An open one comes first, and then the
// longest.
pub fn flag_at(flags: [Flag], cursor: Size) -> read Flag? {
  at = try flags.find_max_by(flag => {
    (flag.span.start <= cursor <= flag.span.end, flag.is_open(), flag.span.start, flag.span.end)
  })

  if flags[at].span.start <= cursor <= flags[at].span.end { flags[at] } else { none }
}

// Counts the places that stand in the way of this reader's copy.
pub fn open_count(flags: [Flag], reader: Reader) -> Size {
  flags.count(flag => flag.open.has(reader))
}

// Returns the places where these readers see what `chosen` flags. A term may be in any of its
// forms, but a sum stands for itself alone, and not for its pence or for another sum in its term.
pub fn places_like(report: Report, flags: [Flag], chosen: Flag, readers: [Reader]) -> List<Flag> {
  sum = sum_at(report, chosen)
  flags.filter(other => {
    other.owner == chosen.owner
      and other.term == chosen.term
      and other.open.any(reader => readers.has(reader))
      and (sum is none or sum_at(report, other) == sum)
  })
}

// Returns the sum that's flagged, unless it's there with the rest of its term.
fn sum_at(report: Report, flag: Flag) -> Term? {
  term = Term.of(flag.term) else panic("a flag is for a listed term")
  letters = letters_of(report.cells[flag.span.start..flag.span.end])
  spellings =
    ([Reader.panel] + flag.open).map(reader => seen_by(letters, reader).map(letter => letter.char))
  form = try ([term] + other_forms(term)).first_where(each => spellings.has(each.key))
  if form != term and sums_of(term).has(form) { form } else { none }
}

// Returns what an exception at these places allows for these readers. Showing "Acme Roofing" shows
// "Acme" too, so the same firm's terms inside a place are allowed with it.
pub fn granted_with(flags: [Flag], places: [Flag], readers: [Reader]) -> List<Exposure> {
  // Nobody is allowed anything outside the places where they see the term that the author chose.
  claim every exposure in result {
    readers.has(exposure.reader) and any place in places {
      place.open.has(exposure.reader)
        and place.owner == exposure.owner
        and place.span.start <= exposure.span.start
        and exposure.span.end <= place.span.end
    }
  }

  claim every place in flags {
    every reader in readers {
      if places.has(place) and place.open.has(reader) { result.has(place.exposure(reader)) }
    }
  }

  var granted = List<Exposure>()
  for flag in flags {
    around = places.filter(place => {
      place.owner == flag.owner
        and place.span.start <= flag.span.start
        and flag.span.end <= place.span.end
    })

    for reader in readers {
      if flag.open.has(reader) and around.any(place => place.open.has(reader)) {
        granted.push(flag.exposure(reader))
      }
    }
  }

  granted
}
