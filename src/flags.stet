// Finds the places where a listed term could be seen by the wrong reader.
import ./audience { BidderId, Reader }
import ./cells { Cell, Span }
import ./exposure { Exposure }
import ./forms { other_forms }
import ./report { Bidder, Report }
import ./terms {
  Letter, Term, is_written, letters_of, occurs, outline, outlines, seen_chars, sees_a_letter,
  spelling, written_term_occurs,
}

// One term at one place, as it's listed or in another form. `open` are the wrong readers who could
// see it, and `allowed` are those for whom the author has made an exception.
pub data Flag { span: Span, owner: BidderId, term: Text, open: List<Reader>, allowed: List<Reader> }

pub fn Flag.is_open(self) -> Bool { not @open.is_empty() }

pub fn Flag.exposure(self, reader: Reader) -> Exposure {
  Exposure { span: @span, owner: @owner, term: @term, reader }
}

// Returns every flag in the report, in the order of the text.
pub fn flags_of(report: Report) -> List<Flag> {
  letters = letters_of(report.cells)
  var flags = Map<(Span, BidderId, Text), Flag>()
  for reader in [Reader.public] + report.bidders.map(bidder => Reader.bidder(bidder.id)) {
    for exposure in exposures(report.bidders, letters, reader) {
      Exposure { span, owner, term, .. } = exposure
      edit flag =
        flags.get_or_insert((span, owner, term), Flag { span, owner, term, open: [], allowed: [] })
      if report.exceptions.has(exposure) {
        flag.allowed.push(reader)
      } else {
        flag.open.push(reader)
      }
    }
  }

  flags.values().sorted_by(flag => (flag.span.start, flag.span.end))
}

// Returns where this reader could see another bidder's term, with or without an exception.
//
// It searches twice. The whole text gives the terms that are only partly hidden, as in
// "£█,250,000". The reader's own letters give those with a hidden note in their middle.
pub fn exposures(bidders: [Bidder], letters: [Letter], reader: Reader) -> Set<Exposure> {
  spec visible = seen_by(letters, reader)
  claim covers(result, bidders, letters, reader) and covers(result, bidders, visible, reader)

  // It finds nothing else.
  claim every exposure in result {
    is_match(exposure, bidders, letters, reader) or is_match(exposure, bidders, visible, reader)
  }

  wanted = wanted_from(bidders, reader)
  var found = search(wanted, letters, reader)
  found.add_all(search(wanted, seen_by(letters, reader), reader))
  without_repeats(found.keys())
}

// `is_as_listed` is false where a term is written in one of its other forms.
data Match { exposure: Exposure, is_as_listed: Bool }

// The sum in "£90,000.50" is no second flag where all of that is flagged. So another form is left
// out if it's inside one of the same firm's places, whose exception would allow it anyway.
fn without_repeats(matches: [Match]) -> Set<Exposure> {
  claim every each in matches {
    result.has(each.exposure)
      or (not each.is_as_listed and any around in result {
        around.owner == each.exposure.owner and around.span.encloses(each.exposure.span)
      })
  }

  claim every exposure in result {
    any each in matches { each.exposure == exposure }
  }

  // Whatever encloses a match comes before it.
  in_order = matches.sorted_by(
    each => (each.exposure.span.start, -each.exposure.span.end, not each.is_as_listed)
  )
  var kept = Set<Exposure>(), furthest = Map<BidderId, Span>()
  for each in in_order {
    Exposure { span, owner, .. } = each.exposure
    is_inside = furthest.get(owner) is some(around) and around.encloses(span)
    if each.is_as_listed or not is_inside { kept.add(each.exposure) }
    if not is_inside { furthest[owner] = span }
  }

  kept
}

pub fn seen_by(letters: [Letter], reader: Reader) -> List<Letter> {
  claim result.map(letter => outline(letter))
    == letters.map(letter => outline(letter)).filter(each => reader.can_read(each.audience))

  letters.filter(letter => reader.can_read(letter.audience))
}

// True if `found` has each place in `letters` where the reader sees any of another bidder's term.
// For a term's other forms, it's enough that one of the same bidder's places encloses it.
pub spec fn covers(
  found: Set<Exposure>,
  bidders: [Bidder],
  letters: [Letter],
  reader: Reader,
) -> Bool {
  every bidder in bidders {
    reader == :bidder(bidder.id) or every term in [bidder.name] + bidder.terms {
      every at in 0..letters.size {
        is_covered(found, bidder.id, term, letters, at, reader)
          and every form in other_forms(term) {
            is_enclosed(found, bidder.id, form, letters, at, reader)
          }
      }
    }
  }
}

// The cells that a term or a form takes up, if it begins at this letter and the reader sees any of
// it.
spec fn place_of(form: Term, letters: [Letter], at: Int, reader: Reader) -> Span? {
  end = at + form.key.size
  if occurs(form, letters, at) and any i in at..end { reader.can_read(letters[i].audience) } {
    Span {
      start: letters[at].span.start,
      end: max(letters[at].span.end, letters[end - 1].span.end),
    }
  } else {
    none
  }
}

spec fn is_covered(
  found: Set<Exposure>,
  owner: BidderId,
  term: Term,
  letters: [Letter],
  at: Int,
  reader: Reader,
) -> Bool {
  span = place_of(term, letters, at, reader) else return true
  found.has(Exposure { span, owner, term: term.text, reader })
}

spec fn is_enclosed(
  found: Set<Exposure>,
  owner: BidderId,
  form: Term,
  letters: [Letter],
  at: Int,
  reader: Reader,
) -> Bool {
  span = place_of(form, letters, at, reader) else return true
  any around in found {
    around.owner == owner and around.reader == reader and around.span.encloses(span)
  }
}

// True if the reader does see some of another bidder's term there, in one form or another.
pub spec fn is_match(
  exposure: Exposure,
  bidders: [Bidder],
  letters: [Letter],
  reader: Reader,
) -> Bool {
  exposure.reader == reader and reader != :bidder(exposure.owner) and any bidder in bidders {
    bidder.id == exposure.owner and any term in [bidder.name] + bidder.terms {
      term.text == exposure.term and any form in [term] + other_forms(term) {
        any at in 0..letters.size { place_of(form, letters, at, reader) == exposure.span }
      }
    }
  }
}

pub proof fn still_covers(
  found: Set<Exposure>,
  more: Set<Exposure>,
  bidders: [Bidder],
  letters: [Letter],
  reader: Reader,
) {
  require covers(found, bidders, letters, reader), every exposure in found { more.has(exposure) }
  claim covers(more, bidders, letters, reader)
}

// True if `found` has each place where a rival's term is written and the reader sees any letter of
// it. It may be written in the whole text, or in just what the reader sees.
pub spec fn covers_written(
  found: Set<Exposure>,
  bidders: [Bidder],
  text: [Cell],
  reader: Reader,
) -> Bool {
  every rival in bidders {
    reader == :bidder(rival.id) or every term in [rival.name] + rival.terms {
      every span: Span {
        if is_shown(term, text, span, reader) { has_place(found, rival, term, span, reader) }
      }
    }
  }
}

spec fn is_shown(term: Term, text: [Cell], span: Span, reader: Reader) -> Bool {
  (is_written(term, text, span, :panel) or is_written(term, text, span, reader))
    and spelling(seen_chars(text, span.start, span.end, reader)).size > 0
}

spec fn has_place(
  found: Set<Exposure>,
  rival: Bidder,
  term: Term,
  span: Span,
  reader: Reader,
) -> Bool {
  any exposure in found {
    (exposure.owner, exposure.term, exposure.reader) == (rival.id, term.text, reader)
      and span.start <= exposure.span.start < span.end
  }
}

pub proof fn covers_what_is_written(
  found: Set<Exposure>,
  bidders: [Bidder],
  text: [Cell],
  letters: [Letter],
  seen: [Letter],
  reader: Reader,
) {
  require covers(found, bidders, letters, reader) and covers(found, bidders, seen, reader)
  require letters.map(letter => outline(letter)) == outlines(text, 0, text.size, :panel)
  require seen.map(letter => outline(letter)) == outlines(text, 0, text.size, reader)
  claim covers_written(found, bidders, text, reader)

  prove every rival in bidders {
    every term in [rival.name] + rival.terms {
      every span: Span {
        if reader != :bidder(rival.id) and is_shown(term, text, span, reader) {
          has_place(found, rival, term, span, reader)
        }
      }
    }
  } by {
    if is_written(term, text, span, :panel) {
      covers_one_place(found, bidders, text, letters, reader, :panel, rival, term, span)
    } else {
      covers_one_place(found, bidders, text, seen, reader, reader, rival, term, span)
    }
  }
}

// `viewer` is the reader, or else the panel for a term that's partly hidden.
proof fn covers_one_place(
  found: Set<Exposure>,
  bidders: [Bidder],
  text: [Cell],
  letters: [Letter],
  reader: Reader,
  viewer: Reader,
  rival: Bidder,
  term: Term,
  span: Span,
) {
  require covers(found, bidders, letters, reader)
  require letters.map(letter => outline(letter)) == outlines(text, 0, text.size, viewer)
  require viewer is :panel or viewer == reader
  require bidders.has(rival)
    and reader != :bidder(rival.id)
    and ([rival.name] + rival.terms).has(term)
  require is_written(term, text, span, viewer)
  require spelling(seen_chars(text, span.start, span.end, reader)).size > 0
  claim has_place(found, rival, term, span, reader)

  written_term_occurs(term, text, span, viewer, letters)
  sees_a_letter(text, span, viewer, reader)
  spec at = outlines(text, 0, span.start, viewer).size
  prove is_covered(found, rival.id, term, letters, at, reader)
}

// `form` is what to search for, and `term` is what's listed.
data Wanted { owner: BidderId, term: Text, form: Term, is_as_listed: Bool }

fn wanted_from(bidders: [Bidder], reader: Reader) -> List<Wanted> {
  claim every bidder in bidders {
    reader == :bidder(bidder.id) or every term in [bidder.name] + bidder.terms {
      every each in wanted_for(bidder.id, term) { result.has(each) }
    }
  }

  claim every each in result {
    any bidder in bidders {
      reader != :bidder(bidder.id)
        and any term in [bidder.name] + bidder.terms { wanted_for(bidder.id, term).has(each) }
    }
  }

  var wanted = List<Wanted>()
  for bidder in bidders {
    if reader != :bidder(bidder.id) {
      wanted.append(bidder.listed().flat_map(term => wanted_for(bidder.id, term)))
    }
  }

  wanted
}

fn wanted_for(owner: BidderId, term: Term) -> List<Wanted> {
  [Wanted { owner, term: term.text, form: term, is_as_listed: true }]
    + other_forms(term).map(form => Wanted { owner, term: term.text, form, is_as_listed: false })
}

// The report is searched after every key, so terms are grouped by their first letter.
const group_count = 64

fn group_of(char: Char) -> Size { Int(char) % group_count }

fn search(wanted: [Wanted], letters: [Letter], reader: Reader) -> Set<Match> {
  claim every each in wanted {
    every at in 0..letters.size { is_found(result, each, letters, at, reader) }
  }

  claim every one in result {
    any each in wanted {
      any at in 0..letters.size { is_match_at(one, each, letters, at, reader) }
    }
  }

  groups =
    List.filled_by(group_count, group => wanted.filter(each => group_of(each.form.key[0]) == group))
  var found = Set<Match>()
  for at, first in letters {
    invariant every each in wanted {
      every done in 0..at { is_found(found, each, letters, done, reader) }
    }

    if not first.starts_word { continue }
    group = groups[group_of(first.char)]

    // No term outside this group can begin here.
    prove every each in wanted {
      if occurs(each.form, letters, at) { group.has(each) }
    }

    spec earlier = found
    for index, each in group {
      invariant every one in earlier { found.has(one) }
      invariant every done in group[..index] { is_found(found, done, letters, at, reader) }

      if match_at(each, letters, at, reader) is some(one) { found.add(one) }
    }
  }

  found
}

spec fn is_found(
  found: Set<Match>,
  wanted: Wanted,
  letters: [Letter],
  at: Int,
  reader: Reader,
) -> Bool {
  span = place_of(wanted.form, letters, at, reader) else return true
  found.has(match_of(wanted, span, reader))
}

spec fn is_match_at(
  one: Match,
  wanted: Wanted,
  letters: [Letter],
  at: Int,
  reader: Reader,
) -> Bool {
  place_of(wanted.form, letters, at, reader) is some(span) and one == match_of(wanted, span, reader)
}

fn match_of(wanted: Wanted, span: Span, reader: Reader) -> Match {
  exposure = Exposure { span, owner: wanted.owner, term: wanted.term, reader }
  Match { exposure, is_as_listed: wanted.is_as_listed }
}

fn match_at(wanted: Wanted, letters: [Letter], at: Size, reader: Reader) -> Match? {
  claim result
    == place_of(wanted.form, letters, at, reader).map(span => match_of(wanted, span, reader))

  if not wanted.form.is_at(letters, at) { return none }
  end = at + wanted.form.key.size
  if not letters[at..end].any(letter => reader.can_read(letter.audience)) { return none }
  span = Span {
    start: letters[at].span.start,
    end: max(letters[at].span.end, letters[end - 1].span.end),
  }

  match_of(wanted, span, reader)
}

// Returns the flag that a cursor is on or just after. An open one comes first, and then the
// longest.
pub fn flag_at(flags: [Flag], cursor: Size) -> read Flag? {
  at = try flags.find_max_by(flag => {
    (flag.span.start <= cursor <= flag.span.end, flag.is_open(), flag.span.start, flag.span.end)
  })

  if flags[at].span.start <= cursor <= flags[at].span.end { flags[at] } else { none }
}

// Counts the places that stand in the way of this reader's copy.
pub fn open_count(flags: [Flag], reader: Reader) -> Size {
  flags.count(flag => flag.open.has(reader))
}

// Returns what an exception at these places allows for these readers. Showing "Acme Roofing" shows
// "Acme" too, so the same firm's terms inside a place are allowed with it.
pub fn granted_with(flags: [Flag], places: [Flag], readers: [Reader]) -> List<Exposure> {
  // Nobody is allowed anything outside the places where they see the term that the author chose.
  claim every exposure in result {
    readers.has(exposure.reader) and any place in places {
      place.open.has(exposure.reader)
        and place.owner == exposure.owner
        and place.span.start <= exposure.span.start
        and exposure.span.end <= place.span.end
    }
  }

  claim every place in flags {
    every reader in readers {
      if places.has(place) and place.open.has(reader) { result.has(place.exposure(reader)) }
    }
  }

  var granted = List<Exposure>()
  for flag in flags {
    around = places.filter(place => {
      place.owner == flag.owner
        and place.span.start <= flag.span.start
        and flag.span.end <= place.span.end
    })

    for reader in readers {
      if flag.open.has(reader) and around.any(place => place.open.has(reader)) {
        granted.push(flag.exposure(reader))
      }
    }
  }

  granted
}
