// What it means for the search to miss nothing and to find nothing else, and the proof of that.
part of flags

// True if `found` has each place in `letters` where the reader sees any of another bidder's term.
// For a term's other forms, it's enough that one of the same bidder's places encloses it.
pub spec fn covers(
  found: Set<Exposure>,
  bidders: [Bidder],
  letters: [Letter],
  reader: Reader,
) -> Bool {
  every bidder in bidders {
    reader == :bidder(bidder.id) or every term in [bidder.name] + bidder.terms {
      every at in 0..letters.size {
        is_covered(found, bidder.id, term, letters, at, reader)
          and every form in other_forms(term) {
            is_enclosed(found, bidder.id, form, letters, at, reader)
          }
      }
    }
  }
}

// The cells that a term or a form takes up, if it begins at this letter and the reader sees any of
// it.
spec fn place_of(form: Term, letters: [Letter], at: Int, reader: Reader) -> Span? {
  end = at + form.key.size
  if occurs(form, letters, at) and any i in at..end { reader.can_read(letters[i].audience) } {
    Span {
      start: letters[at].span.start,
      end: max(letters[at].span.end, letters[end - 1].span.end),
    }
  } else {
    none
  }
}

spec fn is_covered(
  found: Set<Exposure>,
  owner: BidderId,
  term: Term,
  letters: [Letter],
  at: Int,
  reader: Reader,
) -> Bool {
  span = place_of(term, letters, at, reader) else return true
  found.has(Exposure { span, owner, term: term.text, reader })
}

spec fn is_enclosed(
  found: Set<Exposure>,
  owner: BidderId,
  form: Term,
  letters: [Letter],
  at: Int,
  reader: Reader,
) -> Bool {
  span = place_of(form, letters, at, reader) else return true
  any around in found {
    around.owner == owner and around.reader == reader and around.span.encloses(span)
  }
}

// True if the reader does see some of another bidder's term there, in one form or another.
pub spec fn is_match(
  exposure: Exposure,
  bidders: [Bidder],
  letters: [Letter],
  reader: Reader,
) -> Bool {
  opaque

  any wanted: Wanted {
    is_listed_by(wanted, bidders) and is_match_for(exposure, wanted, letters, reader)
  }
}

spec fn is_match_for(
  exposure: Exposure,
  wanted: Wanted,
  letters: [Letter],
  reader: Reader,
) -> Bool {
  reader != :bidder(wanted.owner)
    and (exposure.owner, exposure.term, exposure.reader) == (wanted.owner, wanted.term, reader)
    and any at in 0..letters.size { place_of(wanted.form, letters, at, reader) == exposure.span }
}

// True if `found` has each place where a rival's term is written and the reader sees any letter of
// it. It may be written in the whole text, or in just what the reader sees.
pub spec fn covers_written(
  found: Set<Exposure>,
  bidders: [Bidder],
  text: [Cell],
  reader: Reader,
) -> Bool {
  every rival in bidders {
    reader == :bidder(rival.id) or every term in [rival.name] + rival.terms {
      every span: Span {
        (if is_shown(term, text, span, reader) { has_place(found, rival, term, span, reader) })
          and every form in other_forms(term) {
            if is_shown(form, text, span, reader) { reaches(found, rival, span, reader) }
          }
      }
    }
  }
}

spec fn is_shown(term: Term, text: [Cell], span: Span, reader: Reader) -> Bool {
  (is_written(term, text, span, :panel) or is_written(term, text, span, reader))
    and spelling(seen_chars(text, span.start, span.end, reader)).size > 0
}

spec fn has_place(
  found: Set<Exposure>,
  rival: Bidder,
  term: Term,
  span: Span,
  reader: Reader,
) -> Bool {
  any exposure in found {
    (exposure.owner, exposure.term, exposure.reader) == (rival.id, term.text, reader)
      and span.start <= exposure.span.start < span.end
  }
}

spec fn reaches(found: Set<Exposure>, rival: Bidder, span: Span, reader: Reader) -> Bool {
  any around in found {
    (around.owner, around.reader) == (rival.id, reader)
      and around.span.start < span.end
      and span.start <= around.span.end
  }
}

pub proof fn covers_what_is_written(
  found: Set<Exposure>,
  bidders: [Bidder],
  text: [Cell],
  letters: [Letter],
  seen: [Letter],
  reader: Reader,
) {
  require covers(found, bidders, letters, reader) and covers(found, bidders, seen, reader)
  require letters.map(letter => outline(letter)) == outlines(text, 0, text.size, :panel)
  require seen.map(letter => outline(letter)) == outlines(text, 0, text.size, reader)
  claim covers_written(found, bidders, text, reader)

  prove every rival in bidders {
    every term in [rival.name] + rival.terms {
      every span: Span {
        if reader != :bidder(rival.id) and is_shown(term, text, span, reader) {
          has_place(found, rival, term, span, reader)
        }
      }
    }
  } by {
    if is_written(term, text, span, :panel) {
      covers_one_place(found, bidders, text, letters, reader, :panel, rival, term, span)
    } else {
      covers_one_place(found, bidders, text, seen, reader, reader, rival, term, span)
    }
  }

  prove every rival in bidders {
    every term in [rival.name] + rival.terms {
      every form in other_forms(term) {
        every span: Span {
          if reader != :bidder(rival.id) and is_shown(form, text, span, reader) {
            reaches(found, rival, span, reader)
          }
        }
      }
    }
  } by {
    if is_written(form, text, span, :panel) {
      encloses_one_place(found, text, letters, reader, :panel, rival, form, span)
    } else {
      encloses_one_place(found, text, seen, reader, reader, rival, form, span)
    }
  }
}

// `viewer` is the reader, or else the panel for a term that's partly hidden.
proof fn covers_one_place(
  found: Set<Exposure>,
  bidders: [Bidder],
  text: [Cell],
  letters: [Letter],
  reader: Reader,
  viewer: Reader,
  rival: Bidder,
  term: Term,
  span: Span,
) {
  require covers(found, bidders, letters, reader)
  require letters.map(letter => outline(letter)) == outlines(text, 0, text.size, viewer)
  require viewer is :panel or viewer == reader
  require bidders.has(rival)
    and reader != :bidder(rival.id)
    and ([rival.name] + rival.terms).has(term)
  require is_written(term, text, span, viewer)
  require spelling(seen_chars(text, span.start, span.end, reader)).size > 0
  claim has_place(found, rival, term, span, reader)

  written_term_occurs(term, text, span, viewer, letters)
  sees_a_letter(text, span, viewer, reader)
  spec at = outlines(text, 0, span.start, viewer).size
  prove is_covered(found, rival.id, term, letters, at, reader)
}

// The same for one of a term's other forms.
proof fn encloses_one_place(
  found: Set<Exposure>,
  text: [Cell],
  letters: [Letter],
  reader: Reader,
  viewer: Reader,
  rival: Bidder,
  form: Term,
  span: Span,
) {
  require every at in 0..letters.size { is_enclosed(found, rival.id, form, letters, at, reader) }
  require letters.map(letter => outline(letter)) == outlines(text, 0, text.size, viewer)
  require viewer is :panel or viewer == reader
  require is_written(form, text, span, viewer)
  require spelling(seen_chars(text, span.start, span.end, reader)).size > 0
  claim reaches(found, rival, span, reader)

  written_term_occurs(form, text, span, viewer, letters)
  sees_a_letter(text, span, viewer, reader)
}

// The rest of this file is about the steps of the search.

spec fn wants_all(wanted: [Wanted], bidders: [Bidder]) -> Bool {
  every bidder in bidders {
    every term in [bidder.name] + bidder.terms { wants(wanted, bidder.id, term) }
  }
}

spec fn wants(wanted: [Wanted], owner: BidderId, term: Term) -> Bool {
  wanted.has(Wanted { owner, term: term.text, form: term, is_as_listed: true })
    and every form in other_forms(term) {
      wanted.has(Wanted { owner, term: term.text, form, is_as_listed: false })
    }
}

spec fn is_form_of(wanted: Wanted, bidder: Bidder) -> Bool {
  wanted.owner == bidder.id and any term in [bidder.name] + bidder.terms {
    term.text == wanted.term and (wanted.form == term or other_forms(term).has(wanted.form))
  }
}

spec fn is_listed_by(wanted: Wanted, bidders: [Bidder]) -> Bool {
  any bidder in bidders { is_form_of(wanted, bidder) }
}

spec fn finds_all(found: Set<Match>, wanted: [Wanted], letters: [Letter], reader: Reader) -> Bool {
  every each in wanted {
    every at in 0..letters.size { is_found(found, each, letters, at, reader) }
  }
}

spec fn is_found(
  found: Set<Match>,
  wanted: Wanted,
  letters: [Letter],
  at: Int,
  reader: Reader,
) -> Bool {
  span = place_of(wanted.form, letters, at, reader) else return true
  found.has(match_of(wanted, span, reader))
}

spec fn is_match_at(
  one: Match,
  wanted: Wanted,
  letters: [Letter],
  at: Int,
  reader: Reader,
) -> Bool {
  place_of(wanted.form, letters, at, reader) is some(span) and one == match_of(wanted, span, reader)
}

spec fn is_kept(kept: Set<Exposure>, one: Match) -> Bool {
  kept.has(one.exposure)
    or (not one.is_as_listed and any around in kept {
      around.owner == one.exposure.owner and around.span.encloses(one.exposure.span)
    })
}

spec fn covers_each(
  found: Set<Exposure>,
  wanted: [Wanted],
  letters: [Letter],
  reader: Reader,
) -> Bool {
  every each in wanted {
    reader == :bidder(each.owner) or every at in 0..letters.size {
      is_enclosed(found, each.owner, each.form, letters, at, reader)
        and if each.is_as_listed and each.term == each.form.text {
          is_covered(found, each.owner, each.form, letters, at, reader)
        }
    }
  }
}

proof fn kept_matches_cover(
  kept: Set<Exposure>,
  found: Set<Match>,
  wanted: [Wanted],
  letters: [Letter],
  reader: Reader,
) {
  require finds_all(found, wanted, letters, reader)
  require every one in found { is_kept(kept, one) }
  require every exposure in kept { exposure.reader == reader }
  claim covers_each(kept, wanted, letters, reader)
}
