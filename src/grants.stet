// What an exception takes in, beyond the one flag that the author chose.
import ./audience { Reader }
import ./cells { Cell }
import ./exposure { Exposure }
import ./flags { Flag, seen_by }
import ./forms { other_forms, sums_of }
import ./report { Report }
import ./terms { Term, letters_of }

// Returns the places where these readers see what `chosen` flags. A term may be in any of its
// forms, but a sum stands for itself alone, and not for its pence or for another sum in its term.
pub fn places_like(report: Report, flags: [Flag], chosen: Flag, readers: [Reader]) -> List<Flag> {
  sums = sums_at(report, chosen, readers)
  flags.filter(other => {
    other.owner == chosen.owner
      and other.term == chosen.term
      and other.open.any(reader => readers.has(reader))
      and (sums.has(none) or sums_at(report, other, readers).all(sum => sums.has(sum)))
  })
}

// Has an item for each mention that the flag stands for.
fn sums_at(report: Report, flag: Flag, readers: [Reader]) -> List<Term?> {
  if not flag.is_in_table() {
    return [sum_in(report.cells[flag.span.start..flag.span.end], flag)]
  }

  flag.in_tables.filter(each => readers.has(each.reader)).map(each => sum_in(each.cells, flag))
}

// Returns the sum that's flagged, unless it's there with the rest of its term.
fn sum_in(mention: [Cell], flag: Flag) -> Term? {
  term = Term.of(flag.term) else panic("a flag is for a listed term")
  letters = letters_of(mention)
  spellings =
    ([Reader.panel] + flag.open).map(reader => seen_by(letters, reader).map(letter => letter.char))
  form = try ([term] + other_forms(term)).first_where(each => spellings.has(each.key))
  if form != term and sums_of(term).has(form) { form } else { none }
}

// Returns what an exception at these places allows for these readers. Showing "Acme Roofing" shows
// "Acme" too, so the same firm's terms inside a place are allowed with it.
pub fn granted_with(flags: [Flag], places: [Flag], readers: [Reader]) -> List<Exposure> {
  // Nobody is allowed anything outside the places where they see the term that the author chose.
  claim every exposure in result {
    readers.has(exposure.reader) and any place in places {
      place.open.has(exposure.reader)
        and place.owner == exposure.owner
        and place.span.start <= exposure.span.start
        and exposure.span.end <= place.span.end
        and any flag in flags {
          exposure == flag.exposure(exposure.reader) and takes_in(place, flag, exposure.reader)
        }
    }
  }

  claim every place in flags {
    every reader in readers {
      if places.has(place) and place.open.has(reader) { result.has(place.exposure(reader)) }
    }
  }

  var granted = List<Exposure>()
  for flag in flags {
    around = places.filter(place => {
      place.owner == flag.owner
        and place.span.start <= flag.span.start
        and flag.span.end <= place.span.end
    })

    for reader in readers {
      if flag.open.has(reader)
          and around.any(place => place.open.has(reader) and takes_in(place, flag, reader)) {
        granted.push(flag.exposure(reader))
      }
    }
  }

  granted
}

// All the terms in a table are flagged at the same line, so that alone doesn't put one inside
// another.
fn takes_in(place: Flag, flag: Flag, reader: Reader) -> Bool {
  flag.in_tables.all(inner => {
    inner.reader != reader
      or place.in_tables.any(outer => outer.reader == reader and outer.span.encloses(inner.span))
  })
}
