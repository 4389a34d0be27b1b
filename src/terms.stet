// Listed names and figures, and what counts as one of them in a text. Only letters and digits are
// compared, without their case or accents, so "£1,250,000" is found in "1 250 000".
part proofs/spelling

import text_search
import unicode
import ./audience { Audience, Reader }
import ./cells { Cell, Span, marked }

// A shorter name, such as "Ace", begins too many ordinary words to be flagged in each.
const min_letters_to_run_on = 4

// A letter or a digit in the form that's compared, and the cells that it came from.
pub data Letter { char: Char, span: Span, audience: Audience, starts_word: Bool }

// `text` is as the author typed it, and `key` is what's searched for.
pub type Term { pub readonly text: Text, pub readonly key: List<Char> } where key.size > 0
  // Its text alone is enough to make it again.
  claim @key == spelling(@text.trim_suffix(".00").chars.remaining())
    and unicode.trim(@text) == @text

// Returns none if the text has no letter or digit.
pub fn Term.of(typed: Str) -> Term? {
  claim if result is some(term) { term.text == unicode.trim(typed) }
  claim every term: Term {
    if term.text == typed { result == term }
  }

  text = unicode.trim(typed)
  key = key_of(text)
  if key.is_empty() { return none }
  Term { text, key }
}

// A sum that's listed with ".00" is just as secret without it.
fn key_of(text: Str) -> List<Char> {
  claim result == spelling(text.trim_suffix(".00").chars.remaining())

  cells = marked(text.trim_suffix(".00"), :public)
  proof outlines_spell(cells, 0, cells.size, :panel)
  prove seen_chars(cells, 0, cells.size, :panel) == cells.map(cell => cell.char) by {
    panel_sees_all(cells, cells.size)
  }

  letters_of(cells).map(letter => letter.char)
}

// Returns whether the term begins at this letter. It has to start a word. A figure or a short name
// has to end one too, but a longer name may run on, as "Acme" does in "acmeroofing.com".
pub fn Term.is_at(self, letters: [Letter], at: Size) -> Bool {
  claim result == occurs(self, letters, at)

  if at > letters.size - @key.size or not letters[at].starts_word { return false }
  for i, char in @key {
    if letters[at + i].char != char { return false }
  }

  end = at + @key.size
  if end == letters.size or letters[end].starts_word { return true }
  may_run_on(@key)
}

pub fn may_run_on(key: [Char]) -> Bool {
  key.size >= min_letters_to_run_on and not key[key.size - 1].is_digit()
}

pub spec fn occurs(term: Term, letters: [Letter], at: Int) -> Bool {
  end = at + term.key.size
  0 <= at
    and end <= letters.size
    and letters[at].starts_word
    and (every i, char in term.key { letters[at + i].char == char })
    and (end == letters.size
      or letters[end].starts_word
      or (term.key.size >= 4 and term.key[term.key.size - 1] is not '0'..='9'))
}

pub type Kind = lower | upper | caseless | digit | accent | separator

pub fn kind_of(char: Char) -> Kind {
  if char is 'a'..='z' { return :lower }
  if char is 'A'..='Z' { return :upper }
  if char is '0'..='9' { return :digit }
  if Int(char) < 128 { return :separator }

  // The iota that Greek writes below a letter is a letter of its own in capitals.
  if char is '\u{345}' { return :lower }
  match unicode.category(char) {
    :lowercase_letter => :lower
    :uppercase_letter | :titlecase_letter => :upper
    :other_letter => :caseless
    :decimal_number => :digit
    :nonspacing_mark | :spacing_mark | :enclosing_mark => :accent
    else => :separator
  }
}

// Words also divide as in "AcmeLtd" and "GBP500". Scripts without case often have no spaces either,
// so there any letter may start one.
pub table continues_word(previous: Kind, next: Kind) -> Bool {
  :lower or :upper | :lower => true
  :upper           | :upper => true
  :digit           | :digit => true
  _                | _      => false
}

pub fn letters_of(text: [Cell]) -> List<Letter> {
  claim result.map(letter => outline(letter)) == outlines(text, 0, text.size, :panel)

  var letters = List<Letter>(), previous = Kind.separator
  letters.reserve(text.size)
  for at, cell in text {
    // Each cell so far has given just its own letters.
    invariant letters.map(letter => outline(letter)) == outlines(text, 0, at, :panel)
    invariant previous == kind_ending(text, at)

    // For some reader, a change of audience is the edge of a blackout.
    if at > 0 and text[at - 1].audience != cell.audience { previous = :separator }
    kind = kind_of(cell.char)
    if kind is :accent {
      spec earlier = letters
      if previous is not :separator and edit letters.last() is some(last) {
        last.span = Span { start: last.span.start, end: at + 1 }
      }

      // An accent changes only where the last letter ends.
      prove letters.size == earlier.size
        and every i, letter in letters { outline(letter) == outline(earlier[i]) }
      continue
    }

    count = letters.size
    if kind is not :separator {
      add_letters(edit letters, cell, at, not continues_word(previous, kind))
    }

    previous = if letters.size == count { :separator } else { kind }
  }

  letters
}

// Adds what a letter or a digit is compared as. A ligature is more than one letter.
fn add_letters(edit letters: List<Letter>, cell: Cell, at: Size, starts_word: Bool) {
  proved require kind_of(cell.char) is not :separator | :accent
  claim letters.map(letter => outline(letter))
    == (old letters).map(letter => outline(letter)) + cell_outlines(cell, at, starts_word)
  claim every letter in letters { letter.span.start == at or (old letters).has(letter) }

  span = Span { start: at, end: at + 1 }
  if Int(cell.char) < 128 {
    return letters.push(Letter {
      char: cell.char.lower_ascii(),
      span,
      audience: cell.audience,
      starts_word,
    })
  }

  chars = folded(cell.char) else return
  for i, char in chars {
    letters.push(Letter {
      char,
      span,
      audience: cell.audience,
      starts_word: starts_word and i == 0,
    })
  }
}

// Returns the plain letters or the digit that Unicode gives for a character, if there are any.
fn folded(char: Char) -> List<Char>? {
  if unicode.digit_value(char) is some(digit) { return [Char(u8(digit) + '0')] }

  // The accents come off first, since text_search keeps the one on "й".
  var bare = ""
  for part in unicode.fold_full(unicode.nfkd("{char}")).chars {
    if kind_of(part) is not :separator | :accent { bare.push_char(part) }
  }

  letters = text_search.fold(bare).char_list().filter(each => unicode.is_letter(each))
  if letters.is_empty() { none } else { letters }
}
