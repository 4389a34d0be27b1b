// Listed names and figures, and what counts as one of them in a text. Only letters and digits are
// compared, without their case or accents, so "£1,250,000" is found in "1 250 000".
import text_search
import unicode
import ./audience { Audience }
import ./cells { Cell, Span, marked }

// A shorter name, such as "Ace", begins too many ordinary words to be flagged in each.
const min_letters_to_run_on = 4

// A letter or a digit in the form that's compared, and the cells that it came from.
pub data Letter { char: Char, span: Span, audience: Audience, starts_word: Bool }

// `text` is as the author typed it, and `key` is what's searched for.
pub type Term { pub readonly text: Text, pub readonly key: List<Char> } where key.size > 0
  // Its text alone is enough to make it again.
  claim @key == key_of(@text) and unicode.trim(@text) == @text

// Returns none if the text has no letter or digit.
pub fn Term.of(typed: Str) -> Term? {
  claim if result is some(term) { term.text == unicode.trim(typed) }
  claim every term: Term {
    if term.text == typed { result == term }
  }

  text = unicode.trim(typed)
  key = key_of(text)
  if key.is_empty() { return none }
  Term { text, key }
}

// A sum that's listed with ".00" is just as secret without it.
fn key_of(text: Str) -> List<Char> {
  letters_of(marked(text.trim_suffix(".00"), :public)).map(letter => letter.char)
}

// Returns whether the term begins at this letter. It has to start a word. A figure or a short name
// has to end one too, but a longer name may run on, as "Acme" does in "acmeroofing.com".
pub fn Term.is_at(self, letters: [Letter], at: Size) -> Bool {
  claim result == occurs(self, letters, at)

  if at > letters.size - @key.size or not letters[at].starts_word { return false }
  for i, char in @key {
    if letters[at + i].char != char { return false }
  }

  end = at + @key.size
  if end == letters.size or letters[end].starts_word { return true }
  @key.size >= min_letters_to_run_on and not @key[@key.size - 1].is_digit()
}

pub spec fn occurs(term: Term, letters: [Letter], at: Int) -> Bool {
  end = at + term.key.size
  0 <= at
    and end <= letters.size
    and letters[at].starts_word
    and (every i, char in term.key { letters[at + i].char == char })
    and (end == letters.size
      or letters[end].starts_word
      or (term.key.size >= 4 and term.key[term.key.size - 1] is not '0'..='9'))
}

type Kind = lower | upper | caseless | digit | accent | separator

fn kind_of(char: Char) -> Kind {
  if char is 'a'..='z' { return :lower }
  if char is ' ' { return :separator }
  match unicode.category(char) {
    :lowercase_letter => :lower
    :uppercase_letter | :titlecase_letter => :upper
    :other_letter => :caseless
    :decimal_number => :digit
    :nonspacing_mark | :spacing_mark | :enclosing_mark => :accent
    else => :separator
  }
}

// Words also divide as in "AcmeLtd" and "GBP500". Scripts without case often have no spaces either,
// so there any letter may start one.
table continues_word(previous: Kind, next: Kind) -> Bool {
  :lower or :upper | :lower => true
  :upper           | :upper => true
  :digit           | :digit => true
  _                | _      => false
}

pub fn letters_of(text: [Cell]) -> List<Letter> {
  var letters = List<Letter>(), previous = Kind.separator
  letters.reserve(text.size)
  for at, cell in text {
    // For some reader, a change of audience is the edge of a blackout.
    if at > 0 and text[at - 1].audience != cell.audience { previous = :separator }
    kind = kind_of(cell.char)
    if kind is :accent {
      if previous is not :separator and edit letters.last() is some(last) {
        last.span = Span { start: last.span.start, end: at + 1 }
      }

      continue
    }

    if kind is not :separator {
      var starts_word = not continues_word(previous, kind)
      span = Span { start: at, end: at + 1 }
      each_plain_char(cell.char, char => {
        letters.push(Letter { char, span, audience: cell.audience, starts_word })
        starts_word = false
      })
    }

    previous = kind
  }

  letters
}

// Calls `add` with what a letter or a digit is compared as. A ligature is more than one letter.
fn each_plain_char(char: Char, add: fn(Char)) {
  if Int(char) < 128 { return add(char.lower_ascii()) }
  if unicode.digit_value(char) is some(digit) { return add(Char(u8(digit) + '0')) }
  for plain in text_search.fold(unicode.fold_full(unicode.nfkd("{char}"))).chars {
    if unicode.is_letter(plain) { add(plain) }
  }
}
