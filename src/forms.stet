// The other ways of writing a listed term that give it away too.
import unicode { is_digit, is_letter, split_prefix_where, split_suffix_where }
import ./cells { marked, text_of }
import ./terms { Term, letters_of }

const currency_codes: List<Text> = ["GBP", "EUR", "USD"]

// Each is searched for as if it were listed by itself. None is spelled like the term or another.
pub fn other_forms(term: Term) -> List<Term> {
  var forms = List<Term>()
  for form in joined_otherwise(term.text).filter_map(Term.of) + sums_of(term) {
    if form.key != term.key and forms.all(other => other.key != form.key) { forms.push(form) }
  }

  forms
}

pub fn sums_of(term: Term) -> List<Term> {
  written = sums_in(term.text, char => char is ',') + sums_in(term.text, char => char.is_space())
  written.filter_map(Term.of)
}

// Returns whether `term` would add nothing to a list that has `listed`. The same letters aren't
// enough: "£1,250.50" has a sum that "£125,050" lacks.
pub fn repeats(term: Term, listed: Term) -> Bool {
  if term == listed { return true }
  term.key == listed.key
    and other_forms(term).all(form => other_forms(listed).any(other => other.key == form.key))
}

// Returns the text with "and" for every "&", with "&" for every "and", and with both at once. The
// search ignores punctuation, so to look for an "&" it's enough to leave out the "and".
fn joined_otherwise(text: Str) -> List<Text> {
  shortened = without_and(text)
  [text.replace("&", " and "), shortened, shortened.replace("&", " and ")].filter(
    other => other != text
  )
}

const and_word = Term.of("and") else panic("it has letters")

fn without_and(text: Str) -> Text {
  var cells = marked(text, :public)
  letters = letters_of(cells)
  for at in 0..letters.size {
    if not and_word.is_at(letters, at) { continue }
    for letter in letters[at..at + and_word.key.size] { cells[letter.span.start].char = ' ' }
  }

  text_of(cells)
}

// A sum is a number of 1,000 or more that has thousands commas, or a currency beside it. This
// returns each without its decimals.
fn sums_in(text: Str, separates_thousands: fn(Char) -> Bool) -> List<Text> {
  var sums = List<Text>(), rest = text
  loop {
    (_, from_number) = split_prefix_where(rest, char => not is_digit(char))
    if from_number.is_empty() { return sums }
    from_decimals = after_whole_number(from_number, separates_thousands)
    whole = from_number.trim_suffix(from_decimals)
    after = after_decimals(from_decimals)
    if is_1000_or_more(whole)
        and (whole.has(',')
          or ends_with_currency(text.trim_suffix(from_number))
          or starts_with_currency(after)) {
      sums.push(whole)
    }

    // The digits after a comma may be the next number in a list, so they're looked at again.
    rest = if from_decimals.starts_with(",") { from_decimals } else { after }
  }
}

// Skips some digits, and then each group of three that follows a separator.
fn after_whole_number(text: Str, separates_thousands: fn(Char) -> Bool) -> Str {
  var rest = split_prefix_where(text, is_digit).1
  loop {
    (gap, from_group) = split_prefix_where(rest, separates_thousands)
    (group, after) = split_prefix_where(from_group, is_digit)
    if gap.char_count() != 1 or group.char_count() != 3 { return rest }
    rest = after
  }
}

// Euros often have a comma for a point, as in "8200,50 €".
fn after_decimals(text: Str) -> Str {
  from_digits = text.strip_prefix(".") else text.strip_prefix(",") else return text
  (decimals, after) = split_prefix_where(from_digits, is_digit)
  if decimals.is_empty() { text } else { after }
}

fn is_1000_or_more(whole: Str) -> Bool {
  digits = whole.chars.filter_map(unicode.digit_value)
  digits.find_where(digit => digit != 0) is some(first) and digits.size - first >= 4
}

fn starts_with_currency(text: Str) -> Bool {
  next = unicode.trim(text)
  is_currency(next.chars.first(), split_prefix_where(next, is_letter).0)
}

fn ends_with_currency(text: Str) -> Bool {
  previous = unicode.trim(text)
  is_currency(previous.chars.last(), split_suffix_where(previous, is_letter).1)
}

// Takes the character and the word that are nearest to a number.
fn is_currency(char: Char?, word: Str) -> Bool {
  (char is some(sign) and unicode.category(sign) is :currency_symbol)
    or currency_codes.has(word.upper_ascii())
}
