// How far around a flagged term an exception and Ctrl-D each reach. They differ on purpose.
//
// An exception lapses if its text is edited, so that's only what the author judged: the word or the
// number that the term is flagged in. Ctrl-D mustn't leave part of a secret beside the blackout, so
// it takes all that's joined to the term. surroundings.tests has the two side by side.
import ./audience { Audience }
import ./cells { Cell, Span }
import ./terms { continues_word, kind_of, letters_of, may_run_on }

// Returns all the text that an exception at `span` is for, with the rest of its word or its number.
pub fn excepted_text(text: [Cell], span: Span) -> Span {
  require span.start < span.end <= text.size
  claim result.encloses(excepted_number(text, span)) and result.encloses(excepted_word(text, span))
  claim result.encloses(span) and result.end <= text.size

  number = excepted_number(text, span)
  Span { start: number.start, end: max(number.end, excepted_word(text, span).end) }
}

// Where the name in `span` runs on into a longer word, returns the span with the rest of that word.
fn excepted_word(text: [Cell], span: Span) -> Span {
  claim result.start == span.start and span.end <= result.end <= max(span.end, text.size)

  if span.end >= text.size or kind_of(text[span.end].char) is :separator | :accent { return span }
  flagged = text[span.start..span.end]
  name = letters_of(flagged)
  if not may_run_on(name.map(letter => letter.char)) { return span }

  var previous = kind_of(flagged[name[name.size - 1].span.start].char), end = span.end
  while end < text.size and text[end].audience == text[end - 1].audience {
    kind = kind_of(text[end].char)
    if kind is not :accent {
      if not continues_word(previous, kind) { break }
      previous = kind
    }

    end += 1
  }

  Span { start: span.start, end }
}

// Returns the figure in `span` with the number that it's flagged in. It isn't flagged in a plain
// run of digits, as "950" isn't in "9500", so a stray digit beside it is no such number.
pub fn excepted_number(text: [Cell], span: Span) -> Span {
  require span.start < span.end <= text.size
  spec whole = whole_number(text, span)
  claim result == whole
    or (result == span and every at in whole.start..whole.end {
      span.start <= at < span.end or is_digit_at(text, at)
    })

  number = whole_number(text, span)
  is_plain_run = are_digits_for(text[number.start..span.start], text[span.start].audience)
    and are_digits_for(text[span.end..number.end], text[span.end - 1].audience)
  if is_plain_run { span } else { number }
}

fn are_digits_for(cells: [Cell], audience: Audience) -> Bool {
  cells.all(cell => kind_of(cell.char) is :digit and cell.audience == audience)
}

// Returns what Ctrl-D hides with the term in `span`: the letters and digits that run on from
// either end, whatever their case or their marks, and the rest of its number.
pub fn text_to_hide(text: [Cell], span: Span) -> Span {
  require span.start < span.end <= text.size

  var start = span.start, end = span.end
  while start > 0 and kind_of(text[start - 1].char) is not :separator { start -= 1 }
  while end < text.size and kind_of(text[end].char) is not :separator { end += 1 }

  // An accent goes with the character before it.
  while start < span.start and kind_of(text[start].char) is :accent { start += 1 }

  number = whole_number(text, span)
  Span { start: min(start, number.start), end: max(end, number.end) }
}

// Both use this. Where `span` begins or ends inside a number, it returns the span with the rest of
// that number, however that's marked.
fn whole_number(text: [Cell], span: Span) -> Span {
  require span.start < span.end <= text.size
  claim result.encloses(span) and result.end <= text.size

  // It takes in only that number, and all of it.
  claim every at in result.start..result.end {
    span.start <= at < span.end or is_in_number(text, at)
  }

  claim if is_digit_at(text, span.start) {
    not is_in_number(text, result.start - 1)
  } else {
    result.start == span.start
  }

  claim if is_digit_at(text, span.end - 1) {
    not is_in_number(text, result.end)
  } else {
    result.end == span.end
  }

  var start = span.start, end = span.end
  if is_digit_at(text, start) {
    while is_in_number(text, start - 1) { start -= 1 }
  }

  if is_digit_at(text, end - 1) {
    while is_in_number(text, end) { end += 1 }
  }

  Span { start, end }
}

// A comma or a point between two digits doesn't end a number.
fn is_in_number(text: [Cell], at: Int) -> Bool {
  cell = text.get(at) else return false
  is_digit_at(text, at)
    or (cell.char is ',' | '.' and is_digit_at(text, at - 1) and is_digit_at(text, at + 1))
}

fn is_digit_at(text: [Cell], at: Int) -> Bool {
  text.get(at) is some(cell) and kind_of(cell.char) is :digit
}
