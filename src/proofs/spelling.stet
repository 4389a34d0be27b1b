// What it means for the report's own characters to spell a term, and the proof that its letters do
// then too.
part of terms

// What a character is compared as. Beyond ASCII, that's up to Unicode's tables.
spec fn plain(char: Char) -> [Char] {
  match char {
    'a'..='z' | '0'..='9' => [char]
    'A'..='Z' => [char.lower_ascii()]
    else => if kind_of(char) is :separator | :accent { [] } else { folded(char) else [] }
  }
}

pub spec fn spelling(chars: [Char]) -> [Char] {
  last = chars.last() else return []
  spelling(chars[..chars.size - 1]) + plain(last)
}

// The characters from `start` to `end` that this reader may read.
pub spec fn seen_chars(text: [Cell], start: Int, end: Int, reader: Reader) -> [Char] {
  decreases end - start

  if not 0 <= start < end <= text.size { return [] }
  last = text[end - 1]
  seen_chars(text, start, end - 1, reader)
    + if reader.can_read(last.audience) { [last.char] } else { [] }
}

// True at either end of the text, beside a space or punctuation, and where the mark changes.
pub spec fn is_word_edge(text: [Cell], at: Int) -> Bool {
  at <= 0
    or at >= text.size
    or text[at - 1].audience != text[at].audience
    or kind_of(text[at - 1].char) is :separator
    or kind_of(text[at].char) is :separator
}

// A letter, apart from how many accents follow it.
pub spec data Outline { char: Char, at: Int, audience: Audience, starts_word: Bool }

pub spec fn outline(letter: Letter) -> Outline {
  Outline {
    char: letter.char,
    at: letter.span.start,
    audience: letter.audience,
    starts_word: letter.starts_word,
  }
}

spec fn cell_outlines(cell: Cell, at: Int, starts_word: Bool) -> [Outline] {
  chars = plain(cell.char)
  range_list(0, chars.size).map(i => Outline {
    char: chars[i],
    at,
    audience: cell.audience,
    starts_word: starts_word and i == 0,
  })
}

// The letters from `start` to `end` that this reader may read.
pub spec fn outlines(text: [Cell], start: Int, end: Int, reader: Reader) -> [Outline] {
  decreases end - start
  claim every each in result { start <= each.at < end and reader.can_read(each.audience) }

  if not 0 <= start < end <= text.size { return [] }
  at = end - 1
  before = outlines(text, start, at, reader)
  if not reader.can_read(text[at].audience) { return before }
  before
    + cell_outlines(text[at], at, not continues_word(kind_before(text, at), kind_of(text[at].char)))
}

// The kind of letter that the cell at `at` would carry on from.
spec fn kind_before(text: [Cell], at: Int) -> Kind {
  if 0 < at < text.size and text[at - 1].audience == text[at].audience {
    kind_ending(text, at)
  } else {
    :separator
  }
}

// The kind of letter that the first `count` cells end with, looking past any accents.
spec fn kind_ending(text: [Cell], count: Int) -> Kind {
  decreases count

  if not 0 < count <= text.size { return :separator }
  last = text[count - 1]
  if kind_of(last.char) is not :accent {
    return if plain(last.char).size == 0 { :separator } else { kind_of(last.char) }
  }

  if count > 1 and text[count - 2].audience == last.audience {
    kind_ending(text, count - 1)
  } else {
    :separator
  }
}

proof fn outlines_spell(text: [Cell], start: Int, end: Int, reader: Reader) {
  decreases end - start
  claim outlines(text, start, end, reader).map(each => each.char)
    == spelling(seen_chars(text, start, end, reader))

  if start < end { outlines_spell(text, start, end - 1, reader) }
}

proof fn panel_sees_all(text: [Cell], end: Int) {
  require 0 <= end <= text.size
  claim seen_chars(text, 0, end, :panel) == text[..end].map(cell => cell.char)

  if end > 0 { panel_sees_all(text, end - 1) }
}

proof fn outlines_join(text: [Cell], start: Int, middle: Int, end: Int, reader: Reader) {
  require 0 <= start <= middle <= end <= text.size
  decreases end - middle
  claim outlines(text, start, end, reader)
    == outlines(text, start, middle, reader) + outlines(text, middle, end, reader)

  if middle < end { outlines_join(text, start, middle, end - 1, reader) }
}

pub proof fn seen_outlines(text: [Cell], start: Int, end: Int, reader: Reader) {
  decreases end - start
  claim outlines(text, start, end, reader)
    == outlines(text, start, end, :panel).filter(each => reader.can_read(each.audience))

  if start < end { seen_outlines(text, start, end - 1, reader) }
}

// The first letter that a reader sees after an edge starts a word, whatever is hidden between them.
proof fn word_starts_after_edge(text: [Cell], edge: Int, end: Int, reader: Reader) {
  require 0 <= edge <= end <= text.size and is_word_edge(text, edge)
  decreases end - edge
  claim if outlines(text, edge, end, reader).size > 0 {
    outlines(text, edge, end, reader)[0].starts_word
  } else {
    end == text.size
      or not reader.can_read(text[end].audience)
      or kind_of(text[end].char) is :separator
      or kind_before(text, end) is :separator
  }

  if edge < end { word_starts_after_edge(text, edge, end - 1, reader) }
}

// True if what `reader` sees of `span` is the term, in any case and with any spacing, accents and
// punctuation. A name of four letters or more may run on.
pub spec fn is_written(term: Term, text: [Cell], span: Span, reader: Reader) -> Bool {
  span.end <= text.size
    and spelling(seen_chars(text, span.start, span.end, reader))
      == spelling(term.text.trim_suffix(".00").chars.remaining())
    and is_word_edge(text, span.start)
    and (is_word_edge(text, span.end)
      or (term.key.size >= 4 and term.key[term.key.size - 1] is not '0'..='9'))
}

pub proof fn written_term_occurs(
  term: Term,
  text: [Cell],
  span: Span,
  reader: Reader,
  letters: [Letter],
) {
  require is_written(term, text, span, reader)
  require letters.map(letter => outline(letter)) == outlines(text, 0, text.size, reader)

  spec at = outlines(text, 0, span.start, reader).size
  spec inside = outlines(text, span.start, span.end, reader)
  claim occurs(term, letters, at) and inside.size == term.key.size
  claim every i, each in inside { outline(letters[at + i]) == each }

  // The letters are those before the span, then the term's, and then the rest.
  outlines_join(text, 0, span.start, span.end, reader)
  outlines_join(text, 0, span.end, text.size, reader)
  outlines_spell(text, span.start, span.end, reader)

  // The term starts a word, and so does what follows it, unless it may run on.
  word_starts_after_edge(text, span.start, span.end, reader)
  if is_word_edge(text, span.end) { word_starts_after_edge(text, span.end, text.size, reader) }
}

// Some of what `viewer` sees of `span` is a letter or a digit that `reader` sees too.
pub proof fn sees_a_letter(text: [Cell], span: Span, viewer: Reader, reader: Reader) {
  require viewer is :panel or viewer == reader
  require spelling(seen_chars(text, span.start, span.end, reader)).size > 0
  claim any each in outlines(text, span.start, span.end, viewer) { reader.can_read(each.audience) }

  outlines_spell(text, span.start, span.end, reader)
  seen_outlines(text, span.start, span.end, reader)
}
