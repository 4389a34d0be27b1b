// Criteria, the scores that are given for them, and what those add up to.
import big { Integer }
import unicode

// A weight in per cent, or a top score.
pub type Whole = Int where 1 <= it <= 100

pub type Points = Decimal(2)
pub type Score = Points where 0 <= it <= 100

// A name is a cell of a table, so it has nothing that could start a new row.
pub type Name = Text where is_name(it)

pub data Criterion { name: Name, weight: Whole, top: Whole }

// `scores` has one for each criterion, which is none while it's blank.
pub data Tender { scores: List<Score?>, is_excluded: Bool }

pub table BadEntry | message: Str {
  name             | "A criterion needs a name, on one line and without tabs."
  weight           | "A weight is a whole number from 1 to 100."
  top              | "A top score is a whole number from 1 to 100."
  not_a_number     | "A score is a number, such as 7 or 7.25, or is left blank."
  negative         | "A score can't be below 0."
  decimals         | "A score can have two decimals at most."
  above_top        | "A score can't be above its criterion's top score."
  below_score      | "A top score can't be below a score that's already given."
}

fn is_name(text: Str) -> Bool {
  not unicode.trim(text).is_empty()
    and not text.chars.any(
      char => char is '\u{0}'..='\u{1f}' | '\u{7f}'..='\u{9f}' | '\u{2028}' | '\u{2029}'
    )
}

// Takes each part as it was typed.
pub fn Criterion.read(name: Str, weight: Str, top: Str) -> Criterion {
  Criterion {
    name: Name.of(unicode.trim(name)) else fail BadEntry.name,
    weight: read_whole(unicode.trim(weight).trim_suffix("%")) else fail BadEntry.weight,
    top: read_whole(top) else fail BadEntry.top,
  }
}

fn read_whole(typed: Str) -> Whole? { Whole.of(try unicode.trim(typed).parse_digits(10)) }

// Returns none for a blank.
pub fn read_score(typed: Str) -> Score? {
  text = unicode.trim(typed)
  if text.is_empty() { return none }
  (whole, after_point) = text.trim_prefix("-").cut('.')
  decimals = after_point else ""
  digits = whole + decimals
  if digits.is_empty() or not digits.bytes.all(byte => byte.is_digit()) {
    fail BadEntry.not_a_number
  }

  if text.starts_with("-") { fail BadEntry.negative }
  if decimals.size > 2 { fail BadEntry.decimals }
  points = Points.read(text) else fail BadEntry.above_top
  score = Score.of(points) else fail BadEntry.above_top
  score
}

pub fn score_text(score: Score?) -> Text {
  score.map(given => given.text().without_trailing_zeros()) else ""
}

// Adds up score ÷ top score × weight, and rounds only at the end. A blank adds nothing. The sum is
// kept as a fraction, whose denominator can outgrow even an i128.
pub fn total(criteria: [Criterion], scores: [Score?]) -> Points {
  require scores.size == criteria.size

  // It's the nearest hundredth to the exact sum, and a half goes up.
  spec exact = exact_total(criteria, scores, criteria.size)
  claim (2 * result.units - 1) * exact.denominator <= 2 * exact.hundredths
    and 2 * exact.hundredths < (2 * result.units + 1) * exact.denominator

  var hundredths = Integer.from_int(0), denominator = Integer.from_int(1)
  for at, criterion in criteria {
    invariant hundredths.value() == exact_total(criteria, scores, at).hundredths
    invariant denominator.value() == exact_total(criteria, scores, at).denominator

    score = scores[at] else continue
    share = denominator.mul_int(score.units * criterion.weight)
    hundredths = hundredths.mul_int(criterion.top).add(share)
    denominator = denominator.mul_int(criterion.top)
  }

  rounded = hundredths.div_rounded(denominator, :half_up) else panic("no top score is 0")
  Points.units(rounded.to_int() else panic("no criterion adds more than 10,000 points"))
}

spec data Fraction { hundredths: Int, denominator: Int }

// The sum over the first `count` criteria.
spec fn exact_total(criteria: [Criterion], scores: [Score?], count: Int) -> Fraction {
  decreases count
  claim result.hundredths >= 0 and result.denominator > 0

  if not 0 < count <= min(criteria.size, scores.size) {
    return Fraction { hundredths: 0, denominator: 1 }
  }

  sum = exact_total(criteria, scores, count - 1)
  score = scores[count - 1] else return sum
  criterion = criteria[count - 1]
  Fraction {
    hundredths: sum.hundredths * criterion.top + sum.denominator * (score.units * criterion.weight),
    denominator: sum.denominator * criterion.top,
  }
}
