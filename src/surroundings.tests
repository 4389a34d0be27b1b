import ./cells { text_of }
import ./samples { Mark, parse }

// Returns the text that an exception is for, and the text that Ctrl-D hides.
fn reaches(before: Str, term: Str, after: Str) -> (Text, Text) {
  text = parse(before + term + after)
  flagged = Span { start: parse(before).size, end: parse(before + term).size }
  (excepted, hidden) = (excepted_text(text, flagged), text_to_hide(text, flagged))
  (text_of(text[excepted.start..excepted.end]), text_of(text[hidden.start..hidden.end]))
}

test "both take the rest of a long name's word, and the rest of a figure's number" {
  expect reaches("x@", "acme", "roofing.com") == ("acmeroofing", "acmeroofing")
  expect reaches("£1,", "250,000", ".50 net") == ("1,250,000.50", "1,250,000.50")
  expect reaches("Code 1,", "7 Seas", "ons now") == ("1,7 Seasons", "1,7 Seasons")
}

test "only Ctrl-D takes whatever else is joined to the term" {
  expect reaches("my", "Acme", "Ltd") == ("Acme", "myAcmeLtd")
  expect reaches("", "Acme", "<P>s") == ("Acme", "Acmes")
  expect reaches("", "BT", "s") == ("BT", "BTs")
  expect reaches("GBP", "90,000", "pa") == ("90,000", "GBP90,000pa")
  expect reaches("£", "950", "0") == ("950", "9500")
  expect reaches("評価は", "三菱", "が高い。次へ") == ("三菱", "評価は三菱が高い")
}

table Scrap | text: Str {
  name      | "Acme"
  letter    | "s"
  accent    | "\u{301}"
  digit     | "7"
  comma     | ","
  space     | " "
}

test "Ctrl-D reaches at least as far as an exception" (scraps: List<(Scrap, Mark)>) {
  text = parse(scraps.first_items(8).map(((scrap, mark)) => mark.tag + scrap.text).join(""))
  for end in 1..=text.size {
    for start in 0..end {
      span = Span { start, end }
      expect text_to_hide(text, span).encloses(excepted_text(text, span))
    }
  }
}
