fn forms_of(listed: Str) -> List<Text> {
  other_forms(Term.of(listed) else panic("the term has no letters")).map(form => form.text)
}

test "each sum in a term is a form of it, without its decimals" {
  expect forms_of("£90,000.50, or 8200 usd") == ["90,000", "8200"]
  expect forms_of("1,000,2,000 or US$3000.") == ["1,000", "2,000", "3000"]
  expect forms_of("GBP9000 (£9,000)") == ["9000"]
}

test "a sum beside a currency may have spaces in it, or a comma for a point" {
  expect forms_of(each("EUR 90 000", "90 000,50 €")) == ["90 000"]
  expect forms_of("8200,50 €") == ["8200"] and forms_of("Lot 12 100,000") == ["100,000"]
}

test "other numbers aren't sums" {
  expect forms_of(each("£999.99", "£0.1234", "£0999 each", "0,999 m", "lots 1,2,3", "0161 496 000"))
    == []
  expect forms_of(each("ISO 9001 Europe", "Amateur 2027", "2027, £5", "2027. £5")) == []
}

test "a term isn't another form of itself" { expect forms_of(each("£9,000", "£9,000.00")) == [] }

test "any term's forms can be worked out" (text: Text) {
  term = Term.of(text) else return
  expect other_forms(term).all(form => form.key != term.key)
}

fn spellings_of(listed: Str) -> List<Text> {
  forms_of(listed).map(form => unicode.words(form).join(" "))
}

test "every & is written as and, every and as &, or both" {
  expect spellings_of("A&B & Co") == ["A and B and Co"]
  expect spellings_of("Hale and Webb & Co")
    == ["Hale and Webb and Co", "Hale Webb & Co", "Hale Webb and Co"]
}

test "only the word and is written as &" {
  expect spellings_of(each("Sandy Anderson", "Holland", "and")) == []
  expect spellings_of("HaleAndWebb") == ["Hale Webb"]
}
