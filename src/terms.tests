import ./samples { parse }

fn is_found(listed: Str, markup: Str) -> Bool {
  term = Term.of(listed) else panic("the term has no letters")
  letters = letters_of(parse(markup))
  for at in 0..letters.size {
    if term.is_at(letters, at) { return true }
  }

  false
}

test "a term needs a letter or a digit" { expect Term.of(each("", "  ", "£", "--")) is none }

test "a name is found whatever its case, spacing and punctuation" {
  expect is_found("Acme Ltd", each("ACME LTD.", "(acme\n  ltd)", "AcmeLtd", "A.C.M.E. Ltd's bid"))
  expect is_found("O'Neil", each("O’Neil", "Oʼneil", "ONEIL"))
}

test "a name is found whatever its accents, ligatures and invisible characters" {
  expect is_found("Café Griffin", each("cafe griffin", "Cafe\u{301} Griﬃn", "Ca\u{ad}fé Griffin"))
  expect is_found("Straße", "STRASSE") and is_found("Ørsted", "Orsted")
  expect is_found("BT", each("ＢＴ", "BT™", "BT²"))
}

test "a name is found whether its accents are joined to their letters or not" {
  expect is_found(each("Строй", "Строи\u{306}"), each("ООО Строй", "ООО СТРОИ\u{306}"))
}

test "a longer name may begin a word, but a short one has to be a word" {
  expect is_found("Acme", each("bids@acmeroofing.com", "the Acmes"))
  expect not is_found("Ace", each("place", "acetate", "a certain"))
  expect not is_found("Kier", "riskier")
}

test "a name is found in a script that has no spaces" {
  expect is_found("三菱", "評価は三菱が高い")
}

test "the edge of a passage is the edge of a word" { expect is_found("Ace", "<P>pl</>ace<P>s") }

test "a figure is found however it's grouped" {
  expect is_found(
    each("£1,250,000", "1250000", "£1,250,000.00"),
    each("£1,250,000.", "1 250 000", "GBP1250000", "1,250,000.00"),
  )
}

test "a figure is found in the digits of any script" {
  expect is_found("1,250", each("١٢٥٠", "१,२५०", "１２５０"))
}

test "a figure isn't found inside another" {
  expect not is_found("1,250", each("£11,250", "12500", "1,25"))
}

test "any term is found where it's written as it was listed" (text: Text) {
  term = Term.of(text) else return
  expect term.is_at(letters_of(marked("a {text} b", :public)), 1)
}

// The proofs take Unicode's tables as they are, so this goes through every script that has case or
// accents.
test "every letter is compared alike in either case, and with its accents apart" {
  for code in 0..0x20000 {
    char = Char.of(u32(code)) else continue
    text = "{char}"
    if kind_of(char) is :lower | :upper | :digit {
      expect not key_of(text).is_empty()
      expect key_of(unicode.lower(text)) == key_of(text)
        and key_of(unicode.upper(text)) == key_of(text)
    }

    if kind_of(char) is not :separator and unicode.nfd(text) != text {
      expect key_of(unicode.nfd(text)) == key_of(text)
    }
  }
}
