import ./cells { text_of }
import ./export { is_clear }
import ./report_json
import ./samples { acme, birch, parse, report_on, sample }

// Lists each open flag's text, and who could see it.
fn open_flags(report: Report) -> List<Text> {
  flags_of(report).filter(flag => flag.is_open()).map(flag => {
    names = flag.open.map(reader => {
      if reader is :bidder(id) { report.bidder(id).name.text } else { Text("public") }
    })

    "{text_of(report.cells[flag.span.start..flag.span.end])}: {names.join(" ")}"
  })
}

// Returns a report in which the first flag is allowed for Birch.
fn with_exception(markup: Str) -> Report {
  var report = sample(markup)
  report.allow(flags_of(report)[0].exposure(:bidder(birch)), "The winner is named.")
  report
}

test "a term is flagged for each wrong reader, and never for its owner or the panel" {
  expect open_flags(sample("Birch beat Acme.")) == ["Birch: public Acme", "Acme: public Birch"]
  expect open_flags(sample("<1>Acme bid £1,250,000")) == ["Acme: Birch", "1,250,000: Birch"]
  expect open_flags(sample("<0>Acme bid £1,250,000. <P>Birch bid more.")) == []
}

test "a term that's only partly hidden is flagged" {
  expect open_flags(sample("<P>£1</>,250,000")) == ["1,250,000: public Birch"]
  expect open_flags(sample("<P>Project</> <1>Oak")) == []
}

test "a term with a hidden note in its middle is flagged" {
  expect open_flags(sample("<0>Project <P>(sic) <0>Oak")) == ["Project (sic) Oak: Acme"]
}

test "a term that two bidders list is flagged for both" {
  var report = sample("<0>Project Oak<P>. <1>Project Oak")
  report.add_term(0, "Project Oak")
  expect open_flags(report) == ["Project Oak: Acme", "Project Oak: Birch"]
}

test "an exception covers one place and one reader, and needs a reason" {
  var report = with_exception("Acme, Acme")
  expect open_flags(report) == ["Acme: public", "Acme: public Birch"]
  expect report.allow(flags_of(report)[1].exposure(:public), " ") fails :no_reason
  report.withdraw(flags_of(report)[0].exposure(:bidder(birch)))
  expect open_flags(report) == ["Acme: public Birch", "Acme: public Birch"]
}

test "an exception follows its text, and doesn't pass to text that takes its place" {
  var report = with_exception("Acme won.")
  report.write(Span.at(0), parse("Acme and "))
  expect open_flags(report) == ["Acme: public Birch", "Acme: public"]
  report.write(Span { start: 0, end: 9 }, [])
  expect open_flags(report) == ["Acme: public"]
  report.write(Span { start: 3, end: 4 }, parse("e"))
  expect open_flags(report) == ["Acme: public Birch"]
}

test "an exception for a partly hidden term lapses when the rest is revealed" {
  var report = with_exception("£1,<P>250,000")
  report.mark(Span { start: 0, end: 3 }, :public)
  expect open_flags(report) == ["1,250,000: public"]
  report.mark(Span { start: 0, end: 10 }, :public)
  expect open_flags(report) == ["1,250,000: public Birch"]
}

test "an exception ends with its term or its reader" {
  var report = with_exception("£1,250,000")
  if each(true, false) { report.remove_term(0, 0) } else { report.remove_bidder(each(0, 1)) }
  expect report.exceptions.is_empty()
}

test "restricting a flagged term to its owner clears the flag, and reveals nothing" {
  var report = sample("£1,<1>250<P>,000")
  flag = flags_of(report)[0]
  report.restrict(flag.span, flag.open, :bidder(acme))
  expect open_flags(report) == [] and samples.markup_of(report.cells) == "£<0>1,<P>250,000</>"
}

test "an exception lapses when its words are marked differently, or hidden and shown again" {
  var report = with_exception("Acme won.")
  report.restrict(Span { start: 3, end: 9 }, [:public], each(:panel, :bidder(birch)))
  report.mark(Span { start: 0, end: 9 }, :public)
  expect open_flags(report) == ["Acme: public Birch"]
}

test "an exception outlasts changes to other words, other terms and other bidders" {
  var report = with_exception("Acme won.")
  exceptions = copy report.exceptions
  report.mark(Span { start: 4, end: 9 }, :panel)
  report.remove_term(0, 0)
  report.rename_bidder(each(0, 1), "Apex")
  _ = report.add_bidder("Cedar")
  expect report.exceptions == exceptions and open_flags(report) == ["Acme: public Cedar"]
}

// Returns whether a report with this text can go to Birch, if Acme lists this term.
fn goes_out(listed: Str, text: Str) -> Bool {
  report = report_on([["Acme", listed], ["Birch"]], text)
  is_cleared = is_clear(report, report.bidder(birch))
  expect is_cleared == (open_count(flags_of(report), :bidder(birch)) == 0)
  is_cleared
}

table Currency | text: Str {
  unnamed      | ""
  pound        | "£"
  dollar       | "$"
  euro         | "€"
  yen          | "¥"
  gbp          | "GBP"
  eur          | "eur"
  usd          | "USD"
}

table Gap  | text: Str {
  closed   | ""
  space    | " "
  spaces   | "  "
  no_break | "\u{a0}"
}

table Decimals | text: Str {
  whole        | ""
  zeros        | ".00"
  pence        | ".50"
  long         | ".1234"
}

type Amount = Int where 0 <= it <= 99_000_000

data Price {
  amount: Amount,
  has_commas: Bool,
  decimals: Decimals,
  currency: Currency,
  gap: Gap,
  is_currency_first: Bool,
}

fn Price.text(self) -> Text {
  number = "{if @has_commas { @amount.with_commas() } else { "{@amount}" }}{@decimals.text}"
  parts: List<Str> = [@currency.text, @gap.text, number]
  (if @is_currency_first { parts } else { parts.reversed() }).join("")
}

fn Price.is_sum(self) -> Bool {
  @amount >= 1000 and (@has_commas or @currency is not :unnamed)
}

test "a number in a term holds a copy back by itself just when it's a sum" (
  prices: [Price; 2],
  amount: Amount,
) {
  listed = "from {prices[0].text()} to {prices[1].text()} a year"
  for written in [prices[0].amount, prices[1].amount, amount, 1234] {
    is_secret = prices.any(price => price.is_sum() and price.amount == written)
    expect goes_out(listed, "It bid {written}.") == not is_secret
    if is_secret {
      expect not goes_out(listed, "It bid £{written.with_commas()}.75.")
    }
  }
}

test "a price that's written as it was listed is one flag, however it's marked" (
  price: Price,
  marks: [Bool; 3],
) {
  listed = "up to {price.text()} a year"
  tags = marks.map(is_hidden => if is_hidden { "<P>" } else { "</>" })
  var report = report_on(
    [["Acme", listed], ["Birch"]],
    "up {tags[0]}to {tags[1]}{price.text()}{tags[2]} a year",
  )
  flags = flags_of(report)
  expect flags.map(flag => flag.span) == [Span { start: 0, end: report.cells.size }]
  report.allow(flags[0].exposure(:bidder(birch)), "Agreed")
  expect is_clear(report, report.bidder(birch))
}

test "a sum is one flag, however many of a firm's terms have it" {
  firm: List<Text> = ["Acme", "GBP 90,000", "£90,000 a year", each("90,000.00 €", "£90,000")]
  expect open_flags(report_on([firm, ["Birch"]], "£90,000")) == ["90,000: public Birch"]
}

test "a sum is flagged inside another firm's term, and beside its own" {
  report = report_on([["Acme", "GBP 90,000"], ["Birch", "£90,000.50"]], "£90,000.50, £90,000")
  expect open_flags(report) == [
    "90,000: public Birch",
    "90,000.50: public Acme",
    "90,000: public Birch",
    "90,000: public Acme",
  ]
}

test "a price with a hidden note before its pence is one flag for the reader who sees the rest" {
  report = report_on([["Acme", "£90,000.50"], ["Birch"]], "£90,000<P> or so</>.50")
  expect open_flags(report) == ["90,000 or so.50: public Birch"]
}

test "figures aren't compared as numbers" { expect not goes_out("£250,000", "£1,250,000") }

table Surname | text: Str {
  plain       | "Webb"
  initial     | "Q"
  inside      | "Sandy"
  begins      | "Anderson"
  ends        | "Holland"
}

table Joiner | text: Str | as_and: Str | as_sign: Str {
  space      | " "       | " "         | " "
  sign       | " & "     | " and "     | " & "
  tight      | "&"       | " and "     | "&"
  word       | " and "   | " and "     | " & "
  capitals   | " AND "   | " and "     | "&"
}

test "a name holds a copy back whichever way its parts are joined, and is one flag" (
  parts: List<(Joiner, Surname)>,
) {
  rest = parts.first_items(4)
  listed = "Hale{rest.map(((joiner, name)) => joiner.text + name.text).join("")}"
  with_and = "Hale{rest.map(((joiner, name)) => joiner.as_and + name.text).join("")}"
  with_sign = "Hale{rest.map(((joiner, name)) => joiner.as_sign + name.text).join("")}"
  for written in [listed, with_and, with_sign] {
    expect not goes_out(listed, "Then {written} bid.")
    expect open_flags(report_on([[listed], ["Birch"]], written)) == ["{written}: public Birch"]
  }
}

test "a name that's listed both ways is one flag" {
  report =
    report_on([["Hale & Webb", "Hale and Webb"], ["Birch"]], each("Hale & Webb", "Hale and Webb"))
  expect flags_of(report).map(flag => flag.term) == [text_of(report.cells)]
}

test "a term's other forms aren't lost to a term with the same letters" {
  var report = report_on([["Hale & Webb", "£125,050"], ["Birch"]], "Hale and Webb bid £1,250.")
  report.rename_bidder(0, "Hale + Webb")
  report.add_term(0, "£1,250.50") catch _ {}
  expect open_flags(report) == ["Hale and Webb: public Birch", "1,250: public Birch"]
}

table Lookalike | text: Str {
  sign          | "Hale & Webb"
  plus          | "Hale + Webb"
  word          | "Hale and Webb"
  bare          | "8200 a year"
  sum           | "£8200 a year"
  pence         | "£1,250.50"
  pounds        | "£125,050"
}

test "whatever else a firm lists or is called, each entry holds back all that it would alone" (
  entries: List<(Lookalike, Bool)>,
) {
  written = ["Hale and Webb", "Hale & Webb", "8200", "1,250", "125,050"]
  var report = report_on([["Acme"], ["Birch"]], written.join("; "))
  for (entry, is_name) in entries.first_items(6) {
    if is_name {
      report.rename_bidder(0, entry.text)
    } else {
      report.add_term(0, entry.text) catch :already_listed {}
    }
  }

  flagged = open_flags(report_json.reopened(report))
  for (entry, _) in entries.first_items(6) {
    for text in written {
      expect goes_out(entry.text, text) or flagged.any(flag => flag.starts_with(text))
    }
  }
}

// `rest` is what's left of the word that the name begins.
table RunOn   | name_text: Str | rest: Str           | next: Str {
  letter      | "Capita"       | "l"                 | " costs"
  address     | "acme"         | "roofing"           | ".com"
  capitals    | "ACME"         | "RS"                | "2"
  accents     | "Cafe\u{301}"  | "te\u{301}e\u{301}" | ""
  cyrillic    | "Строй"        | "ка"                | " и"
  hidden_note | "Ac<P>x</>me"  | "s"                 | "<P>s"
  whole_word  | "Acme"         | ""                  | " won"
  next_word   | "Acme"         | ""                  | "Ltd"
  other_mark  | "Acme"         | ""                  | "<P>s"
}

type Change = write(Bool) | mark(Bool) | restrict

fn apply(edit report: Report, change: Change, span: Span) {
  match change {
    :write(is_deletion) => report.write(span, parse(if is_deletion { "" } else { " " }))
    :mark(is_public) => report.mark(span, if is_public { :public } else { :panel })
    :restrict => report.restrict(span, [:public], :bidder(acme))
  }
}

// Returns a report in which Acme lists `listed`, and has an exception where `word` begins.
fn allowing(listed: Str, word: Str) -> Report {
  var report = report_on(
    [["Apex", text_of(parse(listed).filter(cell => cell.audience is :public))], ["Birch"]],
    "a {word}",
  )
  report.allow(flags_of(report)[0].exposure(:bidder(birch)), "Agreed")
  report
}

test "an exception for a name lapses just when one for its whole word would" (
  word: RunOn,
  change: Change,
) {
  text = word.name_text + word.rest + word.next
  for_name = allowing(word.name_text, text)
  for_word = allowing(word.name_text + word.rest, text)
  for end in 0..=for_name.cells.size {
    for start in 0..=end {
      var one = copy for_name, other = copy for_word
      apply(edit one, change, Span { start, end })
      apply(edit other, change, Span { start, end })
      expect one.exceptions.size == other.exceptions.size
      if start >= 2 + parse(word.name_text + word.rest).size { expect one.exceptions.size == 1 }
    }
  }
}

test "an exception for a short name or a figure outlasts a slip just after it" {
  (listed, slip) = each(("BT", "s"), ("£90,000", "0"))
  var report = allowing(listed, listed)
  end = report.cells.size
  report.write(Span.at(end), parse(slip))
  report.write(Span { start: end, end: end + 1 }, [])
  expect is_clear(report, report.bidder(birch))
}

// What may come before and after the figure "950". `rest` is the part that's in the same number.
table Lead | text: Str | rest: Str {
  sign     | "£"       | ""
  millions | "£"       | "1,"
  decimal  | ""        | "20.1,"
  list     | "1, "     | ""
  word     | "a,"      | ""
  hidden   | ""        | "<P>1,</>"
  own      | "£"       | "<1>1</>"
  arabic   | ""        | "١,"
}

table Trail | rest: Str   | text: Str {
  closed    | ""          | ""
  thousands | ",000"      | " net"
  pence     | ",000.50"   | "."
  sentence  | ""          | ". 5"
  doubled   | ".5"        | "..5"
  hidden    | "<P>0</>,0" | "k"
}

// A slow model of where the numbers are in a text. A number is a run of digits, with any comma or
// point that's between two of them.
fn numbers_in(text: [Cell]) -> List<Span> {
  is_digit = [false] + text.map(cell => cell.char is '0'..='9' | '١') + [false]
  var numbers = List<Span>()
  for at, cell in text {
    if not (is_digit[at + 1] or (cell.char is ',' | '.' and is_digit[at] and is_digit[at + 2])) {
      continue
    }

    start = if numbers.last()?.end == at { numbers.pop()?.start else at } else { at }
    numbers.push(Span { start, end: at + 1 })
  }

  numbers
}

test "an exception for a figure lasts just while its whole number is as it was" {
  (lead, trail) = (each(Lead.all), each(Trail.all))
  report = allowing("£950", "{lead.text}{lead.rest}950{trail.rest}{trail.text}")
  start = 2 + parse(lead.text).size
  number = Span { start, end: start + parse("{lead.rest}950{trail.rest}").size }
  expect numbers_in(report.cells).has(number)
  for to in 0..=report.cells.size {
    for from in 0..=to {
      span = Span { start: from, end: to }
      is_outside = to <= number.start or number.end <= from
      var marked = copy report
      marked.mark(span, :bidder(acme))
      expect marked.exceptions.is_empty() == not (is_outside or span.is_empty())

      for typed in ["", " ", ".", "2,", ",2"] {
        var edited = copy report
        edited.write(span, parse(typed))

        // A digit that's run into a figure on its own leaves nothing to flag. That's tested above.
        if is_outside and number.end == start + 3 and flags_of(edited).is_empty() { continue }
        shift = if to <= number.start { typed.size - (to - from) } else { 0 }
        is_as_it_was = is_outside and numbers_in(edited.cells).any(now => {
          now.start == number.start + shift and now.end == number.end + shift
        })

        expect edited.exceptions.is_empty() == not is_as_it_was
      }
    }
  }
}
