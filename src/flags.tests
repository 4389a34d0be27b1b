import ./cells { text_of }
import ./export { is_clear }
import ./report_json
import ./samples { acme, birch, open_flags, report_on, sample }

test "a term is flagged for each wrong reader, and never for its owner or the panel" {
  expect open_flags(sample("Birch beat Acme.")) == ["Birch: public Acme", "Acme: public Birch"]
  expect open_flags(sample("<1>Acme bid £1,250,000")) == ["Acme: Birch", "1,250,000: Birch"]
  expect open_flags(sample("<0>Acme bid £1,250,000. <P>Birch bid more.")) == []
}

test "a term that's only partly hidden is flagged" {
  expect open_flags(sample("<P>£1</>,250,000")) == ["1,250,000: public Birch"]
  expect open_flags(sample("<P>Project</> <1>Oak")) == []
}

test "a term with a hidden note in its middle is flagged" {
  expect open_flags(sample("<0>Project <P>(sic) <0>Oak")) == ["Project (sic) Oak: Acme"]
}

test "a term that two bidders list is flagged for both" {
  var report = sample("<0>Project Oak<P>. <1>Project Oak")
  report.add_term(0, "Project Oak")
  expect open_flags(report) == ["Project Oak: Acme", "Project Oak: Birch"]
}

test "restricting a flagged term to its owner clears the flag, and reveals nothing" {
  var report = sample("£1,<1>250<P>,000")
  flag = flags_of(report)[0]
  report.restrict(flag.span, flag.open, :bidder(acme))
  expect open_flags(report) == [] and samples.markup_of(report.cells) == "£<0>1,<P>250,000</>"
}

// Returns whether a report with this text can go to Birch, if Acme lists this term.
fn goes_out(listed: Str, text: Str) -> Bool {
  report = report_on([["Acme", listed], ["Birch"]], text)
  is_cleared = is_clear(report, report.bidder(birch))
  expect is_cleared == (open_count(flags_of(report), :bidder(birch)) == 0)
  is_cleared
}

test "figures aren't compared as numbers" { expect not goes_out("£250,000", "£1,250,000") }

table Currency | text: Str {
  unnamed      | ""
  pound        | "£"
  dollar       | "$"
  euro         | "€"
  yen          | "¥"
  gbp          | "GBP"
  eur          | "eur"
  usd          | "USD"
}

table Gap  | text: Str {
  closed   | ""
  space    | " "
  spaces   | "  "
  no_break | "\u{a0}"
}

table Decimals | text: Str {
  whole        | ""
  zeros        | ".00"
  pence        | ".50"
  long         | ".1234"
}

type Amount = Int where 0 <= it <= 99_000_000

data Price {
  amount: Amount,
  has_commas: Bool,
  decimals: Decimals,
  currency: Currency,
  gap: Gap,
  is_currency_first: Bool,
}

fn Price.text(self) -> Text {
  number = "{if @has_commas { @amount.with_commas() } else { "{@amount}" }}{@decimals.text}"
  parts: List<Str> = [@currency.text, @gap.text, number]
  (if @is_currency_first { parts } else { parts.reversed() }).join("")
}

fn Price.is_sum(self) -> Bool {
  @amount >= 1000 and (@has_commas or @currency is not :unnamed)
}

test "a number in a term holds a copy back by itself just when it's a sum" (
  prices: [Price; 2],
  amount: Amount,
) {
  listed = "from {prices[0].text()} to {prices[1].text()} a year"
  for written in [prices[0].amount, prices[1].amount, amount, 1234] {
    is_secret = prices.any(price => price.is_sum() and price.amount == written)
    expect goes_out(listed, "It bid {written}.") == not is_secret
    if is_secret {
      expect not goes_out(listed, "It bid £{written.with_commas()}.75.")
    }
  }
}

test "a price that's written as it was listed is one flag, however it's marked" (
  price: Price,
  marks: [Bool; 3],
) {
  listed = "up to {price.text()} a year"
  tags = marks.map(is_hidden => if is_hidden { "<P>" } else { "</>" })
  var report = report_on(
    [["Acme", listed], ["Birch"]],
    "up {tags[0]}to {tags[1]}{price.text()}{tags[2]} a year",
  )
  flags = flags_of(report)
  expect flags.map(flag => flag.span) == [Span { start: 0, end: report.cells.size }]
  report.allow(flags[0].exposure(:bidder(birch)), "Agreed")
  expect is_clear(report, report.bidder(birch))
}

test "a sum is one flag, however many of a firm's terms have it" {
  firm: List<Text> = ["Acme", "GBP 90,000", "£90,000 a year", each("90,000.00 €", "£90,000")]
  expect open_flags(report_on([firm, ["Birch"]], "£90,000")) == ["90,000: public Birch"]
}

test "a sum is flagged inside another firm's term, and beside its own" {
  report = report_on([["Acme", "GBP 90,000"], ["Birch", "£90,000.50"]], "£90,000.50, £90,000")
  expect open_flags(report) == [
    "90,000: public Birch",
    "90,000.50: public Acme",
    "90,000: public Birch",
    "90,000: public Acme",
  ]
}

test "a price with a hidden note before its pence is one flag for the reader who sees the rest" {
  report = report_on([["Acme", "£90,000.50"], ["Birch"]], "£90,000<P> or so</>.50")
  expect open_flags(report) == ["90,000 or so.50: public Birch"]
}

table Surname | text: Str {
  plain       | "Webb"
  initial     | "Q"
  inside      | "Sandy"
  begins      | "Anderson"
  ends        | "Holland"
}

table Joiner | text: Str | as_and: Str | as_sign: Str {
  space      | " "       | " "         | " "
  sign       | " & "     | " and "     | " & "
  tight      | "&"       | " and "     | "&"
  word       | " and "   | " and "     | " & "
  capitals   | " AND "   | " and "     | "&"
}

test "a name holds a copy back whichever way its parts are joined, and is one flag" (
  parts: List<(Joiner, Surname)>,
) {
  rest = parts.first_items(4)
  listed = "Hale{rest.map(((joiner, name)) => joiner.text + name.text).join("")}"
  with_and = "Hale{rest.map(((joiner, name)) => joiner.as_and + name.text).join("")}"
  with_sign = "Hale{rest.map(((joiner, name)) => joiner.as_sign + name.text).join("")}"
  for written in [listed, with_and, with_sign] {
    expect not goes_out(listed, "Then {written} bid.")
    expect open_flags(report_on([[listed], ["Birch"]], written)) == ["{written}: public Birch"]
  }
}

test "a name that's listed both ways is one flag" {
  report =
    report_on([["Hale & Webb", "Hale and Webb"], ["Birch"]], each("Hale & Webb", "Hale and Webb"))
  expect flags_of(report).map(flag => flag.term) == [text_of(report.cells)]
}

test "a term's other forms aren't lost to a term with the same letters" {
  var report = report_on([["Hale & Webb", "£125,050"], ["Birch"]], "Hale and Webb bid £1,250.")
  report.rename_bidder(0, "Hale + Webb")
  report.add_term(0, "£1,250.50") catch _ {}
  expect open_flags(report) == ["Hale and Webb: public Birch", "1,250: public Birch"]
}

table Lookalike | text: Str {
  sign          | "Hale & Webb"
  plus          | "Hale + Webb"
  word          | "Hale and Webb"
  bare          | "8200 a year"
  sum           | "£8200 a year"
  pence         | "£1,250.50"
  pounds        | "£125,050"
}

test "whatever else a firm lists or is called, each entry holds back all that it would alone" (
  entries: List<(Lookalike, Bool)>,
) {
  written = ["Hale and Webb", "Hale & Webb", "8200", "1,250", "125,050"]
  var report = report_on([["Acme"], ["Birch"]], written.join("; "))
  for (entry, is_name) in entries.first_items(6) {
    if is_name {
      report.rename_bidder(0, entry.text)
    } else {
      report.add_term(0, entry.text) catch :already_listed {}
    }
  }

  flagged = open_flags(report_json.reopened(report))
  for (entry, _) in entries.first_items(6) {
    for text in written {
      expect goes_out(entry.text, text) or flagged.any(flag => flag.starts_with(text))
    }
  }
}
