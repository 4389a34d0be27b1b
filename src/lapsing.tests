// What an exception covers, and the changes to a report that end one.
import ./cells { Cell, Span, marked, text_of }
import ./export { is_clear }
import ./flags { flags_of }
import ./new_text { typing_audience }
import ./report { Report }
import ./samples { acme, birch, open_flags, parse, report_on, sample }

// Returns a report in which the first flag is allowed for Birch.
fn with_exception(markup: Str) -> Report {
  var report = sample(markup)
  report.allow(flags_of(report)[0].exposure(:bidder(birch)), "The winner is named.")
  report
}

fn type_over(edit report: Report, span: Span, text: Str) {
  report = report.replaced(span, marked(text, typing_audience(report.cells, span, none)))
}

test "an exception covers one place and one reader, and needs a reason" {
  var report = with_exception("Acme, Acme")
  expect open_flags(report) == ["Acme: public", "Acme: public Birch"]
  expect report.allow(flags_of(report)[1].exposure(:public), " ") fails :no_reason
  report.withdraw(flags_of(report)[0].exposure(:bidder(birch)))
  expect open_flags(report) == ["Acme: public Birch", "Acme: public Birch"]
}

test "an exception follows its text, and doesn't pass to text that takes its place" {
  var report = with_exception("Acme won.")
  type_over(edit report, Span.at(0), "Acme and ")
  expect open_flags(report) == ["Acme: public Birch", "Acme: public"]
  type_over(edit report, Span { start: 0, end: 9 }, "")
  expect open_flags(report) == ["Acme: public"]
  type_over(edit report, Span { start: 3, end: 4 }, "e")
  expect open_flags(report) == ["Acme: public Birch"]
}

test "an exception for a partly hidden term lapses when the rest is revealed" {
  var report = with_exception("£1,<P>250,000")
  report.mark(Span { start: 0, end: 3 }, :public)
  expect open_flags(report) == ["1,250,000: public"]
  report.mark(Span { start: 0, end: 10 }, :public)
  expect open_flags(report) == ["1,250,000: public Birch"]
}

test "an exception lapses when its words are marked differently, or hidden and shown again" {
  var report = with_exception("Acme won.")
  report.restrict(Span { start: 3, end: 9 }, [:public], each(:panel, :bidder(birch)))
  report.mark(Span { start: 0, end: 9 }, :public)
  expect open_flags(report) == ["Acme: public Birch"]
}

test "an exception ends with its term or its reader" {
  var report = with_exception("£1,250,000")
  if each(true, false) { report.remove_term(0, 0) } else { report.remove_bidder(each(0, 1)) }
  expect report.exceptions.is_empty()
}

test "an exception outlasts changes to other words, other terms and other bidders" {
  var report = with_exception("Acme won.")
  exceptions = copy report.exceptions
  report.mark(Span { start: 4, end: 9 }, :panel)
  report.remove_term(0, 0)
  report.rename_bidder(each(0, 1), "Apex")
  _ = report.add_bidder("Cedar")
  expect report.exceptions == exceptions and open_flags(report) == ["Acme: public Cedar"]
}

type Change = write(Bool) | mark(Bool) | restrict

fn apply(edit report: Report, change: Change, span: Span) {
  match change {
    :write(is_deletion) => type_over(edit report, span, if is_deletion { "" } else { " " })
    :mark(is_public) => report.mark(span, if is_public { :public } else { :panel })
    :restrict => report.restrict(span, [:public], :bidder(acme))
  }
}

// Returns a report in which Acme lists `listed`, and has an exception where `word` begins.
fn allowing(listed: Str, word: Str) -> Report {
  var report = report_on(
    [["Apex", text_of(parse(listed).filter(cell => cell.audience is :public))], ["Birch"]],
    "a {word}",
  )
  report.allow(flags_of(report)[0].exposure(:bidder(birch)), "Agreed")
  report
}

// `rest` is what's left of the word that the name begins.
table RunOn   | name_text: Str | rest: Str           | next: Str {
  letter      | "Capita"       | "l"                 | " costs"
  address     | "acme"         | "roofing"           | ".com"
  capitals    | "ACME"         | "RS"                | "2"
  accents     | "Cafe\u{301}"  | "te\u{301}e\u{301}" | ""
  cyrillic    | "Строй"        | "ка"                | " и"
  hidden_note | "Ac<P>x</>me"  | "s"                 | "<P>s"
  whole_word  | "Acme"         | ""                  | " won"
  next_word   | "Acme"         | ""                  | "Ltd"
  other_mark  | "Acme"         | ""                  | "<P>s"
}

test "an exception for a name lapses just when one for its whole word would" (
  word: RunOn,
  change: Change,
) {
  text = word.name_text + word.rest + word.next
  for_name = allowing(word.name_text, text)
  for_word = allowing(word.name_text + word.rest, text)
  for end in 0..=for_name.cells.size {
    for start in 0..=end {
      var one = copy for_name, other = copy for_word
      apply(edit one, change, Span { start, end })
      apply(edit other, change, Span { start, end })
      expect one.exceptions.size == other.exceptions.size
      if start >= 2 + parse(word.name_text + word.rest).size { expect one.exceptions.size == 1 }
    }
  }
}

test "an exception for a short name or a figure outlasts a slip just after it" {
  (listed, slip) = each(("BT", "s"), ("£90,000", "0"))
  var report = allowing(listed, listed)
  end = report.cells.size
  type_over(edit report, Span.at(end), slip)
  type_over(edit report, Span { start: end, end: end + 1 }, "")
  expect is_clear(report, report.bidder(birch))
}

// What may come before and after the figure "950". `rest` is the part that's in the same number.
table Lead | text: Str | rest: Str {
  sign     | "£"       | ""
  millions | "£"       | "1,"
  decimal  | ""        | "20.1,"
  list     | "1, "     | ""
  word     | "a,"      | ""
  hidden   | ""        | "<P>1,</>"
  own      | "£"       | "<1>1</>"
  arabic   | ""        | "١,"
}

table Trail | rest: Str   | text: Str {
  closed    | ""          | ""
  thousands | ",000"      | " net"
  pence     | ",000.50"   | "."
  sentence  | ""          | ". 5"
  doubled   | ".5"        | "..5"
  hidden    | "<P>0</>,0" | "k"
}

// A slow model of where the numbers are in a text. A number is a run of digits, with any comma or
// point that's between two of them.
fn numbers_in(text: [Cell]) -> List<Span> {
  is_digit = [false] + text.map(cell => cell.char is '0'..='9' | '١') + [false]
  var numbers = List<Span>()
  for at, cell in text {
    if not (is_digit[at + 1] or (cell.char is ',' | '.' and is_digit[at] and is_digit[at + 2])) {
      continue
    }

    start = if numbers.last()?.end == at { numbers.pop()?.start else at } else { at }
    numbers.push(Span { start, end: at + 1 })
  }

  numbers
}

test "an exception for a figure lasts just while its whole number is as it was" {
  (lead, trail) = (each(Lead.all), each(Trail.all))
  report = allowing("£950", "{lead.text}{lead.rest}950{trail.rest}{trail.text}")
  start = 2 + parse(lead.text).size
  number = Span { start, end: start + parse("{lead.rest}950{trail.rest}").size }
  expect numbers_in(report.cells).has(number)
  for to in 0..=report.cells.size {
    for from in 0..=to {
      span = Span { start: from, end: to }
      is_outside = to <= number.start or number.end <= from
      var remarked = copy report
      remarked.mark(span, :bidder(acme))
      expect remarked.exceptions.is_empty() == not (is_outside or span.is_empty())

      for typed in ["", " ", ".", "2,", ",2"] {
        var edited = copy report
        type_over(edit edited, span, typed)

        // A digit that's run into a figure on its own leaves nothing to flag. That's tested above.
        if is_outside and number.end == start + 3 and flags_of(edited).is_empty() { continue }
        shift = if to <= number.start { typed.size - (to - from) } else { 0 }
        is_as_it_was = is_outside and numbers_in(edited.cells).any(now => {
          now.start == number.start + shift and now.end == number.end + shift
        })

        expect edited.exceptions.is_empty() == not is_as_it_was
      }
    }
  }
}
