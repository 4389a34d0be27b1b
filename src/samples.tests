// A short way to write marked text in tests. In "a <P>b</> <0>c</>", b is panel only, and c is for
// the bidder whose id is 0.
import ./audience { Audience, BidderId, Reader }
import ./cells { Cell, marked, text_of }
import ./flags { flags_of }
import ./redact { bar, redact }
import ./report { Report }
import ./scores { Criterion, Name, Score }
import ./sheet { Sheet }

pub const acme = BidderId(0)
pub const birch = BidderId(1)

// A mark for a test to draw, and its tag in markup.
pub table Mark | audience: Audience | tag: Str {
  public       | :public            | "</>"
  panel        | :panel             | "<P>"
  for_acme     | :bidder(acme)      | "<0>"
  for_birch    | :bidder(birch)     | "<1>"
}

// Picks a mark by a drawn number, for a test in which bidders come and go.
pub fn audience_at(report: Report, n: u8) -> Audience {
  audiences = [Audience.public, :panel] + report.bidders.map(bidder => Audience.bidder(bidder.id))
  audiences[n % audiences.size]
}

pub fn parse(markup: Str) -> List<Cell> {
  var parsed = List<Cell>()
  for part in markup.split('<') {
    (tag, some(text)) = part.cut('>') else {
      parsed.append(marked(part, :public))
      continue
    }

    audience: Audience = match tag {
      "/" => :public
      "P" => :panel
      else => :bidder(BidderId(u32(tag.to_int() else panic("a tag is /, P or a number"))))
    }

    parsed.append(marked(text, audience))
  }

  parsed
}

pub fn markup_of(text: [Cell]) -> Text {
  var markup = "", current = Audience.public
  for cell in text {
    if cell.audience != current {
      markup.add(match cell.audience {
        :public => "</>"
        :panel => "<P>"
        :bidder(id) => "<{u32(id)}>"
      })
    }

    current = cell.audience
    markup.push_char(cell.char)
  }

  if current is :public { markup } else { markup + "</>" }
}

// Returns the text as this reader gets it, with no tables or numbers.
pub fn blacked_out(text: [Cell], reader: Reader) -> Text {
  redact.text_of(redact(text, reader).pieces)
}

// Returns a report with this text. Each firm is its name, and then its terms.
pub fn report_on(firms: [List<Text>], markup: Str) -> Report {
  var made = Report.new()
  for index, firm in firms {
    _ = made.add_bidder(firm[0])
    for term in firm[1..] { made.add_term(index, term) }
  }

  made.replaced(cells.Span.at(0), parse(markup))
}

// Returns a report with this text, on bids from Acme and Birch.
pub fn sample(markup: Str) -> Report {
  report_on([["Acme", "£1,250,000"], ["Birch", "Project Oak"]], markup)
}

// Lists each open flag's text, and who could see it.
pub fn open_flags(report: Report) -> List<Text> {
  flags_of(report).filter(flag => flag.is_open()).map(flag => {
    names = flag.open.map(reader => {
      if reader is :bidder(id) { report.bidder(id).name.text } else { Text("public") }
    })

    "{text_of(report.cells[flag.span.start..flag.span.end])}: {names.join(" ")}"
  })
}

// Returns a sheet with these criteria, a row of scores for each bidder, and no winner.
pub fn sheet_of(criteria: [Criterion], rows: [List<Score?>]) -> Sheet {
  var made = Sheet.new()
  for criterion in criteria { made.add_criterion(criterion) }

  for bidder, row in rows {
    made.add_tender()
    for criterion, score in row { made.set_score(bidder, criterion, score) }
  }

  made
}

pub fn edit_sheet<E>(edit report: Report, change: fn(edit Sheet) fails E) {
  var sheet = copy report.sheet
  change(edit sheet)
  report.set_sheet(sheet)
}

pub const quality = Criterion { name: "Quality", weight: 60, top: 10 }
pub const price = Criterion { name: "Price", weight: 40, top: 30 }

// The totals are 87.33, 75.67 and 76.00, and the first is the winner's.
pub fn awarded_sheet() -> Sheet {
  var made = sheet_of([quality, price], [[9, 25], [7.5, 23], [6, 30]])
  made.award(0)
  made
}

// Returns a report with this text and the awarded sheet, on bids from Acme, Birch and Cedar.
pub fn scored(markup: Str = "Results\n[scores]\nEnd") -> Report {
  var made = report_on([["Acme"], ["Birch"], ["Cedar"]], markup)
  made.set_sheet(awarded_sheet())
  made
}

// The same, where the first criterion has this name and Cedar lists these terms.
pub fn with_criterion(name: Name, terms: [Str], markup: Str = "Results\n[scores]\nEnd") -> Report {
  var report = scored(markup)
  for term in terms { report.add_term(2, term) }

  edit_sheet(edit report, sheet => sheet.change_criterion(0, Criterion { ..quality, name }))
  report
}

// Returns a report with this text, in which Acme scores 9 and Birch 7.5 on the one criterion.
// There's no winner yet.
pub fn on_quality(markup: Str) -> Report {
  var made = report_on([["Acme"], ["Birch"]], markup)
  made.set_sheet(sheet_of([Criterion { ..quality, weight: 100 }], [[9], [7.5]]))
  made
}

// A slow model, which puts a table in place of each `[scores]` that has only spaces between it and
// a line break, a blackout or an end. It's given a finished copy, so it can't know what's hidden.
pub fn with_table(copy_text: Str, table: Str) -> Text {
  lines = copy_text.split('\n').map(line => {
    parts = line.split_text(bar).list()
    List
      .filled_by(parts.size, at => {
        if parts[at].replace(" ", "") != "[scores]" { return Text(parts[at]) }
        "{if at > 0 { "\n" } else { "" }}{table}{if at < parts.size - 1 { "\n" } else { "" }}"
      })
      .join(bar)
  })

  lines.join("\n")
}
