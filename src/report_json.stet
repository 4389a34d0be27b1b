// A report as a JSON file. Bidders are referred to by name, so the file can be read by itself.
import json { Json }
import ./audience { Audience, BidderId, Reader }
import ./cells { Cell, Span, marked, text_of }
import ./exposure { Exposure }
import ./report { Refusal, Report }

// No field has a default, so a passage that has lost its audience can't be read as public.
data SavedReport {
  bidders: List<SavedBidder>,
  passages: List<SavedPassage>,
  exceptions: List<SavedException>,
}

data SavedBidder { name: Text, terms: List<Text> }
data SavedPassage { audience: SavedAudience, text: Text }
type SavedAudience = public | panel | bidder(Text)

// `start` and `end` count characters from the start of the first passage.
data SavedException {
  start: Size,
  end: Size,
  owner: Text,
  term: Text,
  reader: SavedAudience,
  reason: Text,
}

SavedReport is Json { is_saved = true }

pub data Invalid { why: Text }

pub fn encode(report: Report) -> Text {
  var passages = List<SavedPassage>()
  for run in report.cells.chunks_by(cell => cell.audience) {
    passages.push(SavedPassage {
      audience: saved_audience(report, run[0].audience),
      text: text_of(run),
    })
  }

  bidders = report.bidders.map(bidder => SavedBidder {
    name: bidder.name.text,
    terms: bidder.terms.map(term => term.text),
  })

  exceptions = report.exceptions.map((exposure, reason) => SavedException {
    start: exposure.span.start,
    end: exposure.span.end,
    owner: report.bidder(exposure.owner).name.text,
    term: exposure.term,
    reader: saved_audience(report, exposure.reader.own_audience()),
    reason,
  })

  json.pretty(json.encode(SavedReport { bidders, passages, exceptions })) + "\n"
}

fn saved_audience(report: Report, audience: Audience) -> SavedAudience {
  match audience {
    :public => :public
    :panel => :panel
    :bidder(id) => :bidder(report.bidder(id).name.text)
  }
}

pub fn decode(bytes: [u8]) -> Report fails Invalid {
  saved = json.decode_saved<SavedReport>(bytes) catch e { fail Invalid { why: "{e}" } }
  rebuild(saved) catch Refusal(refusal) {
    fail Invalid { why: "a bidder, a term or an exception is wrong. {refusal.message}" }
  }
}

// A file goes through the same checks as what's typed.
fn rebuild(saved: SavedReport) -> Report {
  var report = Report.new()
  for index, bidder in saved.bidders {
    _ = report.add_bidder(bidder.name)
    for term in bidder.terms { report.add_term(index, term) }
  }

  var text = List<Cell>()
  for passage in saved.passages {
    text.append(marked(passage.text, audience_of(report, passage.audience)))
  }

  report.write(Span.at(0), text)

  for exception in saved.exceptions {
    SavedException { start, end, term, .. } = exception
    owner = id_of(report, exception.owner)
    if not start < end <= report.cells.size {
      fail Invalid { why: "an exception is outside the text" }
    }

    if not report.bidder(owner).listed().any(listed => listed.text == term) {
      fail Invalid { why: "an exception is for {term}, which isn't listed" }
    }

    reader = audience_of(report, exception.reader).reader()
    report.allow(Exposure { span: Span { start, end }, owner, term, reader }, exception.reason)
  }

  report
}

fn audience_of(report: Report, saved: SavedAudience) -> Audience {
  match saved {
    :public => :public
    :panel => :panel
    :bidder(name) => :bidder(id_of(report, name))
  }
}

fn id_of(report: Report, name: Str) -> BidderId {
  bidder = report.bidders.first_where(each => each.name.text == name)
  bidder?.id else fail Invalid { why: "{name} isn't one of its bidders" }
}
