import ./flags { flags_of }
import ./samples { Mark, audience_at, birch, blacked_out, edit_sheet, markup_of, sample, scored }

const saved = `
  {"bidders": [{"name": "Acme", "terms": []}, {"name": "Birch", "terms": ["9"]}],
   "passages": [{"audience": "public", "text": "Acme "},
                {"audience": {"bidder": "Birch"}, "text": "lost"}],
   "exceptions": [{"start": 0, "end": 4, "owner": "Acme", "term": "Acme",
                   "reader": {"bidder": "Birch"}, "reason": "Won"}]}
  `

test "a file is read with its marks and its exceptions" {
  report = decode(saved)
  expect markup_of(report.cells) == "Acme <1>lost</>"
  expect flags_of(report).map(flag => flag.allowed) == [[:bidder(birch)]]
  expect decode(encode(report)) == report
}

test "a file that's wrong anywhere is refused" {
  (right, wrong) = each(
    (`"audience": "public", `, ""),
    (`"audience": "public"`, `"audience": "all"`),
    (`"name": "Birch"`, `"name": "Beech"`),
    (`["9"]`, `["?"]`),
    (`"end": 4`, `"end": 40`),
    (`"start": 0`, `"start": 5`),
    (`"term": "Acme"`, `"term": "9"`),
    (`"Won"`, `""`),
    (`"reason"`, `"expires": 1, "reason"`),
    (`"exceptions"`, `"is_numbered": "yes", "exceptions"`),
    ("]}", ""),
  )

  expect decode(saved.replace(right, wrong)) fails Invalid { .. }
}

test "a report from before there were scores opens with an empty sheet" {
  sheet = decode(saved).sheet
  expect sheet.criteria.is_empty() and sheet.winner is none
  expect sheet.tenders == List.filled(2, Tender { scores: [], is_excluded: false })
}

const saved_with_sheet = `
  {"bidders": [{"name": "Acme", "terms": []}, {"name": "Birch", "terms": []}],
   "passages": [], "exceptions": [],
   "sheet": {"criteria": [{"name": "Quality", "weight": 100, "top": 10}],
             "tenders": [{"bidder": "Acme", "scores": [null], "is_excluded": true},
                         {"bidder": "Birch", "scores": [7.5], "is_excluded": false}],
             "winner": "Birch"}}
  `

test "a sheet is read with its blanks, its exclusions and its award" {
  sheet = decode(saved_with_sheet).sheet
  expect sheet.criteria == [Criterion { name: "Quality", weight: 100, top: 10 }]
  expect sheet.tenders.map(each => (each.scores, each.is_excluded))
    == [([none], true), ([7.5], false)]
  expect sheet.winner == 1
}

test "a file whose sheet couldn't have been typed is refused" {
  (right, wrong) = each(
    ("Quality", `Two\nlines`),
    ("100", "0"),
    ("100", "90"),
    ("[7.5]", "[10.5]"),
    ("[7.5]", "[7.555]"),
    ("[7.5]", "[-1]"),
    ("[7.5]", "[null]"),
    ("[null]", "[]"),
    (`[null], "is_excluded": true`, `[8], "is_excluded": false`),
    (`, "is_excluded": true`, ""),
    (`"bidder": "Acme"`, `"bidder": "Birch"`),
    (`"winner": "Birch"`, `"winner": "Acme"`),
    (`"winner": "Birch"`, `"winner": "Cedar"`),
  )

  expect decode(saved_with_sheet.replace(right, wrong)) fails Invalid { .. }
}

test "numbering is off in a new report and in an older one, and is saved either way" {
  var report = decode(each(saved, saved_with_sheet))
  expect not report.is_numbered and not Report.new().is_numbered
  report.set_numbered(each(false, true))
  expect reopened(report) == report
}

test "any text keeps its marks through a save" (parts: List<(Text, Mark)>) {
  var report = sample("")
  report =
    report.replaced(Span.at(0), parts.flat_map(((text, mark)) => marked(text, mark.audience)))
  expect decode(encode(report)) == report
}

type Change =
  | add_bidder(Text)
  | rename(u8, Text)
  | remove_bidder(u8)
  | add_term(u8, Text)
  | write(u8, Text, audience: u8)
  | mention(u8, audience: u8)
  | allow(u8, Text)

// A change that's refused leaves the report as it was.
fn apply(edit report: Report, change: Change) {
  count = report.bidders.size
  open = flags_of(report).flat_map(flag => flag.open.map(reader => flag.exposure(reader)))
  match change {
    :add_bidder(name) => _ = report.add_bidder(name)
    :rename(n, name) => if count > 0 { report.rename_bidder(n % count, name) }
    :remove_bidder(n) => if count > 0 { report.remove_bidder(n % count) }
    :add_term(n, term) => if count > 0 { report.add_term(n % count, term) }
    :write(at, text, n) => {
      report =
        report.replaced(Span.at(at % (report.cells.size + 1)), marked(text, audience_at(report, n)))
    }
    :mention(which, n) => if count > 0 {
      terms = report.bidders.flat_map(bidder => bidder.listed())
      report = report.replaced(
        Span.at(0),
        marked("{terms[which % terms.size].text} ", audience_at(report, n)),
      )
    }
    :allow(n, reason) => if not open.is_empty() { report.allow(open[n % open.size], reason) }
  }
}

// Ids are given out afresh, so each bidder is judged by what it would be sent.
fn expect_same_for_each_bidder(report: Report, opened: Report) {
  expect encode(opened) == encode(report) and opened.exceptions.size == report.exceptions.size
  expect opened.bidders.map(bidder => bidder.listed())
    == report.bidders.map(bidder => bidder.listed())
  for at, bidder in report.bidders {
    (was, now) = (Reader.bidder(bidder.id), Reader.bidder(opened.bidders[at].id))
    expect blacked_out(opened.cells, now) == blacked_out(report.cells, was)
    expect flags_of(opened).map(flag => (flag.span, flag.open.has(now), flag.allowed.has(now)))
      == flags_of(report).map(flag => (flag.span, flag.open.has(was), flag.allowed.has(was)))
  }
}

test "any bidders, terms and exceptions come through a save" (changes: List<Change>) {
  var report = sample("Café: Acme beat Birch. <1>It bid £1,250,000.<0> Project Oak")
  _ = report.add_bidder("panel")
  for n in [u8(1), 2, 7] { apply(edit report, :allow(n, "Agreed {n}")) }
  for change in changes.first_items(20) {
    apply(edit report, change) catch _ {}
  }

  expect_same_for_each_bidder(report, reopened(report))
}

test "a passage stays with its bidder, though ids are given out afresh" {
  var report = sample("<0>one<1>two")
  report.remove_bidder(0)
  reopened = decode(encode(report))
  expect blacked_out(reopened.cells, :bidder(reopened.bidders[0].id))
    == blacked_out(report.cells, :bidder(birch))
}

test "an exception stays with its owner and its reader, though ids are given out afresh" {
  var report = sample("Birch")
  cedar = report.add_bidder("Cedar")
  _ = report.add_bidder("Delta")
  report.allow(flags_of(report)[0].exposure(:bidder(cedar)), "Its partner")
  report.remove_bidder(0)
  expect report.exceptions.size == 1
  expect_same_for_each_bidder(report, reopened(report))
}

test "scores and the award stay with their bidders, though ids are given out afresh" {
  var report = scored()
  report.remove_bidder(0)
  edit_sheet(edit report, sheet => sheet.award(1))
  expect reopened(report).sheet == report.sheet and report.sheet.winner == 1
}
