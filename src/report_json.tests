import ./flags { flags_of }
import ./redact { copy_text }
import ./samples { acme, birch, markup_of, sample }

const saved = `
  {"bidders": [{"name": "Acme", "terms": []}, {"name": "Birch", "terms": ["9"]}],
   "passages": [{"audience": "public", "text": "Acme "},
                {"audience": {"bidder": "Birch"}, "text": "lost"}],
   "exceptions": [{"start": 0, "end": 4, "owner": "Acme", "term": "Acme",
                   "reader": {"bidder": "Birch"}, "reason": "Won"}]}
  `

test "a file is read with its marks and its exceptions" {
  report = decode(saved)
  expect markup_of(report.cells) == "Acme <1>lost</>"
  expect flags_of(report).map(flag => flag.allowed) == [[:bidder(birch)]]
  expect decode(encode(report)) == report
}

test "a file that's wrong anywhere is refused" {
  (right, wrong) = each(
    (`"audience": "public", `, ""),
    (`"audience": "public"`, `"audience": "all"`),
    (`"name": "Birch"`, `"name": "Beech"`),
    (`["9"]`, `["?"]`),
    (`"end": 4`, `"end": 40`),
    (`"start": 0`, `"start": 5`),
    (`"term": "Acme"`, `"term": "9"`),
    (`"Won"`, `""`),
    (`"reason"`, `"expires": 1, "reason"`),
    ("]}", ""),
  )

  expect decode(saved.replace(right, wrong)) fails Invalid { .. }
}

test "any text keeps its marks through a save" (parts: List<(Text, u8)>) {
  audiences: List<Audience> = [:public, :panel, :bidder(acme), :bidder(birch)]
  var report = sample("")
  report.write(Span.at(0), parts.flat_map(((text, n)) => marked(text, audiences[n % 4])))
  expect decode(encode(report)) == report
}

test "a passage stays with its bidder, though ids are given out afresh" {
  var report = sample("<0>one<1>two")
  report.remove_bidder(0)
  reopened = decode(encode(report))
  expect copy_text(reopened.cells, :bidder(reopened.bidders[0].id))
    == copy_text(report.cells, :bidder(birch))
}
