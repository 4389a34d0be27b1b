import ./cells { marked }
import ./redact { bar }
import ./samples { birch, blacked_out, parse, with_table }

const reader = Reader.bidder(birch)

fn copy_of(markup: Str) -> Text {
  blacked_out(fill(parse(markup), reader, parse("A\nB")).cells, reader).replace(bar, "#")
}

test "a table takes the place of each line that reads just [scores], spaces aside" {
  expect copy_of("[scores]") == "A\nB"
  expect copy_of("a\n \t[scores] \n<1>[ scores ]</>\nb") == "a\nA\nB\nA\nB\nb"
  written = each("See [scores] below", "[Scores]", "[scores][scores]", "[sco\nres]")
  expect copy_of(written) == written
}

test "a line is judged as the reader's copy has it" {
  expect copy_of("a\n<0>[scores]</>\nb") == "a\n#\nb"
  expect copy_of("a<P>\n</>[scores]") == "a#\nA\nB"
  expect copy_of("[scores]<P> </>\nb") == "A\nB\n#\nb"
  expect copy_of("<P>a</> [scores] <P>b</>[scores]") == "#\nA\nB\n#\nA\nB"
  expect copy_of("{bar}[scores]\n[sco<P>x</>res]") == "#[scores]\n[sco#res]"
  expect copy_of("<P>a</>\n[scores]\n<P>b") == "#\nA\nB\n#"
}

table Scrap  | text: Str {
  whole      | "[scores]"
  own_line   | "\n[scores]\n"
  head       | "[sco"
  tail       | "res]"
  space      | " "
  line_break | "\n"
  letter     | "x"
}

fn cells_of(scraps: [(Scrap, u8)]) -> List<Cell> {
  scraps.first_items(12).flat_map(((scrap, n)) => {
    marked(scrap.text, if n % 4 == 3 { :panel } else { :public })
  })
}

test "filling a text is the same as replacing lines in its finished copy" (
  scraps: List<(Scrap, u8)>,
) {
  cells = cells_of(scraps)
  plain = blacked_out(cells, reader)
  expected = with_table(plain, "A\nB")
  expect blacked_out(fill(cells, reader, parse("A\nB")).cells, reader) == expected
  expect has_score_line(cells, reader) == (expected != plain)
  expect has_marker(cells) == printed(cells).map(char => "{char}").join("").contains("[scores]")
}

test "each cell of a filled text leads back to itself, or to its table's line" (
  scraps: List<(Scrap, u8)>,
) {
  cells = cells_of(scraps)
  filled = fill(cells, reader, parse("T".repeat(each(1, 20))))
  var sources = List<Span>()
  for at, cell in filled.cells {
    source = source_of(filled.slots, at)
    written = cells[source.start..source.end]
    is_added = cell.char == 'T' or (cell.char == '\n' and cell.audience == reader.own_audience())
    expect if is_added { printed(written) == marker } else { written == [cell] }
    expect source_of(filled.slots, filled.position_of(source.start)) == source
    sources.push_unique(source)
  }

  expect sources.flat_map(source => copy cells[source.start..source.end]) == cells
}
