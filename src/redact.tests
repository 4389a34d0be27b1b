import ./cells
import ./samples { acme, birch, blacked_out, parse }

fn copy_of(markup: Str, reader: Reader) -> Text {
  blacked_out(parse(markup), reader).replace(bar, "#")
}

test "each reader gets their own copy" {
  markup = "Scores: <0>Acme 71</>, <1>Birch 64</>. <P>Close.</>"
  expect copy_of(markup, :panel) == "Scores: Acme 71, Birch 64. Close."
  expect copy_of(markup, :bidder(acme)) == "Scores: Acme 71, #. #"
  expect copy_of(markup, :bidder(birch)) == "Scores: #, Birch 64. #"
  expect copy_of(markup, :public) == "Scores: #, #. #"
}

test "a blackout is the same for one letter and for several paragraphs" {
  expect copy_of("a <P>x</> b", :public) == "a # b"
  expect copy_of("a <P>One.\n\nTwo.\n<1>Three.</> b", :public) == "a # b"
}

test "words or paragraphs that were hidden one at a time can't be counted" {
  expect copy_of("a <P>one</> <P>two</>\n\n<1>three</>\n\nb", :bidder(acme)) == "a #\n\nb"
}

test "a report may be empty, or all hidden" {
  expect copy_of("", :public) == ""
  expect copy_of("<P>secret", :public) == "#"
}

test "a report with nothing hidden is copied exactly" (text: Text) {
  expect blacked_out(cells.marked(text, :public), :public) == text
}
