import ./samples { acme, birch, markup_of, parse, sample }

fn written(markup: Str, start: Size, end: Size, incoming: Str, choice: Audience? = none) -> Text {
  var report = sample(markup)
  report.write(Span { start, end }, parse(incoming), choice)
  markup_of(report.cells)
}

test "text typed inside a passage, or at either edge, inherits its restriction" {
  expect written("a<0>bc</>d", 2, 2, "x") == "a<0>bxc</>d"
  expect written("a<P>bc</>d", 1, 1, "x") == "a<P>xbc</>d"
  expect written("a<P>bc</>d", 3, 3, "x") == "a<P>bcx</>d"
  expect written("a<P>bc</>d", 4, 4, "x") == "a<P>bc</>dx"
  expect written("", 0, 0, "x") == "x"
}

test "text typed between two bidders' passages is for neither" {
  expect written("<0>a<1>b", 1, 1, "x") == "<0>a<P>x<1>b</>"
}

test "text typed over a restricted passage is restricted" {
  expect written("ab<0>c</>de", 1, 4, "x") == "a<0>x</>e"
}

test "pasted text keeps its own restriction, and takes on that of its place" {
  expect written("ab", 1, 1, "x<0>y") == "ax<0>y</>b"
  expect written("<1>ab", 1, 1, "x<0>y") == "<1>ax<P>y<1>b</>"
}

test "a choice of audience counts at a passage's edge, but can't widen its inside" {
  expect written("<0>ab", 2, 2, "x", :public) == "<0>ab</>x"
  expect written("<0>ab", 1, 1, "x", :public) == "<0>axb</>"
  expect written("<0>ab", 1, 1, "x", :bidder(birch)) == "<0>axb</>"
  expect written("<0>ab", 1, 1, "x", :panel) == "<0>a<P>x<0>b</>"
}

test "marking changes only the span" {
  var report = sample("ab<P>cd</>e")
  report.mark(Span { start: 1, end: 3 }, :bidder(acme))
  expect markup_of(report.cells) == "a<0>bc<P>d</>e"
}
