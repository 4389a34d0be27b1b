import ./cells { marked }
import ./samples { birch, markup_of, parse }

fn typed(markup: Str, start: Size, end: Size, text: Str, choice: Audience? = none) -> Text {
  before = parse(markup)
  audience = typing_audience(before, Span { start, end }, choice)
  markup_of(before[..start] + marked(text, audience) + before[end..])
}

test "text typed inside a passage, or at either edge, inherits its restriction" {
  expect typed("a<0>bc</>d", 2, 2, "x") == "a<0>bxc</>d"
  expect typed("a<P>bc</>d", 1, 1, "x") == "a<P>xbc</>d"
  expect typed("a<P>bc</>d", 3, 3, "x") == "a<P>bcx</>d"
  expect typed("a<P>bc</>d", 4, 4, "x") == "a<P>bc</>dx"
  expect typed("", 0, 0, "x") == "x"
}

test "text typed between two bidders' passages is for neither" {
  expect typed("<0>a<1>b", 1, 1, "x") == "<0>a<P>x<1>b</>"
}

test "text typed over a restricted passage is restricted" {
  expect typed("ab<0>c</>de", 1, 4, "x") == "a<0>x</>e"
}

test "a choice of audience counts at a passage's edge, but can't widen its inside" {
  expect typed("<0>ab", 2, 2, "x", :public) == "<0>ab</>x"
  expect typed("<0>ab", 1, 1, "x", :public) == "<0>axb</>"
  expect typed("<0>ab", 1, 1, "x", :bidder(birch)) == "<0>a<P>x<0>b</>"
  expect typed("<0>ab", 1, 1, "x", :panel) == "<0>a<P>x<0>b</>"
}

fn pasted(markup: Str, at: Size, copied: Str) -> Text {
  before = parse(markup)
  markup_of(before[..at] + as_pasted(before, Span.at(at), none, parse(copied)) + before[at..])
}

test "pasted text keeps its own restriction, and takes on that of its place" {
  expect pasted("ab", 1, "x<0>y") == "ax<0>y</>b"
  expect pasted("<1>ab", 1, "x<0>y") == "<1>ax<P>y<1>b</>"
}
