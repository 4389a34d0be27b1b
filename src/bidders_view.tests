import ./driver { Driver, down, escape, pasted }
import ./samples { report_on }

fn listed(screen: Driver) -> List<Text> {
  screen.app.editor.report.bidders.map(bidder => bidder.listed().map(term => term.text).join(", "))
}

test "a bidder is added, given terms and renamed" {
  var screen = Driver.new("")
  screen.press("^TbCedar\rt£990,000\rtCDR\rr Ltd\r")
  expect listed(screen)[2] == "Cedar Ltd, Cedar, £990,000, CDR"
  expect screen.shows("CDR")
}

test "an entry that's refused can be put right" {
  var screen = Driver.new("")
  screen.press("^Tbacme\r")
  expect screen.shows("Another bidder has that name.")
  screen.press(" North\r")
  expect listed(screen)[2] == "acme North"
}

test "a term is removed at once, and a bidder after a question" {
  var screen = Driver.new("<1>late")
  screen.press("^T{down}dd{escape}")
  expect listed(screen) == ["Acme", "Birch, Project Oak"]
  screen.press("dy")
  expect listed(screen) == ["Acme"] and screen.markup() == "<P>late</>"
  screen.press("dydtr")
  expect screen.shows("no bidders yet")
  screen.press("{escape}^Z^Z")
  expect screen.markup() == "<1>late</>"
}

test "a pasted name stays one name" {
  var screen = Driver.new("")
  screen.press("^Tb{pasted("Cedar\nRoofing")}\rr{pasted(" North\nLtd\n")}\r")
  expect listed(screen)[2] == "Cedar Roofing North Ltd, Cedar Roofing"
}

test "each pasted line and cell is a term, and one undo takes them all back" {
  var screen = Driver.of(report_on([["Acme", "QuickSeal"], ["Cedar"]], ""))
  screen.press("^Tt{pasted("£90,000\t12.5%\n\n---\nQuickSeal")}\r")
  expect listed(screen) == ["Acme, QuickSeal, £90,000, 12.5%", "Cedar"]
  screen.press("{escape}^Z")
  expect listed(screen) == ["Acme, QuickSeal", "Cedar"]
}

test "a paste with nothing new in it is refused, and leaves nothing to undo" {
  var screen = Driver.new("")
  (text, why) = each(("acme\n--\n1250000\n", "already listed"), ("--\n\t\n", "letter or digit"))
  screen.press("^Tt{pasted(text)}\r")
  expect screen.shows(why) and screen.app.mode is :entering(_) and screen.app.is_saved()
}

table Item | text: Str {
  price    | "£90,000"
  padded   | "  Quick Seal "
  comma    | "Hale, Webb"
  known    | "Acme"
  empty    | ""
  rule     | "---"
}

table Divider     | text: Str {
  tab             | "\t"
  line_feed       | "\n"
  carriage_return | "\r"
  both            | "\r\n"
  soft_break      | "\u{b}"
  page            | "\u{c}"
  next_line       | "\u{85}"
  line            | "\u{2028}"
  paragraph       | "\u{2029}"
}

test "pasting any list is the same as typing its items one at a time" (
  items: List<(Item, Divider)>,
) {
  var pasting = Driver.new(""), typing = Driver.new("")
  list = items.first_items(8)
  for (item, _) in list { typing.press("^Tt{item.text}\r^C") }

  pasting.press("^Tt{pasted(list.map(((item, divider)) => item.text + divider.text).join(""))}\r^C")
  expect listed(pasting) == listed(typing)
  pasting.press("^Z")
  expect listed(pasting) == listed(Driver.new(""))
}
