import ./driver { Driver, down, escape }

fn listed(screen: Driver) -> List<Text> {
  screen.app.editor.report.bidders.map(bidder => bidder.listed().map(term => term.text).join(", "))
}

test "a bidder is added, given terms and renamed" {
  var screen = Driver.new("")
  screen.press("^TbCedar\rt£990,000\rtCDR\rr Ltd\r")
  expect listed(screen)[2] == "Cedar Ltd, Cedar, £990,000, CDR"
  expect screen.shows("CDR")
}

test "an entry that's refused can be put right" {
  var screen = Driver.new("")
  screen.press("^Tbacme\r")
  expect screen.shows("Another bidder has that name.")
  screen.press(" North\r")
  expect listed(screen)[2] == "acme North"
}

test "a term is removed at once, and a bidder after a question" {
  var screen = Driver.new("<1>late")
  screen.press("^T{down}dd{escape}")
  expect listed(screen) == ["Acme", "Birch, Project Oak"]
  screen.press("dy")
  expect listed(screen) == ["Acme"] and screen.markup() == "<P>late</>"
  screen.press("dydtr")
  expect screen.shows("no bidders yet")
  screen.press("{escape}^Z^Z")
  expect screen.markup() == "<1>late</>"
}
