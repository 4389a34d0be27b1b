import ./audience { BidderId }
import ./driver { Driver, down, escape, pasted }
import ./samples { report_on }

fn listed(screen: Driver) -> List<Text> {
  screen.app.editor.report.bidders.map(bidder => bidder.listed().map(term => term.text).join(", "))
}

test "a bidder is added, given terms and renamed" {
  var screen = Driver.new("")
  screen.press("^TbCedar\rt£990,000\rtCDR\rr Ltd\r")
  expect listed(screen)[2] == "Cedar Ltd, Cedar, £990,000, CDR"
  expect screen.shows("CDR")
}

test "an entry that's refused can be put right" {
  var screen = Driver.new("")
  screen.press("^Tbacme\r")
  expect screen.shows("Another bidder has that name.")
  screen.press(" North\r")
  expect listed(screen)[2] == "acme North"
}

test "a term is removed at once, and a bidder after a question" {
  var screen = Driver.new("<1>late")
  screen.press("^T{down}dd{escape}")
  expect listed(screen) == ["Acme", "Birch, Project Oak"]
  screen.press("dy")
  expect listed(screen) == ["Acme"] and screen.markup() == "<P>late</>"
  screen.press("dydtr")
  expect screen.shows("no bidders yet")
  screen.press("{escape}^Z^Z")
  expect screen.markup() == "<1>late</>"
}

test "each pasted line and cell is a term, and one undo takes them all back" {
  var screen = Driver.of(report_on([["Acme", "QuickSeal"], ["Cedar"]], ""))
  screen.press("^Tt{pasted("£90,000\t12.5%\n\n---\nQuickSeal")}\r")
  expect listed(screen) == ["Acme, QuickSeal, £90,000, 12.5%", "Cedar"]
  screen.press("{escape}^Z")
  expect listed(screen) == ["Acme, QuickSeal", "Cedar"]
}

test "a pasted name stays one name" {
  var screen = Driver.new("")
  screen.press("^Tb{pasted("Cedar\nRoofing")}\rr{pasted(" North\nLtd\n")}\r")
  expect listed(screen)[2] == "Cedar Roofing North Ltd, Cedar Roofing"
}

test "a paste with nothing new in it is refused, and leaves nothing to undo" {
  var screen = Driver.new("")
  (text, why) = each(("acme\n--\n1250000\n", "already listed"), ("--\n\t\n", "letter or digit"))
  screen.press("^Tt{pasted(text)}\r")
  expect screen.shows(why) and screen.app.mode is :entering(_) and screen.app.is_saved()
}

table Item | text: Str {
  price    | "£90,000"
  padded   | "  Quick Seal "
  comma    | "Hale, Webb"
  known    | "Acme"
  empty    | ""
  rule     | "---"
}

table Divider     | text: Str {
  tab             | "\t"
  line_feed       | "\n"
  carriage_return | "\r"
  both            | "\r\n"
  soft_break      | "\u{b}"
  page            | "\u{c}"
  next_line       | "\u{85}"
  line            | "\u{2028}"
  paragraph       | "\u{2029}"
}

test "pasting any list is the same as typing its items one at a time" (
  items: List<(Item, Divider)>,
) {
  var pasting = Driver.new(""), typing = Driver.new("")
  list = items.first_items(8)
  for (item, _) in list { typing.press("^Tt{item.text}\r^C") }

  pasting.press("^Tt{pasted(list.map(((item, divider)) => item.text + divider.text).join(""))}\r^C")
  expect listed(pasting) == listed(typing)
  pasting.press("^Z")
  expect listed(pasting) == listed(Driver.new(""))
}

test "an undo that unlists a term says so, and further undos don't clear that" {
  var screen = Driver.of(report_on([["Acme"], ["Cedar"]], ""))
  screen.press("a^Tt£90,000\r{escape}x^Z")
  expect screen.markup() == "a" and screen.app.notice is none
  screen.press("^Z")
  expect screen.shows("£90,000 is no longer listed.")
  screen.press("^Z")
  expect screen.markup() == "" and screen.shows("£90,000 is no longer listed.")
  screen.press("^Y^Y")
  expect screen.shows("£90,000 is listed again.") and not screen.shows("no longer")
  screen.press(each(down, "b", pasted("b"), "^T"))
  expect not screen.shows("listed again")
}

// Each of these starts and ends in the editor.
table Deed     | keys: Str {
  undo         | "^Z"
  undo_twice   | "^Z^Z"
  redo         | "^Y"
  type_word    | "a "
  add_term     | "^Tt£90,000\r^C"
  paste_terms  | "^Tt{pasted("Seal\t12.5%")}\r^C"
  add_bidder   | "^TbCedar\r^C"
  rename       | "^Tr^UApex\r^C"
  rename_back  | "^Tr^UAcme\r^C"
  remove       | "^T{down}dy^C"
  remove_first | "^Tdy^C"
}

// Each bidder's name and terms, which are told apart so that a rename counts as a change.
fn entries(screen: Driver) -> List<(BidderId, Bool, Text)> {
  screen.app.editor.report.bidders.flat_map(bidder => {
    bidder.listed().map(term => (bidder.id, term == bidder.name, term.text))
  })
}

test "any undo or redo names what it changes in the list, and otherwise keeps the last such message" (
  deeds: List<Deed>,
) {
  var screen = Driver.new("")
  for deed in deeds.first_items(20) {
    screen.press(deed.keys)
    var undoing = copy screen
    undoing.press(down)
    for key in ["^Z", "^Z", "^Y", "^Y", "^Y"] {
      (before, message) = (entries(undoing), copy undoing.app.notice)
      undoing.press(key)
      after = entries(undoing)
      if after == before { expect undoing.app.notice == message }
      for entry in before + after {
        if before.has(entry) != after.has(entry) {
          expect undoing.app.notice is some(notice) and notice.text.contains(entry.2)
        }
      }
    }
  }
}

test "an undo names a bidder, a rename or several terms" {
  (pressed, undone, redone) = each(
    ("bCedar\r", "Cedar is no longer listed as a bidder.", "Cedar is listed again as a bidder."),
    (
      "dy",
      "Acme is listed again as a bidder. £1,250,000 is listed again.",
      "Acme is no longer listed as a bidder. £1,250,000 is no longer listed.",
    ),
    (
      "r Ltd\r",
      "Acme Ltd is renamed Acme. Acme Ltd is no longer listed.",
      "Acme is renamed Acme Ltd. Acme Ltd is listed again.",
    ),
    ("t{pasted("A\tB")}\r", "2 terms are no longer listed: A; B", "2 terms are listed again: A; B"),
  )

  var screen = Driver.new("")
  screen.press("^T{pressed}{escape}^Z")
  expect screen.shows(undone)
  screen.press("^Y")
  expect screen.shows(redone)
}

test "an undo of a long list leaves room for the report, and other messages don't outlast one" {
  var screen = Driver.new("The report")
  screen.press("^Tt{pasted(List.filled_by(300, n => "Product {n}").join("\n"))}\r{escape}^Z")
  expect screen.shows("300 terms are no longer listed: Product 0;") and screen.shows("The report")
  screen.press("^N^Z")
  expect screen.app.notice is none
}
