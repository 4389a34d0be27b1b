import ./audience { BidderId }
import ./driver { Driver, down, escape, pasted }
import ./samples { report_on }

test "an undo names a bidder, a rename or several terms" {
  (pressed, undone, redone) = each(
    ("bCedar\r", "Cedar is no longer listed as a bidder.", "Cedar is listed again as a bidder."),
    (
      "dy",
      "Acme is listed again as a bidder. £1,250,000 is listed again.",
      "Acme is no longer listed as a bidder. £1,250,000 is no longer listed.",
    ),
    (
      "r Ltd\r",
      "Acme Ltd is renamed Acme. Acme Ltd is no longer listed.",
      "Acme is renamed Acme Ltd. Acme Ltd is listed again.",
    ),
    ("t{pasted("A\tB")}\r", "2 terms are no longer listed: A; B", "2 terms are listed again: A; B"),
  )

  var screen = Driver.new("")
  screen.press("^T{pressed}{escape}^Z")
  expect screen.shows(undone)
  screen.press("^Y")
  expect screen.shows(redone)
}

test "an undo that unlists a term says so, and further undos don't clear that" {
  var screen = Driver.of(report_on([["Acme"], ["Cedar"]], ""))
  screen.press("a^Tt£90,000\r{escape}x^Z")
  expect screen.markup() == "a" and screen.app.notice is none
  screen.press("^Z")
  expect screen.shows("£90,000 is no longer listed.")
  screen.press("^Z")
  expect screen.markup() == "" and screen.shows("£90,000 is no longer listed.")
  screen.press("^Y^Y")
  expect screen.shows("£90,000 is listed again.") and not screen.shows("no longer")
  screen.press(each(down, "b", pasted("b"), "^T"))
  expect not screen.shows("listed again")
}

test "an undo of a long list leaves room for the report, and other messages don't outlast one" {
  var screen = Driver.new("The report")
  screen.press("^Tt{pasted(List.filled_by(300, n => "Product {n}").join("\n"))}\r{escape}^Z")
  expect screen.shows("300 terms are no longer listed: Product 0;") and screen.shows("The report")
  screen.press("^N^Z")
  expect screen.app.notice is none
}

// Each of these starts and ends in the editor.
table Deed     | keys: Str {
  undo         | "^Z"
  undo_twice   | "^Z^Z"
  redo         | "^Y"
  type_word    | "a "
  add_term     | "^Tt£90,000\r^C"
  paste_terms  | "^Tt{pasted("Seal\t12.5%")}\r^C"
  add_bidder   | "^TbCedar\r^C"
  rename       | "^Tr^UApex\r^C"
  rename_back  | "^Tr^UAcme\r^C"
  remove       | "^T{down}dy^C"
  remove_first | "^Tdy^C"
}

// Each bidder's name and terms, which are told apart so that a rename counts as a change.
fn entries(screen: Driver) -> List<(BidderId, Bool, Text)> {
  screen.app.editor.report.bidders.flat_map(bidder => {
    bidder.listed().map(term => (bidder.id, term == bidder.name, term.text))
  })
}

test "any undo or redo names what it changes in the list, and otherwise keeps the last such message" (
  deeds: List<Deed>,
) {
  var screen = Driver.new("")
  for deed in deeds.first_items(20) {
    screen.press(deed.keys)
    var undoing = copy screen
    undoing.press(down)
    for key in ["^Z", "^Z", "^Y", "^Y", "^Y"] {
      (before, message) = (entries(undoing), copy undoing.app.notice)
      undoing.press(key)
      after = entries(undoing)
      if after == before { expect undoing.app.notice == message }
      for entry in before + after {
        if before.has(entry) != after.has(entry) {
          expect undoing.app.notice is some(notice) and notice.text().contains(entry.2)
        }
      }
    }
  }
}
