import ./cells { Span, marked, text_of }
import ./driver { Driver, backspace, down, end, escape, left, right }
import ./redact { bar }
import ./samples { acme, blacked_out, sample, scored }

test "the preview shows each reader only their own text" {
  var screen = Driver.new("Notes: <0>strong</>, <1>weak</>, <P>dispute</>.")
  screen.press("^R1")
  expect screen.shows("Reading as: Acme") and screen.shows("Notes: strong, {bar}, {bar}.")
  screen.press(right)
  expect screen.shows("Reading as: Birch") and screen.shows("Notes: {bar}, weak, {bar}.")
  screen.press(right)
  expect screen.shows("Reading as: Public") and screen.shows("Notes: {bar}, {bar}, {bar}.")
  screen.press(right)
  expect screen.shows("Reading as: Panel") and screen.shows("Notes: strong, weak, dispute.")
}

test "nothing can be edited in a preview" {
  var screen = Driver.new("text")
  screen.press("^R1x\r{backspace}^V^K{escape}")
  expect screen.markup() == "text" and screen.app.mode is :editing
}

test "the preview shows this reader's flags, and leads to them" {
  var screen = Driver.new("Acme beat\nBirch")
  screen.press("^R1")
  expect screen.shows("│ Acme beat") and screen.shows("! Birch") and screen.shows("1 flag is open")
  screen.press("^N")
  expect screen.app.mode is :editing and screen.app.editor.caret.cursor == 10
}

test "the preview scrolls, and keeps its place from one reader to the next" {
  var screen = Driver.new("first\n<0>{"own\n".repeat(20)}</>\nmiddle\n{"-\n".repeat(20)}last")
  screen.press("^R1{down.repeat(22)}{right}")
  expect screen.frame.text().lines()[3].ends_with("middle")
  screen.press("{left}{end}")
  expect screen.shows("last") and not screen.shows("middle")
}

test "a preview's text is exactly the exported text" (parts: List<(Text, Bool)>) {
  var report = sample("")
  report = report.replaced(
    Span.at(0),
    parts.flat_map(((text, is_hidden)) => marked(text, if is_hidden { :panel } else { :public })),
  )
  expect text_of(Preview.new(report, :bidder(acme), 0).text)
    == blacked_out(report.cells, :bidder(acme))
}

test "the preview has each reader's table, and marks the row that has a rival's term" {
  var report = scored()
  report.add_term(0, "87.33")
  var screen = Driver.of(report)
  screen.press("^R2")
  expect screen.shows("│ Price      40%     30      23     25")
  expect screen.shows("! Total      100%    100     75.67  87.33") and screen.shows("│ End")
  screen.press(left)
  expect screen.shows("│ Total      100%    100     87.33")
  screen.press(left)
  expect screen.shows("│ Total      100%    100     87.33  75.67  76.00")
}

test "the preview keeps its place below a table, though each reader's has another size" {
  var screen = Driver.of(scored("[scores]\nmiddle\n{"-\n".repeat(20)}last"))
  screen.press("^R1{down.repeat(4)}{right}")
  expect screen.frame.text().lines()[3].ends_with("middle")
}

test "a numbered preview opens at a table's number, and keeps its place for the next reader" {
  var report = scored("[scores]\nmiddle\n[scores]\n{"-\n".repeat(20)}last")
  report.set_numbered(true)
  (rows, first_row) = each((0, "│ 1."), (5, "│ 2. middle"), (6, "│ 3."))
  var screen = Driver.of(report)
  screen.press("^R1{down.repeat(rows)}{right}")
  expect screen.shows("Reading as: Birch") and screen.frame.text().lines()[3].trim() == first_row
}

test "a preview keeps its place at a table that has a blackout on each side" {
  var report = scored("<0>Low.\n</>[scores]<0>\nSound.</>\n{"-\n".repeat(20)}last")
  report.set_numbered(true)
  var screen = Driver.of(report)
  screen.press("^R1{down}{right}")
  expect screen.frame.text().lines()[3].trim() == "│ 2." and screen.shows("│ 3. {bar}")
}

test "a numbered preview underlines a flagged term, and not its number" {
  var report = sample("Results\nAcme won")
  report.set_numbered(true)
  var screen = Driver.of(report)
  screen.press("^R2")
  expect screen.shows("│ 1. Results") and screen.shows("! 2. Acme won")
  expect screen.frame.runs()[4].filter(run => run.style.underline).map(run => run.text) == ["Acme"]
}
