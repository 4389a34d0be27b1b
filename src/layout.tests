import ./cells { marked }

fn wrapped(text: Str, width: Size) -> List<Text> {
  page = marked(text, :public)
  rows_from(page, 0, width, page.size + 1).map(row => {
    row.glyphs.map(glyph => text_of(page[glyph.span.start..glyph.span.end])).join("")
  })
}

test "rows break after spaces, and inside a word only if they must" {
  expect wrapped("one two three\n\nunbreakable", 7) == ["one two ", "three", "", "unbreak", "able"]
  expect wrapped("評価は高い", 5) == ["評価", "は高", "い"]
  expect wrapped("", 5) == [""]
}

test "a full row that ends a paragraph leaves a row for the cursor" {
  expect wrapped("one ", 3) == ["one ", ""]
}

test "the cursor steps over a letter with its accent, and over a line break" {
  text = marked("e\u{301}\nb", :public)
  expect [0, 2, 3, 4].map(at => glyph_after(text, at)) == [2, 3, 4, 4]
  expect [0, 2, 3, 4].map(at => glyph_before(text, at)) == [0, 0, 2, 3]
}

test "no text is lost in wrapping" (text: Text, width: u8) {
  expect wrapped(text, width % 12).join("") == text.replace("\n", "")
}

test "the cursor's row is on the screen after scrolling" (
  lines: List<Text>,
  top: u8,
  at: u8,
  size: (u8, u8),
) {
  text = marked(lines.join("\n"), :public)
  (cursor, width, height) = (at % (text.size + 1), size.0 % 12, size.1 % 5 + 1)
  rows = rows_from(text, scrolled_to(text, top, cursor, width, height), width, height)
  expect rows.has(row_near(text, cursor, width, 0))
}
