import ./samples { acme, awarded_sheet, birch, quality, scored }

fn table(sheet: Sheet, reader: Reader) -> Text? { table_for(sheet, scored().bidders, reader) }

test "a loser gets its own scores beside the winner's, and the winner just its own" {
  expect table(awarded_sheet(), :bidder(birch)) == """
    Criterion  Weight  Out of  Yours  Winner
    Quality    60%     10      7.5    9
    Price      40%     30      23     25
    Total      100%    100     75.67  87.33
    """
  expect table(awarded_sheet(), :bidder(acme)) == """
    Criterion  Weight  Out of  Yours
    Quality    60%     10      9
    Price      40%     30      25
    Total      100%    100     87.33
    """
}

test "the public gets no scores, and the panel gets each bidder's" {
  expect table(awarded_sheet(), :public) == """
    Criterion  Weight  Out of
    Quality    60%     10
    Price      40%     30
    Total      100%    100
    """
  expect table(awarded_sheet(), :panel) == """
    Criterion  Weight  Out of  Acme   Birch  Cedar
    Quality    60%     10      9      7.5    6
    Price      40%     30      25     23     30
    Total      100%    100     87.33  75.67  76.00
    """
}

test "the panel's table leaves out an excluded bidder, and shows an unfinished sheet as it is" {
  var sheet = awarded_sheet()
  sheet.set_excluded(1, true)
  sheet.change_criterion(0, Criterion { ..quality, name: "品質と安全性", weight: 50 })
  sheet.set_score(0, 0, none)
  sheet.set_score(2, 1, none)
  expect table(sheet, :panel) == """
    Criterion     Weight  Out of  Acme   Cedar
    品質と安全性  50%     10             6
    Price         40%     30      25
    Total         90%     90      33.33  30.00
    """
}

test "with no winner a bidder has no table, but an excluded one has its line either way" {
  var sheet = awarded_sheet()
  sheet.set_excluded(1, true)
  expect table(sheet, :bidder(birch)) == "Your tender was excluded."
  sheet.set_excluded(0, true)
  expect table(sheet, :bidder(birch)) == "Your tender was excluded."
  sheet.set_excluded(1, false)
  expect table(sheet, :bidder(birch)) is none
}
