import ./samples { awarded_sheet, price, quality, sheet_of }

test "a score can't be above its top score, nor a top score below a score" {
  var sheet = awarded_sheet()
  expect sheet.set_score(1, 0, 10.01) fails :above_top
  expect sheet.change_criterion(0, Criterion { ..quality, top: 8 }) fails :below_score
  expect sheet == awarded_sheet()

  // An excluded bidder's scores are kept, so they count too.
  sheet.set_excluded(2, true)
  expect sheet.change_criterion(1, Criterion { ..price, top: 29 }) fails :below_score
  sheet.change_criterion(0, Criterion { ..quality, top: 9 })
  sheet.set_score(1, 0, 9)
}

test "a criterion starts blank, and takes its own scores with it" {
  var sheet = awarded_sheet()
  sheet.add_criterion(quality)
  sheet.remove_criterion(0)
  expect sheet.criteria == [price, quality]
  expect sheet.tenders.map(tender => tender.scores) == [[25, none], [23, none], [30, none]]
}

test "totals are compared as rounded, and any that shares the highest may win" {
  half = Criterion { name: "Half", weight: 50, top: 100 }
  var sheet = sheet_of([half, half], [[80.01, 70], [80.02, 70], [80, 70]])
  expect sheet.award(2) fails :beaten_by(0)
  for bidder in [0, 1] {
    sheet.award(bidder)
    expect sheet.winner == bidder
  }
}

test "an award needs weights that add up to 100, and every needed score" {
  var sheet = sheet_of([], [[]])
  expect sheet.award(0) fails :weights(0)
  sheet = sheet_of([quality, Criterion { ..price, weight: 30 }], [[9, 25]])
  expect sheet.award(0) fails :weights(90)
  sheet = sheet_of([quality, price], [[9, 25], [7.5, none]])
  expect sheet.award(0) fails :blank(1, 1)
}

test "an excluded bidder needs no scores, isn't compared and can't win" {
  var sheet = sheet_of([quality, price], [[9, 25], [10, each<Score?>(30, none)]])
  sheet.set_excluded(1, true)
  sheet.award(0)
  expect sheet.award(1) fails :excluded
  sheet.set_excluded(1, false)
  expect sheet.winner is none and sheet.tenders[1].scores[0] == 10
}

test "an award that has ended doesn't come back with the scores" {
  var sheet = awarded_sheet()
  sheet.set_score(2, 0, 8)
  expect sheet.total(2) == 88 and sheet.winner is none
  sheet.set_score(2, 0, 6)
  expect sheet.winner is none
}

test "an award stays with its bidder when another goes, and ends when it goes itself" {
  var sheet = sheet_of([Criterion { ..quality, weight: 100 }], [[1], [9], [9], [2]])
  sheet.award(1)
  for (gone, winner) in [(3, some(1)), (0, some(0)), (0, none)] {
    sheet.remove_tender(gone)
    expect sheet.winner == winner
  }
}
