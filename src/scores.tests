fn criterion(weight: Whole, top: Whole) -> Criterion { Criterion { name: "Any", weight, top } }

test "a criterion has a one-line name, and two whole numbers from 1 to 100" {
  expect Criterion.read(" Quality ", each("60", " 60% "), "100")
    == Criterion { name: "Quality", weight: 60, top: 100 }
  expect Criterion.read(each("", " ", "a\nb", "a\tb", "a\u{2028}b"), "60", "10") fails :name

  wrong = each("", "0", "101", "-1", "7.5", "ten", "9".repeat(30))
  expect Criterion.read("Price", wrong, "10") fails :weight
  expect Criterion.read("Price", "40", wrong) fails :top
}

test "a score is blank, or a number with two decimals at most" {
  for (typed, shown) in [
    (" ", ""),
    ("0", "0"),
    ("7.50", "7.5"),
    (".05", "0.05"),
    ("100.00", "100"),
  ] {
    expect score_text(read_score(typed)) == shown
  }

  expect read_score(each("seven", ".", "-", "1e1", "7,5", "1.2.3", "7 5")) fails :not_a_number
  expect read_score(each("-1", "-0.5")) fails :negative
  expect read_score(each("7.555", "7.500")) fails :decimals
  expect read_score(each("100.01", "9".repeat(30))) fails :above_top
}

test "any score can be typed again as it's shown" (score: Score?) {
  expect read_score(score_text(score)) == score
}

test "a total is weighted, and a blank adds nothing" {
  criteria = [criterion(60, 10), criterion(40, 30)]
  expect total(criteria, [9, 25]) == 87.33 and total(criteria, [7.5, 23]) == 75.67
  expect total(criteria, [8.25, 0.05]) == 49.57 and total(criteria, [none, 30]) == 40
}

test "a total is rounded once, and halves go up" {
  halves = [criterion(50, 100), criterion(50, 100)]
  expect total(halves, [80.01, 70]) == 75.01 and total(halves, [80.02, 70]) == 75.01
  expect total(halves, [80, 70]) == 75 and total(halves, [0.01, 0.01]) == 0.01

  // A third of a hundredth and a sixth of one make just a half.
  expect total([criterion(1, 3), criterion(1, 6)], [0.01, 0.01]) == 0.01
}

test "a total is exact with every top score at once" {
  criteria = List.filled_by(100, n => criterion(1, n + 1))

  // Each is a hundredth short, and 1 + 1/2 + … + 1/100 is 5.187…
  expect total(criteria, criteria.map(each => Score.of(Points(each.top) - 0.01))) == 99.95
}

test "a total is the nearest hundredth to the exact sum" (rows: [(Whole, Whole, u16); 5]) {
  criteria = rows.map(((weight, top, _)) => criterion(weight, top))
  hundredths = rows.map(((_, top, n)) => Int(n) % (top * 100 + 1))
  var common = 1
  for each in criteria { common *= each.top }

  var exact = 0
  for at, each in criteria { exact += hundredths[at] * each.weight * (common / each.top) }

  rounded = total(criteria, hundredths.map(n => Score.of(Points.units(n)))).units
  expect -common < 2 * (rounded * common - exact) <= common
}
