fn rate_of(percent: F64, person_days: Int) -> Phrase { :rate(Rate { percent, person_days }) }

expect rate_of(12.34, 3653).written() == "12.3%" and Phrase.rate(none).written() == "–"
expect rate_of(12.34, 3652).written() == "12.3%†"
expect [3652, 3653].map(base => rate_of(12.34, base).spoken()) == ["12.3% (small base)", "12.3%"]

test "a difference in points has its sign, and no mark" {
  gaps: List<F64?> = [9.5, 0.0, -0.3, none]
  expect gaps.map(gap => Phrase.points(gap).written()) == ["+9.5 pts", "0", "−0.3 pts", "–"]
}

test "rates read the same if they round to one figure, whatever their marks" {
  expect rate_of(12.34, 3652).reads_the_same(rate_of(12.26, 3653))
  expect not rate_of(12.34, 3652).reads_the_same(rate_of(12.36, 3652))
  expect not rate_of(0.0, 1).reads_the_same(:rate(none))
}
