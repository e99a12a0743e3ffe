import ../rules/small_company

fn layout_of(group: Group, day: Day) -> List<Wedge> {
  layout(Scope { history: small_company.history(), group }, small_company.people(), day)
}

fn described(wedges: [Wedge]) -> List<Text> {
  wedges
    .filter(it => it.is_visible())
    .map(it => "{it.group.label()} {(360.0 * it.start).to_fixed(0)}-{(360.0 * it.end).to_fixed(0)}")
}

test "the root's people share the circle, and each wedge lies within its parent's" {
  expect described(layout_of(:company, 0)) == [
    "Commercial 0-120",
    "Customers 120-360",
    "Sales 0-120",
    "Support 120-360",
    "Retail 0-120",
    "Call center 120-240",
    "Live chat 240-360",
  ]
  expect described(layout_of(:division(:commercial), 85))
    == ["Marketing 0-180", "Support 180-360", "Press 0-180", "Live chat 180-360"]
}

test "a root with nobody in it has nothing to show" {
  expect described(layout_of(:department(each(:brand, :software)), 0)).is_empty()
}

test "halfway through a zoom, a wedge is halfway there" {
  halfway = blend(layout_of(:company, 0), layout_of(:department(:support), 0), 0.5)
  expect described(halfway).has("Call center 60-210")
}

test "a wedge's outline goes clockwise from the top" {
  wedge = Wedge { group: :company, count: 1, start: 0.0, end: 1.0 / 3.0, inner: 10.0, outer: 20.0 }
  expect wedge.outline()
    == "M0.00 -20.00 A20 20 0 0 1 17.32 -10.00 A20 20 0 0 1 17.32 10.00 "
      + "L8.66 5.00 A10 10 0 0 0 8.66 -5.00 A10 10 0 0 0 0.00 -10.00Z"
}
