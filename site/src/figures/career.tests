import ../rules/small_company

fn story(id: Int) -> List<Text> {
  scope = Scope { history: small_company.history(), group: :department(:marketing) }
  told = events(scope, small_company.people()[id], Period { eve: 0, last: 100 })
  told.map(event => "{event.title}: {event.flow?.name else "-"}")
}

test "a career has every event, and only those that cross the edge are counted" {
  expect story(0) == ["Hired: -", "Moved: -", "Moved: transfer_in", "Moved: transfer_out"]
  expect story(1) == ["Hired: -", "Resigned: -"]
  expect story(3) == ["Hired: -", "Brand merges into Marketing: redrawn_in", "Dismissed: departure"]
}
