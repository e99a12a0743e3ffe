import ../rules/small_company

fn story(id: Int) -> List<Text> {
  told = events(small_company.people()[id], small_company.history(), :department(:marketing))
  told.map(event => "{event.title}: {event.flow?.name else "-"}")
}

test "a career has every event, and only those that cross the edge are counted" {
  expect story(0) == ["Hired: -", "Moved: -", "Moved: transfer_in", "Moved: transfer_out"]
  expect story(1) == ["Hired: -", "Resigned: -"]
  expect story(3) == ["Hired: -", "Brand merges into Marketing: redrawn_in", "Dismissed: departure"]
}
