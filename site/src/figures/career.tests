import ../rules/service
import ../rules/small_company

fn story(id: Int) -> List<Text> {
  scope = Scope { history: small_company.history(), group: :department(:marketing) }
  told = events(scope, small_company.people()[id], Period { eve: 0, last: 100 })
  told.map(event => "{event.title}: {event.flow?.name else "-"}")
}

test "a career has every event, and only those that cross the edge are counted" {
  expect story(0) == ["Hired: -", "Moved: -", "Moved: transfer_in", "Moved: transfer_out"]
  expect story(1) == ["Hired: -", "Resigned: -"]
  expect story(3) == ["Hired: -", "Brand merges into Marketing: redrawn_in", "Dismissed: departure"]
}

// She reaches six months on the day that Support leaves Customers.
fn story_in_band(band: Int) -> List<Text> {
  history = small_company.history()
  scope = Scope { history, group: :division(:customers), service: service.bands(band, band) }
  told = events(scope, Person.hire(0, "Eve", :live_chat, 50 - 183), Period { eve: 0, last: 100 })
  told[1..].map(event => "{event.title}, {event.place}: {event.flow?.name else "-"}")
}

test "aging comes before a redrawing on the same day, whether or not that's counted" {
  expect story_in_band(0) == [
    "Reached 6 months of service, Customers › Support › Live chat: aged_out",
    "Support moves under Commercial, Commercial › Support › Live chat: -",
  ]
  expect story_in_band(1) == [
    "Reached 6 months of service, Customers › Support › Live chat: aged_in",
    "Support moves under Commercial, Commercial › Support › Live chat: redrawn_out",
  ]
}
