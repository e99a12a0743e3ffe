import test_tabs { css, open_tab }

with test_tabs

test "a closed department can be found by name, but not one that never opened" {
  tab = open_tab("/?months=50-59")
  tab.type("Find a group", "data")
  expect tab.is_visible("No group has that name.")
  tab.type("Find a group", "bran ")
  tab.press("enter")
  expect tab.texts(css(".toolbar nav button")) == ["Company", "Commercial", "Brand"]
  expect tab.value("Find a group") == ""
}

test "the trail follows the chart that's shown, and survives a reload" {
  tab = open_tab("/?group=Live%20chat")
  expect tab.texts(css(".toolbar nav button")) == ["Company", "Customers", "Support", "Live chat"]
  tab.click("Restate on today’s chart")
  tab.reload()
  expect tab.texts(css(".toolbar nav button")) == ["Company", "Commercial", "Support", "Live chat"]
  tab.click(css(".toolbar nav button", text: "Commercial"))
  expect tab.texts(css(".hub span")) == ["Commercial"]
}

test "each filter is cleared by itself" {
  tab = open_tab("/?months=3-4&service=2-3")
  expect tab.texts(css(".toolbar .filter")) == ["Apr 2022 – May 2022", "Service: 1 year to 3 years"]
  tab.click("Show all months")
  expect tab.texts(css(".toolbar .filter")) == ["Jan 2022 – Dec 2026", "Service: 1 year to 3 years"]
  tab.click("Show every length of service")
  expect tab.texts(css(".toolbar .filter")) == ["Jan 2022 – Dec 2026", "Service: any length"]
}

test "another company starts from the top, and Back returns to the first" {
  tab = open_tab("/?group=Enterprise")
  before = tab.texts(css("#summary .figure"))
  tab.click("Invent another company")
  expect tab.has_text(css(".masthead"), "Larkspur Robotics")
  expect tab.texts(css(".toolbar nav button")) == ["Company"]
  tab.back()
  expect tab.texts(css("#summary .figure")) == before
}

// Logistics has moved from Operations to Customers by the time that Sourcing splits from it.
test "a department that has yet to open is under the division where it will" {
  tab = open_tab("/?company=2&group=Customers&months=0-59")
  tab.click(css("#details button", text: "Sourcing"))
  expect tab.texts(css(".toolbar nav button")) == ["Company", "Customers", "Sourcing"]
  expect tab.name_of(css(".hub")) == "Up to Customers"
}

test "tabbing back up to the sunburst's buttons doesn't leave them under the toolbar" {
  tab = open_tab("/?group=Customers")
  tab.resize(1280, 600)
  tab.focus("Groups inside")
  for _ in 0..40 {
    if tab.is_focused("At end") { break }
    tab.press("shift+tab")
  }

  expect tab.is_focused("At end")
  expect not tab.bounding_box("At end").overlaps(tab.bounding_box(css(".toolbar")))
}
