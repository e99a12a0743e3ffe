import test_tabs { BrowserTab, css, open_tab, role }

with test_tabs

// Returns which rows are showing, and the first name.
fn place_in_list(tab: BrowserTab) -> Text {
  "{tab.texts(css(".table-footer p"))[0]}, {tab.texts(css("#details tbody button"))[0]}"
}

test "new months return the list to its first page, and so does Back, but a career doesn't" {
  set_time_limit(120s)
  tab = open_tab("/")
  tab.click(role(:tab, "Joiners and leavers"))
  tab.click("Page 5")
  tab.click("2025")
  expect place_in_list(tab) == "1–10 of 309, Mateo Evans"
  tab.click("Page 3")
  tab.click(css("#details tbody tr:first-child button"))
  tab.click("Close")
  expect place_in_list(tab).starts_with("21–30 of 309,")
  tab.back()
  expect place_in_list(tab) == "1–10 of 742, Mara Patel"
}

test "the list returns to its first page while another tab is showing, and keeps its filter" {
  set_time_limit(120s)
  tab = open_tab("/")
  tab.click("Departures: 340 people")
  tab.click("Page 4")
  tab.click(role(:tab, "Groups inside"))
  tab.click("2025")
  tab.click(role(:tab, "Joiners and leavers"))
  expect place_in_list(tab) == "1–10 of 129, Anika Bianchi"
}
