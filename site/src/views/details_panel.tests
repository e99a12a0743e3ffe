import test_tabs { BrowserTab, css, open_tab, role }
import ./drawn { point_at_cell }
import ./tables { search }

with test_tabs

// Returns which rows are showing, and the first name.
fn place_in_list(tab: BrowserTab) -> Text {
  "{tab.texts(css(".table-footer p"))[0]}, {tab.texts(css("#details tbody button"))[0]}"
}

test "new months return the list to its first page, and so does Back, but a career doesn't" {
  set_time_limit(120s)
  tab = open_tab("/")
  tab.click(role(:tab, "Joiners and leavers"))
  tab.click("Page 5")
  tab.click("2025")
  expect place_in_list(tab) == "1–10 of 309, Mateo Evans"
  tab.click("Page 3")
  tab.click(css("#details tbody tr:first-child button"))
  tab.click("Close")
  expect place_in_list(tab).starts_with("21–30 of 309,")
  tab.back()
  expect place_in_list(tab) == "1–10 of 742, Mara Patel"
}

test "the list returns to its first page while another tab is showing, and keeps its filter" {
  set_time_limit(120s)
  tab = open_tab("/")
  tab.click("Departures: 340 people")
  tab.click("Page 4")
  tab.click(role(:tab, "Groups inside"))
  tab.click("2025")
  tab.click(role(:tab, "Joiners and leavers"))
  expect place_in_list(tab) == "1–10 of 129, Anika Bianchi"
}

// There's one for each part of the address.
type Change = company | group | months | service | chart | reasons

fn make(tab: BrowserTab, change: Change) {
  match change {
    :company => tab.click("Invent another company")
    :group => tab.click(css("#headline button"))
    :months => tab.click("Show all months")
    :service => tab.click("Show every length of service")
    :chart => tab.click("Restate on today’s chart")
    :reasons => tab.click("Retired")
  }
}

// Goes to the second page, and checks that `step` leaves only that behind.
fn expect_first_page_after(tab: BrowserTab, is_list_hidden: Bool, step: fn()) {
  tab.click("Next page")
  expect place_in_list(tab).starts_with("26–50 of")
  if is_list_hidden { tab.click(role(:tab, "Reorganizations")) }
  step()
  tab.click(role(:tab, "Joiners and leavers"))
  expect place_in_list(tab).starts_with("1–25 of")
  expect tab.value(css("#details input[type=search]")) == "a"
  expect tab.texts(css("#details th[aria-sort=ascending]")) == ["Name"]
  expect tab.texts(css("#details tbody tr > :nth-child(4)")).all(line => line == "Hires")
}

test "any change of selection, Back and Forward reset the list's page, and nothing else of it" {
  set_time_limit(120s)
  (change, is_list_hidden) = (each(Change.all), each(false, true))
  tab = open_tab("/?service=0-3")
  tab.click(css("#bridge .flow-hire button"))
  tab.click(css("#details th button", text: "Name"))
  tab.type(css("#details .table-page-size select"), "25")
  search(tab, "a")
  expect_first_page_after(tab, is_list_hidden, () => make(tab, change))
  expect_first_page_after(tab, is_list_hidden, () => tab.back())
  expect_first_page_after(tab, is_list_hidden, () => tab.forward())
}

test "the list is on its first page while a brush is being dragged" {
  set_time_limit(120s)
  tab = open_tab("/")
  tab.click(role(:tab, "Joiners and leavers"))
  tab.click("Page 5")
  point_at_cell(tab, "#timeline", 36, 60)
  tab.pointer_down()
  point_at_cell(tab, "#timeline", 47, 60)
  expect place_in_list(tab) == "1–10 of 309, Mateo Evans"
}

test "the list keeps its page while its selection stays the same" {
  set_time_limit(120s)
  tab = open_tab("/")
  tab.click(role(:tab, "Joiners and leavers"))
  tab.click("Page 5")
  for control in ["At end", css(".toolbar nav button"), role(:tab, "Groups inside")] {
    tab.click(control)
  }

  tab.click(role(:tab, "Joiners and leavers"))
  expect place_in_list(tab).starts_with("41–50 of 742,")
}
