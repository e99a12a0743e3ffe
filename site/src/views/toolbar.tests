import test_tabs { BrowserTab, css, open_tab, wait }

with test_tabs

test "a closed department can be found by name, but not one that never opened" {
  tab = open_tab("/?months=50-59")
  tab.type("Find a group", "data")
  expect tab.is_visible("No group has that name.")
  tab.type("Find a group", "bran ")
  tab.press("enter")
  expect tab.texts(css(".toolbar nav button")) == ["Company", "Commercial", "Brand"]
  expect tab.value("Find a group") == ""
}

test "the trail follows the chart that's shown, and survives a reload" {
  tab = open_tab("/?group=Live%20chat")
  expect tab.texts(css(".toolbar nav button")) == ["Company", "Customers", "Support", "Live chat"]
  tab.click("Restate on today’s chart")
  tab.reload()
  expect tab.texts(css(".toolbar nav button")) == ["Company", "Commercial", "Support", "Live chat"]
  tab.click(css(".toolbar nav button", text: "Commercial"))
  expect tab.texts(css(".hub span")) == ["Commercial"]
}

test "each filter is cleared by itself" {
  tab = open_tab("/?months=3-4&service=2-3")
  expect tab.texts(css(".toolbar .filter")) == ["Apr 2022 – May 2022", "Service: 1 year to 3 years"]
  tab.click("Show all months")
  expect tab.texts(css(".toolbar .filter")) == ["Jan 2022 – Dec 2026", "Service: 1 year to 3 years"]
  tab.click("Show every length of service")
  expect tab.texts(css(".toolbar .filter")) == ["Jan 2022 – Dec 2026", "Service: any length"]
}

test "another company starts from the top, and Back returns to the first" {
  tab = open_tab("/?group=Enterprise")
  before = tab.texts(css("#summary .figure"))
  tab.click("Invent another company")
  expect tab.has_text(css(".masthead"), "Larkspur Robotics")
  expect tab.texts(css(".toolbar nav button")) == ["Company"]
  tab.back()
  expect tab.texts(css("#summary .figure")) == before
}

// Logistics has moved from Operations to Customers by the time that Sourcing splits from it.
test "a department that has yet to open is under the division where it will" {
  tab = open_tab("/?company=2&group=Customers&months=0-59")
  tab.click(css("#details button", text: "Sourcing"))
  expect tab.texts(css(".toolbar nav button")) == ["Company", "Customers", "Sourcing"]
  expect tab.name_of(css(".hub")) == "Up to Customers"
}

test "tabbing back up to the sunburst's buttons doesn't leave them under the toolbar" {
  tab = open_tab("/?group=Customers")
  tab.resize(1280, 600)
  tab.focus("Groups inside")
  for _ in 0..40 {
    if tab.is_focused("At end") { break }
    tab.press("shift+tab")
  }

  expect tab.is_focused("At end")
  expect not tab.bounding_box("At end").overlaps(tab.bounding_box(css(".toolbar")))
}

test "the toolbar names the ticked reasons, and its button ticks all four" {
  tab = open_tab("/?service=2-3&reasons=retired,laid-off")
  others: List<Text> = ["Jan 2023 – Dec 2024", "Service: 1 year to 3 years"]
  expect tab.texts(css(".toolbar .filter")) == others + ["Reasons: Laid off, Retired"]
  tab.click("Count all four reasons")
  expect tab.texts(css(".toolbar .filter")) == others
}

test "the longest choice of reasons is in view, and covers nothing" {
  set_time_limit(120s)
  tab = open_tab("/?group=Key%20accounts&service=1-2&reasons=resigned,dismissed,laid-off")
  for width in [360, 720, 1024, 1220, 1440] {
    tab.resize(width, 800)
    filters = tab.bounding_boxes(css(".toolbar .filter"))
    expect filters[2].x + filters[2].width < F64(width)
    for other in tab.bounding_boxes(css(".toolbar > :not(.filters)")) {
      expect not filters.any(filter => filter.overlaps(other))
    }
  }
}

fn trail(tab: BrowserTab) -> Text { tab.texts(css(".toolbar nav button")).join(" › ") }

test "a department that the company never had opens at the company, with the rest of the address" {
  tab = open_tab("/?group=Data&months=36-47&chart=today")
  expect trail(tab) == "Company" and tab.is_checked("Restate on today’s chart")
  expect tab.texts(css("#summary .figure"))[0] == "1,136 → 1,187"
}

test "a department that opens later, or has closed, is still shown" {
  set_time_limit(120s)
  for (months, headcount) in [("", "0 → 41"), ("&months=0-11", "0 → 0")] {
    tab = open_tab("/?company=1&group=Data{months}")
    expect trail(tab) == "Company › Technology › Data"
    expect tab.texts(css("#summary .figure"))[0] == headcount
  }

  expect open_tab("/?group=Brand&chart=today").has_text(css("#headline"), "Brand closed on")
}

test "a wedge that's fading out after Back can't select the other company's department" {
  set_time_limit(120s)
  tab = open_tab("/")
  tab.click("At end")
  tab.click("Invent another company")
  wait(1s)
  tab.back()
  tab.press_in(css(".rings g[aria-label^='Data,']"), "enter")
  expect trail(tab) == "Company" and tab.has_text(css(".masthead"), "Fernhill Robotics")
}
