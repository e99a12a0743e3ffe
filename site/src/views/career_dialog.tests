import test_tabs { BrowserTab, css, open_tab, role, wait }

with test_tabs

fn open_career(name: Str, address: Str) -> BrowserTab {
  tab = open_tab(address)
  tab.click(role(:tab, "Joiners and leavers"))
  tab.type(css("#details input[type=search]"), name)
  wait(1s)
  tab.click(css("#details tbody tr:first-child button", text: name))
  tab
}

// Each step's date, and what it's counted under.
fn steps(tab: BrowserTab) -> List<Text> {
  (dates, lines) = (tab.texts(css("dialog time")), tab.texts(css("dialog li > span")))
  List.filled_by(dates.size, at => "{dates[at]}: {lines[at]}")
}

test "a career counts the aging that the bridge does, and not a hire that it doesn't" {
  tab = open_career("Freya Ortiz", "/?group=Commercial&service=1-2")
  expect steps(tab) == [
    "2 Jul 2022: Not counted",
    "1 Jan 2023: Aged in",
    "1 Jul 2024: Aged out",
    "28 Jun 2025: Not counted",
    "1 Dec 2025: Not counted",
  ]
}
