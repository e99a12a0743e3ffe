import test_tabs { BrowserTab, css, open_tab, role }
import ./tables { downloaded_rows, search }

with test_tabs

fn open_career(name: Str, address: Str) -> BrowserTab {
  tab = open_tab(address)
  tab.click(role(:tab, "Joiners and leavers"))
  search(tab, name)
  tab.click(css("#details tbody tr:first-child button", text: name))
  tab
}

// Each step's date, and what it's counted under.
fn steps(tab: BrowserTab) -> List<Text> {
  (dates, lines) = (tab.texts(css("dialog time")), tab.texts(css("dialog li > span")))
  List.filled_by(dates.size, at => "{dates[at]}: {lines[at]}")
}

test "a career counts the aging that the bridge does, and not a hire that it doesn't" {
  tab = open_career("Freya Ortiz", "/?group=Commercial&service=1-2")
  expect tab.texts(css("dialog h2")) == ["Freya Ortiz Id 1114"]
  expect steps(tab) == [
    "2 Jul 2022: Not counted",
    "1 Jan 2023: Aged in",
    "1 Jul 2024: Aged out",
    "28 Jun 2025: Not counted",
    "1 Dec 2025: Not counted",
  ]
  expect tab.texts(css("dialog li b"))[..3]
    == ["Hired", "Reached 6 months of service", "Reached 2 years of service"]
  expect tab.texts(css("dialog .note")) == [
    "What each step counts as for Commercial (as it was), in Jan 2023 – Dec 2024, with service of 6 months to 2 years.",
  ]
}

test "with all months and any service, the hire counts and nobody ages" {
  expect steps(open_career("Freya Ortiz", "/?group=Commercial&months=0-59"))
    == ["2 Jul 2022: Hires", "28 Jun 2025: Not counted", "1 Dec 2025: Not counted"]
}

test "aging comes before a move on the same day" {
  tab = open_career("Ida Ahmed", "/?group=Contracts&service=2-2")
  expect tab.texts(css("dialog h2")) == ["Ida Ahmed Id 1212"]
  expect steps(tab).filter(step => not step.ends_with("Not counted"))
    == ["9 Dec 2023: Aged in", "9 Dec 2023: Transfers out"]
  expect tab.texts(css("dialog li:has(.swatch) small"))
    == ["Corporate › Legal › Contracts", "Corporate › Personnel › Payroll"]
}

const layoff = "/?group=Factory&months=24-26&service=1-2&reasons=resigned,retired"

test "an unticked layoff is another exit in a career, as it is in the list and the CSV" {
  tab = open_career("Leila Ortiz", layoff)
  expect tab.texts(css("dialog h2")) == ["Leila Ortiz Id 1363"]
  expect steps(tab)[1..] == ["11 Mar 2024: Aged in", "15 Mar 2024: Other exits"]
  expect tab.has_text(
    css("dialog .note"),
    "2 years. Departures are only people who resigned or retired.",
  )
  tab.click("Close")
  expect tab.texts(css("#details tbody tr > :is(:nth-child(3), :nth-child(4))"))
    == ["11 Mar 2024", "Aged in", "15 Mar 2024", "Other exits"]
  expect downloaded_rows(tab).map(line => line.split(',').list()[..4].join(","))
    == ["1363,Leila Ortiz,2024-03-11,Aged in", "1363,Leila Ortiz,2024-03-15,Other exits"]
}

test "a layoff isn't counted at all once the person has aged out" {
  tab = open_career("Ida Ortiz", layoff)
  expect tab.texts(css("dialog h2")) == ["Ida Ortiz Id 1053"]
  expect steps(tab).reversed()[..2] == ["15 Mar 2024: Not counted", "2 Mar 2024: Aged out"]
}
