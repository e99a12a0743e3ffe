import test_tabs { BrowserTab, css, open_tab }
import ./drawn { percentage }

with test_tabs

fn rows(tab: BrowserTab) -> List<Text> { tab.texts(css("#reasons tbody tr")) }

fn ticked(tab: BrowserTab) -> Text {
  ["Resigned", "Dismissed", "Laid off", "Retired"].filter(it => tab.is_checked(it)).join(", ")
}

fn turnover(tab: BrowserTab) -> Text { tab.texts(css("#summary .figure"))[1] }

const operations: List<Text> = [
  "Resigned 51 9.9% 40 9.0%",
  "Dismissed 18 3.5% 9 2.0%",
  "Laid off 43 8.3% 43 9.7%",
  "Retired 3 0.6% 3 0.7%",
]

test "each reason has a bar and both charts' figures, in amber where they differ" {
  tab = open_tab("/?group=Operations")
  expect rows(tab) == operations
  expect tab.texts(css("#reasons mark")) == ["40", "9.0%", "9", "2.0%", "9.7%", "0.7%"]
  for at, count in [51.0, 18.0, 43.0, 3.0] {
    expect percentage(tab, "#reasons tr:nth-child({at + 1}) .bar", "width")
      .is_near(count / 0.51, 0.01)
  }

  expect turnover(tab) == "22.2%" and not tab.screen().lower_ascii().contains("other exits")
  expect tab.texts(css("#reasons thead th")).last() == "Today’s chart"
  tab.click("Restate on today’s chart")
  expect tab.texts(css("#reasons thead th")).last() == "As it was"
  expect rows(tab)[0] == "Resigned 40 9.0% 51 9.9%"
}

test "unticked rows keep their figures, the last tick stays, and Back undoes a tick" {
  tab = open_tab("/?group=Operations&reasons=resigned")
  expect rows(tab) == operations
  expect ticked(tab) == "Resigned" and tab.is_disabled("Resigned")
  tab.click("Retired")
  expect turnover(tab) == "10.4%" and not tab.is_disabled("Resigned")
  expect tab.address().ends_with("&reasons=resigned,retired")
  expect tab.texts(css("#reasons tr:has(.flow-other_exit) label")) == ["Dismissed", "Laid off"]
  tab.back()
  expect turnover(tab) == "9.9%" and ticked(tab) == "Resigned"
}

test "order, repeats and unknown words in the address don't matter" {
  (words, expected, rate) = each(
    ("retired,quit,resigned,retired", "Resigned, Retired", "10.4%"),
    ("quit", "Resigned, Dismissed, Laid off, Retired", "22.2%"),
    ("", "Resigned, Dismissed, Laid off, Retired", "22.2%"),
  )
  tab = open_tab("/?group=Operations&reasons={words}")
  expect ticked(tab) == expected and turnover(tab) == rate
}

test "the checkboxes work by keyboard, and keep the focus" {
  tab = open_tab("/?group=Operations")
  for label in ["Resigned", "Dismissed", "Laid off"] {
    tab.press_in(label, "space")
    expect tab.is_focused(label)
  }

  expect ticked(tab) == "Retired" and turnover(tab) == "0.6%"
}

test "each chart's rates are marked by their own base, and a dash never is" {
  (selection, laid_off, marks, amber) = each(
    ("Factory&months=24-26&service=1-2&reasons=resigned,retired", "7 110.8%† 7 110.8%†", 8, 0),
    ("Brand&months=13-14&reasons=resigned", "0 0.0%† 0 –", 4, 4),
    ("Corporate&months=0-0", "0 0.0% 0 0.0%†", 4, 0),
  )
  tab = open_tab("/?group={selection}")
  expect rows(tab)[2] == "Laid off {laid_off}"
  if laid_off.starts_with("0") { expect rows(tab).all(row => row.ends_with(" {laid_off}")) }
  expect tab.count(css("#reasons .small-base")) == marks
    and tab.count(css("#reasons mark")) == amber
  expect tab.is_visible(css("#reasons .small-base-note"))
}

test "the panel fits every window, with room for its bars" {
  set_time_limit(120s)
  tab = open_tab(each("/?months=0-59", "/?group=Operations&months=26-26&service=6-6"))
  for width in [360, 800, 1220, 1400, 1440] {
    tab.resize(width, 800)
    expect not tab.overflows_horizontally(css("#reasons :has(> table)"))
    expect tab.bounding_boxes(css("#reasons .track")).all(track => track.width > 60.0)
  }
}
