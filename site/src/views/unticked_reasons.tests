// What the rest of the page shows while a reason is unticked.
import test_tabs { BrowserTab, css, open_tab, role }
import ./tables { column }

with test_tabs

const resignations = "/?group=Operations&reasons=resigned"

// Turnover, apparent turnover and departures.
fn figures(tab: BrowserTab) -> List<Text> { tab.texts(css("#summary .figure"))[1..4].list() }

fn bridge(tab: BrowserTab) -> Text { tab.texts(css("#bridge li")).join(", ") }

test "turnover counts only the ticked reasons, and the bridge has a line for the rest" {
  tab = open_tab(resignations)
  expect figures(tab) == ["9.9%", "24.3%", "51"]
  expect tab.texts(css("#summary .other"))[1] == "Today’s chart: 9.0%"
  expect bridge(tab)
    == "Start 263, Hires +90, Transfers in +19, Redrawn in 0, Departures −51, "
      + "Other exits −64, Transfers out −11, Redrawn out 0, End 246"
}

test "both tables have a column for other exits, and each share follows the ticked reasons" {
  tab = open_tab(resignations)
  headings = ["Departures", "Other exits", "Turnover"]
  expect tab.texts(css("#restatement .reorg-number")) == ["5", "6"]
  expect headings.map(it => column(tab, it, panel: "#restatement")[1]) == ["−5", "0", "−0.3 pts"]
  expect headings.map(it => column(tab, it, panel: "#restatement")[2]) == ["+16", "+9", "−0.6 pts"]
  expect column(tab, "Group")[0] == "Factory"
  expect headings.map(it => column(tab, it)[0]) == ["−26", "−54", "10.6%"]
}

test "the turnover charts leave other exits out of their bars, dots and axes" {
  (address, quarter, dot, veterans, top) = each(
    (resignations, "12.0%", "13.8%", "3.2%", "25%"),
    ("/?group=Operations", "78.1%", "90.0%", "20.9%", "100%"),
  )
  tab = open_tab(address)
  said = tab.name_of(css("#leavers .column:nth-child(5)"))
  expect said.starts_with("Jan 2024 – Mar 2024: departures {quarter},")
  expect said.ends_with("Today’s chart: departures {dot}")
  expect tab.name_of(css("#service .column:last-child"))
    .starts_with("10 years or more: departures {veterans},")
  expect tab.texts(css("#leavers .tick")).last() == top
}

test "other exits and aging share a bridge" {
  tab = open_tab("/?group=Factory&months=24-26&service=1-2&reasons=resigned,retired")
  expect figures(tab) == ["31.7%†", "142.5%†", "2"]
  expect bridge(tab)
    == "Start 28, Hires 0, Transfers in 0, Redrawn in 0, Aged in +6, Departures −2, "
      + "Other exits −7, Transfers out 0, Redrawn out 0, Aged out −4, End 21"
}

test "both lines of exits are shown, even at zero" {
  tab = open_tab("/?reasons=laid-off&months=12-23")
  expect figures(tab) == ["0.0%", "14.4%", "0"]
  expect bridge(tab).contains("Departures 0, Other exits −158,")
  tab.visit("/?group=Brand&months=13-14&reasons=resigned")
  expect bridge(tab).contains("Departures 0, Other exits 0,")
}

test "the choice outlasts drilling, brushing, the switch and inventing, but not a reorganization" {
  set_time_limit(120s)
  tab = open_tab(resignations)
  tab.type("Find a group", "Commercial")
  tab.press("enter")
  expect figures(tab)[0] == "14.8%"
  tab.click("2025")
  tab.press_in("Shortest service, <6m", "right")
  tab.click("Restate on today’s chart")
  tab.click("Invent another company")
  expect tab.address()
    == "/?company=1&group=Company&months=36-47&service=1-6&chart=today&reasons=resigned"
  expect tab.screen().contains("Other exits")
  tab.click(role(:tab, "Reorganizations"))
  tab.click(css("#details tbody tr:first-child button"))
  expect not tab.address().contains("reasons") and not tab.screen().contains("Other exits")
}

test "every kind of headline names the ticked reasons, and so do the definitions" {
  (address, people) = each(
    ("/?reasons=laid-off&months=12-23", "people who were laid off"),
    ("/?group=Brand&reasons=retired,resigned", "people who resigned or retired"),
    (
      "/?group=Factory&reasons=resigned,dismissed,retired",
      "people who resigned, were dismissed or retired",
    ),
    (resignations, "people who resigned"),
  )
  tab = open_tab(address)
  expect tab.has_text(css("#headline"), "Turnover counts only {people}.")
  expect tab.has_text(css("main > footer"), "Here that’s {people}. The rest are other exits.")
  tips =
    ["Turnover", "Departures"].map(it => tab.attribute(css("dt", text: it), "data-tip") else "")
  expect tips[0].starts_with("Only {people}, per year")
    and tips[1] == "Only {people} from this group."
}
