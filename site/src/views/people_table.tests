import test_tabs { BrowserTab, css, open_tab, role }
import ../invent/company { invent }
import ../roll_call { Question, tally }
import ./tables { download, downloaded_rows, search }

with test_tabs

test "a bar of the bridge lists just the people that it counts" {
  it = tally(invent(0), Question { group: "Customers", months: (12, 23) })
  tab = open_tab("/?group=Customers&months=12-23")
  tab.click("Transfers out: {it.transfers_out} people")
  expect tab.texts(css("#details tbody tr > :nth-child(4)"))
    == List.filled(it.transfers_out, Text("Transfers out"))
  tab.click("Redrawn in: 0 people")
  expect tab.count(css("#details .swatch")) == 0
}

test "the download has every page of what's listed, on the chart that's shown" {
  it = tally(invent(0), Question { group: "Customers", is_restated: true })
  tab = open_tab("/?group=Customers&chart=today")
  tab.click("Departures: {it.departures} people")
  expect downloaded_rows(tab).size == it.departures
}

test "an empty list says so" {
  tab = open_tab("/?group=Brand&chart=today")
  tab.click(role(:tab, "Joiners and leavers"))
  expect tab.is_visible("Nobody joined or left this selection.")
}

test "a name opens that person's career, which goes if the selection changes under it" {
  tab = open_tab("/")
  tab.click("Invent another company")
  tab.click(role(:tab, "Joiners and leavers"))
  first = css("#details tbody tr:first-child button")
  [name, id, date, ..] = tab.texts(css("#details tbody tr:first-child > *")) else panic("no row")
  tab.click(first)
  expect tab.texts(css("dialog h2")) == ["{name} Id {id}"]
  expect tab.texts(css("dialog time")).has(date)
  tab.click("Close")
  tab.click(first)
  tab.back()
  expect not tab.is_visible(css("dialog h2"))
}

fn lines_about(name: Str, address: Str) -> List<Text> {
  tab = open_tab(address)
  tab.click(role(:tab, "Joiners and leavers"))
  downloaded_rows(tab).filter_map(line => Text(try line.cut_text(",{name},").1))
}

test "someone who moves inside Sales on the day that it splits neither joins nor leaves" {
  expect lines_about("Tariq Lang", "/?company=78&months=48-48&group=Telesales").size == 1
  group = each("Sales", "Enterprise")
  expect lines_about("Tariq Lang", "/?company=78&months=48-48&group={group}").is_empty()
}

test "someone who leaves Brand on the day that it merges is its transfer, and not Marketing's" {
  expect lines_about("Dalia Lopez", "/?company=2&months=31-31&group=Brand")
    == ["2024-08-01,Transfers out,Commercial › Brand › Studio,Corporate › Legal › Contracts,0.6"]
  expect lines_about("Dalia Lopez", "/?company=2&months=31-31&group=Marketing").is_empty()
}

test "searching for what any cell says finds its row" {
  set_time_limit(120s)
  tab = open_tab("/?group=Sales")
  tab.click(css("#bridge .flow-hire button"))
  first = css("#details tbody tr:first-child > *")
  cells = tab.texts(first)
  expect cells.last() == "0.0"
  for cell in cells {
    search(tab, cell)
    expect tab.texts(first) == cells
  }
}

// Returns the name, id, date and line of the bridge of each row that's found.
fn found_by(tab: BrowserTab, words: Str) -> List<Text> {
  search(tab, words)
  tab.texts(css("#details tbody tr > :nth-child(-n + 4)")).chunks(4).map(row => row.join(", "))
}

test "namesakes are told apart by their ids, which the search finds" {
  tab = open_tab("/")
  tab.click(role(:tab, "Joiners and leavers"))
  (first, second) =
    ("Anders Jensen, 1394, 28 Nov 2023, Hires", "Anders Jensen, 1512, 28 Jun 2024, Hires")
  expect found_by(tab, "Anders Jensen").filter(row => row.ends_with("Hires")) == [first, second]
  expect found_by(tab, "1512") == [second]
}

fn offers_other_exits(tab: BrowserTab) -> Bool {
  tab.click(css("#details button:not(th *)", showing: "Counted under"))
  is_offered = tab.count(css("#details label", showing: "Other exits")) == 1
  tab.press("escape")
  is_offered
}

test "ticking all four reasons drops a filter for other exits, for good" {
  tab = open_tab("/?group=Operations&reasons=resigned")
  tab.click("Other exits: 64 people")
  expect downloaded_rows(tab).map(line => line.contains(",Other exits,")) == List.filled(64, true)
  expect offers_other_exits(tab)
  tab.click("Count all four reasons")
  expect downloaded_rows(tab).size == 235
  expect not offers_other_exits(tab) and not tab.screen().contains("Other exits")
  tab.back()
  expect downloaded_rows(tab).size == 235
}

test "that filter is dropped by Forward too, while the list is out of sight, but no other is" {
  (bar, listed) = each(("Other exits: 64 people", 235), ("Hires: 90 people", 90))
  tab = open_tab("/?group=Operations&reasons=resigned")
  tab.click("Count all four reasons")
  tab.back()
  tab.click(bar)
  tab.click(role(:tab, "Groups inside"))
  tab.forward()
  tab.click(role(:tab, "Joiners and leavers"))
  expect downloaded_rows(tab).size == listed
}

test "a reason's count lists just its people, whether or not it's ticked" {
  (reasons, line) = each(("", "Departures"), ("resigned", "Other exits"))
  tab = open_tab("/?group=Operations&reasons={reasons}")
  tab.click("Hires: 90 people")
  tab.click("Laid off: 43 people")
  expect tab.texts(css("#details tbody tr > :nth-child(3)")) == List.filled(10, Text("15 Mar 2024"))
  saved = downloaded_rows(tab)
  expect saved.size == 43
  expect saved.all(it => it.contains(",2024-03-15,{line},") and it.contains(",Laid off,"))
  expect tab.downloads()[0]
    .text()
    .lines()[0]
    .ends_with("Id,Name,Date,Counted under,From,To,Years of service")
  for (button, count) in [("Resigned", 51), ("Dismissed", 18), ("Retired", 3), ("Hires", 90)] {
    tab.click("{button}: {count} people")
    expect downloaded_rows(tab).size == count
  }
}

test "a count of nobody lists nobody, until the filter is reset" {
  tab = open_tab("/?months=12-23")
  tab.click("Laid off: 0 people")
  expect downloaded_rows(tab).is_empty()
  tab.click("Reset")
  expect tab.count(css("#details tbody .swatch")) == 10
}

// She left on the day that her team went to Enterprise.
test "the CSV has its name, a byte order mark, and CR LF after each line" {
  tab = open_tab("/?group=Sales&months=31-31")
  tab.click(css("#bridge .flow-departure button"))
  file = download(tab)
  expect file.name == "joiners-and-leavers.csv"
  expect file.text()
    == "\u{feff}Id,Name,Date,Counted under,From,To,Years of service\r\n"
      + "1378,Yara Ortiz,2024-08-01,Departures,Commercial › Sales › Key accounts,Resigned,0.8\r\n"
}
