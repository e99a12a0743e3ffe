import test_tabs { BrowserTab, css, open_tab, role, wait }
import ../figures/reorg_rows { year_around }
import ../invent/company { invent }
import ../roll_call { Question, tally }
import ../rules/units { all_groups }
import ./drawn { point_at_cell }
import ./tables { column }

with test_tabs

test "every department that was in a division has its bridge, even one that closed" {
  company = invent(0)
  tab = open_tab("/?group=Commercial")
  whole = Question { group: "Commercial" }
  then = ["Sales", "Enterprise", "Marketing", "Brand", "Support"]
  names =
    then.map(it => if it == "Support" { "Support Came from Customers on 1 Nov 2023" } else { it })
  expect tab.texts(css("#details tbody tr"))
    == List.filled_by(
      then.size,
      at => tally(company, Question { group: then[at] }).table_row(names[at]),
    ) + [tally(company, whole).table_row("Commercial total")]
  tab.click(css("#details button", text: "Brand"))
  tab.click("Restate on today’s chart")
  expect tab.is_visible("Brand has no teams on this chart in these months.")
  tab.click("Up to Commercial")
  today = then.filter(group => group != "Brand")
  expect tab.texts(css("#details tbody tr"))
    == today.map(group => tally(company, Question { group, is_restated: true }).table_row(group))
      + [tally(company, Question { ..whole, is_restated: true }).table_row("Commercial total")]
}

fn last_row(tab: BrowserTab) -> Text? { tab.texts(css("#details tbody tr")).last() }

test "the table ends with a total that isn't a link, and whose rates aren't averages" {
  tab = open_tab("/?group=IT&months=24-35")
  expect column(tab, "Group") == ["Helpdesk", "Networks", "IT total"]
  expect column(tab, "Turnover") == ["26.0%", "5.5%", "16.0%"]
  expect last_row(tab) == "IT total 37 +9 +3 0 −6 −5 0 38 16.0% 29.3%"
  expect tab.texts(css("#details tbody :is(a, button)")) == ["Helpdesk", "Networks"]
}

test "sorting never moves the total or changes it, for a screen reader either" {
  set_time_limit(120s)
  tab = open_tab("/?months=23-23")
  for heading in tab.texts(css("#details thead th")) {
    // Up, down, and back to the chart's order.
    for _ in 0..3 {
      tab.click(css("#details th button", text: heading))
      expect tab.texts(css("#details tbody tr"))[5..]
        == ["Company total 1,122 +11 0 0 −14 0 0 1,119 14.7% 14.7%"]
      expect tab.attribute(css("#details table"), "aria-rowcount") == "7"
      expect tab.attribute(css("#details tr.total"), "aria-rowindex") == "7"
    }
  }
}

test "the total follows the switch, and is marked by its own base" {
  tab = open_tab("/?group=Marketing&months=0-2")
  expect last_row(tab) == "Marketing total 36 +1 +1 0 −1 −1 0 36 11.3%† 22.5%†"
  expect tab.name_of(css("#details tr.total > :last-child .small-base")) == "small base"
  tab.click("Restate on today’s chart")
  expect last_row(tab) == "Marketing total 61 +3 +1 0 −2 −1 0 62 13.1% 19.7%"
  expect column(tab, "Turnover").count(rate => rate.ends_with("†")) == 4
}

test "a mark is explained even if only the total has one" {
  tab = open_tab("/?group=Brand")
  expect column(tab, "Turnover") == ["23.0%", "8.5%", "0.0%†"]
  expect tab.is_visible(css("#details .small-base-note"))
}

test "the total follows the length of service and the ticked reasons" {
  tab = open_tab("/?group=Factory&months=24-26&service=1-2&reasons=resigned,retired")
  expect last_row(tab) == "Factory total 28 0 0 0 +6 −2 −7 0 0 −4 21 31.7%† 142.5%†"
  for reason in ["Dismissed", "Laid off"] { tab.click(reason) }
  expect last_row(tab) == "Factory total 28 0 0 0 +6 −9 0 0 −4 21 142.5%† 142.5%†"
}

test "the total follows a brush while it's being dragged" {
  set_time_limit(120s)
  tab = open_tab("/?group=IT&months=0-5")
  point_at_cell(tab, "#timeline", 24, 60)
  tab.pointer_down()
  point_at_cell(tab, "#timeline", 35, 60)
  expect last_row(tab) == "IT total 37 +9 +3 0 −6 −5 0 38 16.0% 29.3%"
}

test "a total of nobody has dashes for its rates" {
  expect last_row(open_tab("/?group=Legal&months=0-0&service=0-0"))
    == "Legal total 0 0 0 0 0 0 0 0 0 0 – –"
}

test "where there's no table, there's no total" {
  (address, words) = each(
    ("/?group=Web", "A team is the smallest unit, so there are no groups inside it."),
    ("/?group=Brand&chart=today", "Brand has no teams on this chart in these months."),
  )
  expect open_tab(address).texts(css("#details [role=tabpanel]")) == [words]
}

test "someone who goes from one row to another doesn't join or leave the total" {
  tab = open_tab("/")
  expect column(tab, "Transfers in") == ["+16", "+22", "+8", "+19", "+14", "0"]
  expect column(tab, "Redrawn out") == ["0", "0", "−116", "0", "0", "0"]
  expect last_row(tab) == "Company total 1,074 +402 0 0 −340 0 0 1,136 15.3% 15.3%"
  expect tab.has_text(css("#details"), "So a column doesn’t always add up to its total.")
}

test "a closed department's total doesn't end with people who now belong to another" {
  tab = open_tab("/?group=Brand")
  expect column(tab, "End") == ["17", "13", "0"]
  expect last_row(tab) == "Brand total 28 +1 +1 0 0 −1 −29 0 0.0%† 634.1%†"
}

test "on a phone, the total's name stays in view while the table scrolls sideways" {
  set_time_limit(120s)
  tab = open_tab("/?group=IT")
  tab.resize(360, 800)
  (names, rate) = (css("#details td:first-child"), css("#details tr.total > :last-child"))
  before = tab.bounding_boxes(names).map(box => box.x)
  expect before.size == 3 and tab.bounding_box(rate).x > 360.0
  tab.scroll_by(css("#details :has(> table)"), 1000.0, 0.0)
  wait(500ms)
  expect tab.bounding_box(rate).x < 360.0
  expect tab.bounding_boxes(names).map(box => box.x) == before
}

test "a row that left in the selected months says so, and keeps its figures" {
  tab = open_tab("/?group=Customers&months=22-35")
  expect column(tab, "Group")
    == ["Support Moved to Commercial on 1 Nov 2023", "Field", "Training", "Customers total"]
  expect column(tab, "Departures")[0] == "−40" and column(tab, "Departures")[3] == "−16"
}

test "a move has no line outside the selected months, or on today's chart" {
  set_time_limit(120s)
  for (address, names) in [
    ("/?group=Customers&months=12-21", "Support, Field, Training, Customers total"),
    ("/?group=Customers&months=23-35", "Field, Training, Customers total"),
    ("/?group=Customers&chart=today", "Field, Logistics, Customers total"),
  ] {
    expect column(open_tab(address), "Group").join(", ") == names
  }
}

test "a department says where it came from or went, but not that it opened or closed" {
  set_time_limit(120s)
  rest = each("", "&service=1-2&reasons=resigned")
  expect column(open_tab("/?group=Customers&months=0-59{rest}"), "Group") == [
    "Support Moved to Commercial on 1 Nov 2023",
    "Field",
    "Training",
    "Logistics Came from Operations on 1 Dec 2025",
    "Customers total",
  ]
  expect column(open_tab("/?group=Commercial{rest}"), "Group") == [
    "Sales",
    "Enterprise",
    "Marketing",
    "Brand",
    "Support Came from Customers on 1 Nov 2023",
    "Commercial total",
  ]
}

test "a team says where it came from or went" {
  set_time_limit(120s)
  (went, came) = ("Moved to Marketing on 1 Mar 2023", "Came from Brand on 1 Mar 2023")
  expect column(open_tab("/?group=Brand"), "Group")
    == ["Studio {went}", "Press {went}", "Brand total"]
  expect column(open_tab("/?group=Marketing"), "Group")
    == ["Campaigns", "Events", "Studio {came}", "Press {came}", "Marketing total"]
  split = "Moved to Enterprise on 1 Aug 2024"
  expect column(open_tab("/?group=Sales"), "Group")
    == ["Retail", "Telesales", "Key accounts {split}", "Partners {split}", "Sales total"]
}

test "a line is under its row's name, a screen reader reads it, and the note explains it" {
  set_time_limit(120s)
  tab = open_tab("/?group=Customers&months=22-35")
  cell = "#details tbody tr:first-child > :first-child"
  (name, line) = (tab.bounding_box(css("{cell} button")), tab.bounding_box(css("{cell} p")))
  expect line.y >= name.y + name.height
  expect tab.is_visible(role(:cell, "Support Moved to Commercial on 1 Nov 2023"))
  expect tab.has_text(
    css("#details"),
    "A line under its name says when it came from another parent",
  )
}

fn adds_up(tab: BrowserTab, heading: Str) -> Bool {
  var counts = column(tab, heading).map(cell => {
    cell.replace("−", "-").replace(",", "").to_int() else panic("that isn't a count")
  })

  total = counts.pop()
  counts.sum() == total
}

// These two companies have every kind of change, and a department that opens in a new division.
test "around any reorganization, the rows add up to the total, or one says that it came or moved" {
  set_time_limit(120s)
  (seed, index) = (each(2, 4), each(0..7))
  history = invent(seed).history
  months = year_around(history, index)
  for group in all_groups.filter(it => history.redraws(index, it)) {
    tab = open_tab("/?company={seed}&group={group.label()}&months={months.first}-{months.last}")
    expect ["Start", "Hires", "Departures", "End"].all(heading => adds_up(tab, heading))
      or column(tab, "Group").any(name => name.contains("Came from") or name.contains("Moved to"))
    tab.close()
  }
}

test "a sorted row keeps its own line, and leads to its own group" {
  set_time_limit(120s)
  tab = open_tab("/?group=Customers&months=0-59")
  tab.click(css("#details th button", text: "Group"))
  expect column(tab, "Group") == [
    "Field",
    "Logistics Came from Operations on 1 Dec 2025",
    "Support Moved to Commercial on 1 Nov 2023",
    "Training",
    "Customers total",
  ]
  tab.click(css("#details button", text: "Logistics"))
  split = "Moved to Sourcing on 1 Aug 2022"
  expect column(tab, "Group")
    == ["Buying {split}", "Planning {split}", "Transport", "Warehouse", "Logistics total"]
}
