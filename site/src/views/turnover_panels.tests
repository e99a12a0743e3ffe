import test_tabs { css, open_tab }
import ../invent/company { invent }
import ../roll_call { Question, days_served_in, tally }
import ./drawn { expect_column, point_at_cell }

with test_tabs

fn legend(question: Question) -> List<Text> {
  company = invent(0)
  then = tally(company, question)
  today = tally(company, Question { ..question, is_restated: true })
  [then.turnover(), "{then.rate(then.transfers_out).to_fixed(1)}%", today.turnover()]
}

test "each band of service has its own rates, whichever are selected" {
  band = each(0..7)
  tab = open_tab("/?group=Customers&months=12-23&service=2-3")
  question = Question {
    group: "Customers",
    months: (12, 23),
    days_served: days_served_in(band, band),
  }

  expect_column(tab, "#service", band, invent(0), question)
}

test "brushing a length of service changes the bridge and the other turnover chart" {
  tab = open_tab("/?group=Customers")
  question = Question { group: "Customers", days_served: (0, 365) }
  point_at_cell(tab, "#service", 0, 7)
  expect tab.texts(css("#service .title")) == ["Service of under 6 months"]
  tab.pointer_down()
  point_at_cell(tab, "#service", 1, 7)
  tab.pointer_up()
  tab.hover(css("h1"))
  expected = legend(question)
  expect tab.texts(css("#service .legend b")) == expected
  expect tab.texts(css("#leavers .legend b")) == expected
  expect tab.texts(css("#bridge .flow-aged_out b")) == ["−{tally(invent(0), question).aged_out}"]
}

test "a quarter is cut to the selected months, and redrawing is tagged and not counted" {
  tab = open_tab("/?group=Customers&months=13-30")
  expect tab.texts(css("#leavers .labels span")) == ["2023", "Q2", "Q3", "Q4", "2024", "Q2", "Q3"]
  expect_column(tab, "#leavers", 0, invent(0), Question { group: "Customers", months: (13, 14) })
  reorganized = Question { group: "Customers", months: (21, 23) }
  expect_column(tab, "#leavers", 3, invent(0), reorganized)
  expect tab.texts(css(".column:nth-child(4) .tag"))
    == ["−{tally(invent(0), reorganized).redrawn_out}"]
}

test "a year is shown by month, and pointing at one reads it out" {
  tab = open_tab("/?group=Customers&months=12-23")
  expect tab.is_visible("Turnover by month") and tab.count(css("#leavers .column")) == 12
  tab.hover(css("#leavers .column:nth-child(3)"))
  expect tab.texts(css("#leavers .title")) == ["Mar 2023"]
  expect tab.texts(css("#leavers .legend b"))
    == legend(Question { group: "Customers", months: (14, 14) })
}

test "a group with nobody in it has no rates" {
  expect open_tab("/?group=Brand&months=24-35").texts(css("#leavers .legend b")) == ["–", "–", "–"]
}

test "the switch restates both turnover charts" {
  then = tally(invent(0), Question { group: "Sales" })
  today = tally(invent(0), Question { group: "Sales", is_restated: true })
  tab = open_tab("/?group=Sales")
  tab.click("Restate on today’s chart")
  expected: List<Text> = [
    today.turnover(),
    "{today.rate(today.transfers_out).to_fixed(1)}%",
    then.turnover(),
  ]
  expect tab.texts(css("#service .legend b")) == expected
  expect tab.texts(css("#leavers .legend b")) == expected
}

test "the line about tags shows only when there are some, and moves no chart" {
  tab = open_tab("/?group=Customers&months=12-23")
  tab.resize(1440, 900)
  before = tab.bounding_boxes(css(".plot"))
  expect tab.screen().contains("Tags count people")
  tab.click("2022")
  expect not tab.screen().contains("Tags count people")
  expect tab.bounding_boxes(css(".plot")) == before
}

test "quarters are named for up to 24 months, and after that only years are" {
  (months, labels) =
    each(("1-24", "2022,Q2,Q3,Q4,2023,Q2,Q3,Q4,2024"), ("1-25", "2022,,,,2023,,,,2024"))
  tab = open_tab("/?months={months}")
  expect tab.count(css("#leavers .column")) == 9
  expect tab.texts(css("#leavers .labels span")).join(",") == labels
}
