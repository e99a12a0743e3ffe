import test_tabs { BrowserTab, css, open_tab }
import ../invent/company { invent }
import ../roll_call { Question, tally }

with test_tabs

fn numbers_in_row(tab: BrowserTab, row: Int) -> List<F64> {
  tab.texts(css("#restatement tbody tr:nth-child({row}) > :not(:first-child)")).map(text => {
    plain = text.replace("−", "-").replace("%", "").replace(" pts", "")
    plain.to_float() else panic("that isn't a number")
  })
}

test "the reorganizations that redrew a group explain the whole gap between the charts" {
  tab = open_tab("/?group=Customers")
  rows = tab.texts(css("#restatement tbody tr"))
  expect rows[0] == tally(invent(0), Question { group: "Customers" }).table_row("As it was")
  expect rows[4] == tally(invent(0), Question { group: "Customers", is_restated: true })
    .table_row("Today’s chart")
  expect tab.has_text(css("#restatement header"), "backdates one reorganization, oldest first.")
  expect tab.texts(css(".cause")) == [
    "3 Support moves under Commercial 1 Nov 2023",
    "6 Logistics moves under Customers 1 Dec 2025",
    "7 Training merges into Personnel 1 Jun 2026",
  ]

  numbers = [1, 2, 3, 4, 5].map(row => numbers_in_row(tab, row))
  expect numbers[1][0] == -F64(tally(invent(0), Question { group: "Support" }).start)
  for row in numbers { expect row[..7].sum() == row[7] }
  for column in 0..10 {
    expect numbers[..4].sum(row => row[column]).is_near(numbers[4][column], 0.001)
  }
}

test "after the last reorganization there's nothing to explain" {
  tab = open_tab("/?group=Customers&months=54-59")
  expect tab.count(css(".cause")) == 0 and tab.is_visible("Nothing, for this selection.")
}
