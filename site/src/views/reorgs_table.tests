import test_tabs { css, open_tab, role }
import ../invent/company { invent }
import ../roll_call { Question, tally }

with test_tabs

test "a reorganization leads to the group that it emptied, as it was at the time" {
  it = tally(invent(0), Question { group: "Brand", months: (8, 19) })
  tab = open_tab("/?chart=today&service=0-0")
  tab.click(role(:tab, "Reorganizations"))
  rows = tab.texts(css("#details tbody tr"))
  expect rows.size == 7
  expect rows[1] == "2 Brand merges into Marketing 1 Mar 2023 Studio, Press {it.redrawn_out}"
  tab.click("Brand merges into Marketing")
  expect tab.texts(css("#bridge .bar")) == it.written()
  tab.click("Support moves under Commercial")
  expect tab.texts(css(".hub span")) == ["Customers"]
}
