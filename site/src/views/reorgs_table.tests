import test_tabs { css, open_tab, role }
import ../invent/company { invent }
import ../roll_call { Question, tally }

with test_tabs

test "a reorganization leads to the group that it emptied, as it was at the time" {
  it = tally(invent(0), Question { group: "Brand", months: (8, 19) })
  tab = open_tab("/?chart=today&service=0-0")
  tab.click(role(:tab, "Reorganizations"))
  rows = tab.texts(css("#details tbody tr"))
  expect rows.size == 7
  expect rows[1] == "2 Brand merges into Marketing 1 Mar 2023 Studio, Press {it.redrawn_out}"
  tab.click("Brand merges into Marketing")
  expect tab.texts(css("#bridge .bar")) == it.written()
  tab.click("Support moves under Commercial")
  expect tab.texts(css(".hub span")) == ["Customers"]
}

test "a sorted reorganization keeps its number, and leads to its own group and months" {
  set_time_limit(120s)
  tab = open_tab("/")
  tab.click(role(:tab, "Reorganizations"))
  tab.click(css("#details th button", text: "People redrawn"))
  expect tab.texts(css("#details .reorg-number")) == ["2", "1", "5", "7", "4", "6", "3"]
  expect tab.texts(css("#details tbody tr > :last-child"))
    == ["29", "33", "34", "42", "61", "77", "116"]
  tab.click("Logistics moves under Customers")
  expect tab.address() == "/?company=0&group=Operations&months=41-52&service=0-6&chart=then"
  expect tab.texts(css("#summary .figure"))[..3] == ["282 → 216", "11.5%", "42.6%"]
}
