import test_tabs { css, open_tab, wait }

with test_tabs

// Between them, these have the most columns, and the longest names, counts and rates.
const addresses: List<Text> = [
  "/?group=Enterprise",
  "/?group=Enterprise&service=0-0&months=31-31&chart=today",
  "/?months=0-59&service=0-5",
  "/?group=Customers&months=0-59&service=0-5",
  "/?group=Customers&months=22-22&service=1-1",
  "/?group=Brand&months=13-14&service=1-6",
  "/?group=Factory&months=24-26&service=1-2",
  "/?group=Customers&months=0-59&service=1-2",
  "/?group=Commercial&service=1-2",
]

test "both tables of bridges show all their columns at 1024 pixels" {
  set_time_limit(120s)
  tab = open_tab(each(addresses) + each("", "&reasons=resigned,retired"))

  // A scroll bar can take 17 of them. From 1537 on, the columns have their usual room.
  for width in [1024, 1007, 1441, 1537] {
    tab.resize(width, 800)
    tab.click(css("#details th button", text: "Apparent"))
    wait(500ms)
    for panel in ["#restatement", "#details"] {
      expect tab.texts(css("{panel} thead th")).last() == "Apparent"
      expect not tab.overflows_horizontally(css("{panel} :has(> table)"))
    }
  }
}
