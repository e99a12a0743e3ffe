import test_tabs { css, open_tab, wait }
import ../invent/company { invent }
import ../roll_call { Question, tally }

with test_tabs

fn wedge(group: Str, is_restated: Bool = false) -> Text {
  "{group}, {tally(invent(0), Question { group, months: (12, 12), is_restated }).start} people"
}

test "drilling in by the keys, and back out through the hub" {
  tab = open_tab("/")
  for group in ["Customers", "Support", "Live chat"] {
    tab.press_in(wedge(group), "enter")
    wait(1s)
    expect tab.texts(css(".hub span")) == [group]
    expect tab.texts(css(".hub b")) == tab.texts(css("#bridge li:first-child .bar"))
  }

  expect tab.count(css("g.dimmed")) == 2
  for group in ["Support", "Customers", "Company"] { tab.click("Up to {group}") }
  wait(1s)
  expect tab.count(css(".depth-1")) == 5 and tab.is_disabled(css(".hub"))
}

test "pointing at a wedge names it, and a click drills in" {
  tab = open_tab("/?company=1")
  tab.point_at(css(".rings > svg"), 20.0, -140.0)
  expect tab.texts(css(".hub span")) == ["Software"]
  tab.pointer_down()
  tab.pointer_up()
  wait(1s)
  expect tab.texts(css(".rings text")) == ["Web", "Mobile", "Cloud", "Analytics", "Vision"]
  expect tab.texts(css("g:has(.hatched) text")) == ["Analytics", "Vision"]
}

test "the rings follow the day and the switch, even one that's thrown in mid-glide" {
  tab = open_tab("/?group=Commercial")
  departments = css("g:has(.depth-2) text")
  expect tab.texts(departments) == ["Sales", "Marketing", "Brand"]
  tab.click("At end")
  wait(1s)
  expect tab.texts(departments) == ["Sales", "Enterprise", "Marketing", "Support"]
  expect tab.texts(css(".hub b")) == tab.texts(css("#bridge li:last-child .bar"))
  tab.click("At start")
  wait(100ms)
  tab.click("Restate on today’s chart")
  wait(1s)
  expect tab.texts(departments) == ["Sales", "Enterprise", "Marketing", "Support"]
  expect tab.is_visible(wedge("Marketing", is_restated: true))
}

test "the rings count only the selected length of service" {
  newcomers = tally(invent(0), Question { group: "Support", days_served: (0, 365) })
  expect open_tab("/?service=0-1").is_visible("Support, {newcomers.start} people")
}

test "a department that doesn't exist yet is empty" {
  tab = open_tab("/?group=Enterprise")
  expect tab.count(css(".rings g")) == 0
  expect tab.is_visible("There’s nobody to count here on this day.")
}

test "an empty sunburst says how many are at the end, and one click shows them" {
  tab = open_tab("/?group=Enterprise")
  tab.resize(1024, 800)
  expect tab.texts(css(".other-end")) == ["62 people are here at the end. Show them"]
  tab.click("Show them")
  wait(1s)
  expect tab.is_focused(css("#sunburst")) and not tab.is_visible("Show them")
  tab.hover(css("h1"))
  expect tab.texts(css(".hub")) == ["62 Enterprise"]
  expect tab.texts(css(".rings text")) == ["Key accounts", "Partners"]
  expect tab.attribute("At end", "aria-pressed") == "true"
}

test "a department that has closed offers its start" {
  count = tally(invent(0), Question { group: "Brand" }).start
  tab = open_tab("/?group=Brand")
  expect not tab.is_visible("Show them")
  tab.click("At end")
  expect tab.texts(css(".other-end")) == ["{count} people are here at the start. Show them"]
  tab.press_in("Show them", "enter")
  expect tab.texts(css(".hub")) == ["{count} Brand"]
}

test "a team with nobody of that service has the offer too" {
  counted = tally(invent(0), Question { group: "Contracts", days_served: (365, 730) })
  expect counted.start == 0
  expect open_tab("/?group=Contracts&service=2-2").texts(css(".other-end"))
    == ["{counted.end} people are here at the end. Show them"]
}

test "nothing is offered if both ends are empty, or neither is" {
  tab = open_tab("/?group=Enterprise&{each("months=0-11", "chart=today")}")
  expect tab.is_visible(css(".hub")) and not tab.is_visible("Show them")
}

fn color_of(tab: test_tabs.BrowserTab, group: Str) -> Text? {
  tab.attribute(css("g[aria-label^='{group},'] > path:first-child"), "style")
}

test "a redrawn team wears the color of its division on the other chart" {
  tab = open_tab("/")
  (customers, commercial) = (color_of(tab, "Customers"), color_of(tab, "Commercial"))
  expect customers != commercial
  expect color_of(tab, "Support") == customers and color_of(tab, "Live chat") == commercial
  tab.click("Restate on today’s chart")
  expect color_of(tab, "Support") == commercial and color_of(tab, "Live chat") == customers
}

test "the hub stops naming a wedge that has gone from under the pointer" {
  tab = open_tab("/")
  tab.set_reduced_motion(true)
  tab.point_at(css(".rings > svg"), 20.0, -140.0)
  expect tab.texts(css(".hub span")) == ["Software"]
  tab.type("Find a group", "Enterprise")
  tab.press("enter")
  tab.hover(css("h1"))
  expect tab.texts(css(".hub")) == ["0 Enterprise"]
}

test "the notes say which day and which chart are pictured" {
  set_time_limit(120s)
  tab = open_tab("/?group=Customers")
  expect tab.texts(css("#sunburst .note")) == [
    "The staff of 31 Dec 2022, on that day’s chart. Choose a wedge to drill in.",
    "Hatched teams sit elsewhere today, and wear their new division’s color.",
  ]
  tab.click("At end")
  tab.click("Restate on today’s chart")
  expect tab.texts(css("#sunburst .note")) == [
    "The staff of 31 Dec 2024, placed on today’s chart. Choose a wedge to drill in.",
    "Hatched teams sat elsewhere then, and wear their old division’s color.",
  ]
  expect tab.texts(css(".hub b")) == ["150"]
}
