import test_tabs { css, open_tab, wait }
import ./invent/company { invent }
import ./roll_call { Question, tally }
import ./views/tables { column }

with test_tabs

test "the page fits its window, and no labels of the bridge collide" {
  set_time_limit(120s)
  tab = open_tab(
    "/?group=Key%20accounts&service={each("0-6", "1-2")}&reasons={each("", "resigned")}"
  )
  for width in [360, 500, 800, 1000, 1280, 1440] {
    tab.resize(width, 800)
    wait(500ms)
    expect not tab.overflows_horizontally(css("html"))
    labels = tab.bounding_boxes(css("#bridge .name"))
    for at in 1..labels.size { expect not labels[at].overlaps(labels[at - 1]) }
  }
}

test "clicking about at random breaks nothing" {
  set_time_limit(120s)
  open_tab(each("/", "/?group=Brand&chart=today&months=59-59&service=6-6")).run_random_steps(40)
}

test "once the pointer has left a chart, it reads as it would after a reload" {
  set_time_limit(120s)
  tab = open_tab("/?group=Enterprise&months=0-2")
  tab.set_reduced_motion(each(false, true))
  expected = tab.texts(css(".charts"))
  for chart in [".rings > svg", "#timeline .brush", "#service .brush", "#leavers .bars"] {
    tab.click("Up to Commercial")
    tab.click("Show all months")
    wait(1s)
    tab.point_at(css(chart), 100.0, 60.0)
    tab.back()
    tab.back()
    wait(1s)
    tab.hover(css("h1"))
    expect tab.texts(css(".charts")) == expected
  }
}

test "the toolbar never hides what has the focus" {
  set_time_limit(120s)
  (width, reasons) = each((360, ""), (800, ""), (1280, ""), (360, "resigned"))
  tab = open_tab("/?group=Customers&reasons={reasons}")
  tab.resize(width, 600)
  tab.focus(css("#details tbody tr:nth-last-child(2) button"))
  while not tab.is_focused("See the causes") {
    tab.press("shift+tab")
    (focused, toolbar) = (tab.bounding_box(css(":focus")), tab.bounding_box(css(".toolbar")))
    expect focused.y + focused.height / 2.0 > toolbar.y + toolbar.height
  }
}

test "the README's example runs as shown" {
  set_time_limit(120s)
  tab = open_tab("/?group=Customers")
  expect tab.texts(css("#summary .figure"))
    == ["215 → 112", "17.1%", "57.2%", "54", "8 in, 11 out", "0 in, 116 out"]
  tab.click("See the causes")
  expect column(tab, "Turnover", panel: "#restatement")
    == ["17.1%", "−7.2 pts", "+3.1 pts", "−0.3 pts", "12.7%"]
  expect tally(invent(0), Question { group: "Customers" }).person_days / 731 == 158
}
