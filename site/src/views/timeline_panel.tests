import test_tabs { BrowserTab, css, open_tab }
import ../invent/company { invent }
import ../roll_call { Question, tally }
import ./drawn { percentage, point_at_cell }

with test_tabs

fn point(tab: BrowserTab, month: Int) { point_at_cell(tab, "#timeline", month, 60) }

fn hold(tab: BrowserTab, from: Int, to: Int) {
  point(tab, from)
  tab.pointer_down()
  point(tab, to)
}

fn expect_months(tab: BrowserTab, first: Int, last: Int) {
  it = tally(invent(0), Question { group: "Sales", months: (first, last) })
  expect tab.texts(css("#summary .figure"))[..2] == ["{it.start} → {it.end}", it.turnover()]
  expect percentage(tab, "#timeline .brushed", "left").is_near(F64(first) / 0.6, 0.01)
  expect percentage(tab, "#timeline .brushed", "width").is_near(F64(last - first + 1) / 0.6, 0.01)
}

test "the figures follow a drag, and the whole drag is one step for Back" {
  tab = open_tab("/?group=Sales")
  hold(tab, 50, 45)
  expect_months(tab, 45, 50)
  point(tab, 70)
  tab.pointer_up()
  point(tab, 3)
  expect_months(tab, 50, 59)
  tab.back()
  expect_months(tab, 12, 35)
}

test "a selection slides, a click picks one month, and a year's label picks the year" {
  tab = open_tab("/?group=Sales")
  hold(tab, 20, 23)
  tab.pointer_up()
  expect_months(tab, 15, 38)
  hold(tab, 20, 20)
  tab.pointer_up()
  expect_months(tab, 20, 20)
  tab.click("2025")
  tab.reload()
  expect_months(tab, 36, 47)
}

test "Escape abandons a drag" {
  tab = open_tab("/?group=Sales")
  hold(tab, 2, 8)
  tab.press("escape")
  point(tab, 9)
  tab.pointer_up()
  expect_months(tab, 12, 35)
}

test "a second finger is ignored, and an interrupted touch changes nothing" {
  tab = open_tab("/?group=Sales")
  brush = css("#timeline .brush")
  cell = tab.bounding_box(brush).width / 60.0
  tab.finger_down(brush, 1.5 * cell, 50.0)
  tab.finger_move(brush, 8.5 * cell, 50.0)
  tab.finger_down(brush, 50.5 * cell, 50.0, finger: 2)
  tab.finger_up(finger: 2)
  expect_months(tab, 1, 8)
  tab.cancel_touch()
  expect_months(tab, 12, 35)
}

test "the thumbs follow the selection, and the keys move them" {
  tab = open_tab("/?group=Sales")
  tab.click("2025")
  tab.press_in("From Jan 2025", "left")
  tab.press_in("To Dec 2025", "right")
  tab.reload()
  expect_months(tab, 35, 48)
}

test "both lines and the legend agree with a roll call, and jump at the split" {
  tab = open_tab("/?group=Sales")
  then = tally(invent(0), Question { group: "Sales", months: (31, 31) })
  today = tally(invent(0), Question { group: "Sales", months: (31, 31), is_restated: true })
  point(tab, 30)
  expect tab.texts(css("#timeline .legend li"))[..3]
    == ["End of Jul 2024", "As it was {then.start}", "Today’s chart {today.start}"]
  expect tab.texts(css("#timeline .tick")) == ["0", "50", "100", "150"]
  expect points(tab, "shown")
    .contains(" 31,{down(then.start)} 31,{down(then.first_day)} 32,{down(then.end)} ")
  expect points(tab, "other").contains(" 31,{down(today.start)} 32,{down(today.end)} ")
  expect tab.name_of(css("#timeline .reorg-number:not(.elsewhere)"))
    == "1 Aug 2024: Enterprise splits from Sales"
  expect percentage(tab, ".marker:not(:has(.elsewhere))", "left").is_near(31.0 / 0.6, 0.01)
}

fn points(tab: BrowserTab, line: Str) -> Text {
  tab.attribute(css("polyline.{line}"), "points") else ""
}

fn down(headcount: Int) -> Text { (100.0 - F64(headcount) / 1.5).to_fixed(2) }

test "a thumb that's dragged away and put back doesn't hold the page there" {
  tab = open_tab("/?group=Sales")
  tab.click("Show all months")
  thumbs = css("#timeline .thumbs")
  middle = tab.bounding_box(thumbs).height / 2.0
  tab.point_at(thumbs, 8.0, middle)
  tab.pointer_down()
  tab.point_at(thumbs, 100.0, middle)
  expect tab.is_visible("Show all months")
  tab.point_at(thumbs, 0.0, middle)
  tab.pointer_up()
  tab.back()
  expect_months(tab, 12, 35)
}

test "the switch swaps the lines, and the shading lies between them" {
  tab = open_tab("/?group=Sales")
  (then, today) = (points(tab, "shown"), points(tab, "other"))
  tab.click("Restate on today’s chart")
  expect (points(tab, "shown"), points(tab, "other")) == (today, then)
  backward = then.words().list().map(word => Text(word)).reversed().join(" ")
  expect tab.attribute(css("polygon.gap"), "points") == "{today} {backward}"
}

// Four people on today's chart become three on the day of the split, as one of them leaves.
test "a departure on the day of a split isn't shaded as redrawing" {
  tab = open_tab("/?group=Enterprise&service=1-1")
  for line in ["shown", "other"] { expect points(tab, line).contains(" 31,62.50 32,62.50 ") }
}
