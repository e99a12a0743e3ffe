import test_tabs { css, open_tab }
import ../invent/company { invent }
import ../roll_call { Question, tally }

with test_tabs

test "the first screen leads to the most distorted division, and on to the causes" {
  then = tally(invent(0), Question { group: "Customers" })
  today = tally(invent(0), Question { group: "Customers", is_restated: true })
  tab = open_tab("/")
  expect tab.has_text(
    css("#headline"),
    "lose {then.apparent()} of its people a year, but {then.turnover()} leave",
  )
  tab.click("Look at Customers")
  expect tab.has_text(
    css("#headline"),
    "is {then.turnover()} as it was, and {today.turnover()} on today’s chart",
  )
  tab.click("See the causes")
  expect test_tabs.becomes_true(2s, () => tab.bounding_box(css("#restatement")).y < 700.0)
}

test "a closed department leads to the one that took it over" {
  tab = open_tab("/?group=Brand&chart=today")
  expect tab.has_text(css("#headline"), "Brand closed on 1 Mar 2023.")
  expect tab.is_visible("Look at Marketing")
}

test "a department that's new, or was never touched, says so" {
  expect open_tab("/?group=Enterprise&months=0-11")
    .has_text(css("#headline"), "had nobody to count then")
  expect open_tab("/?group=Factory").has_text(css("#headline"), "reads the same on both charts")
}

test "a group reads the same when only its person-days differ" {
  tab = open_tab("/?group=Corporate&service=3-3&months=17-17")
  expect tab.texts(css("#headline"))
    == ["Corporate reads the same on both charts for this selection."]
  expect tab.count(css("#summary .other", text: "Same on both charts")) == 6
  expect tab.texts(css("#restatement .reorg-number")) == ["5", "7"]
}

test "with a reason unticked, the company's headline names the highest turnover on the shown chart" {
  tab = open_tab("/?reasons=dismissed")
  expect tab.is_visible(
    "The Operations division has the highest turnover for that reason, at 3.5%."
  )
  tab.click("Restate on today’s chart")
  expect tab.is_visible(
    "The Commercial division has the highest turnover for that reason, at 3.4%."
  )
  tab.click("Look at Commercial")
  expect tab.has_text(css("#headline"), "3.4% on today’s chart")
  tab.visit("/?reasons=laid-off&months=12-23")
  expect tab.is_visible("Nobody in this selection left for that reason.")
}

test "the company's headline only blames redrawing on the chart that has some" {
  tab = open_tab("/?months=36-47")
  expect tab.texts(css("#headline span")) == [
    "The Corporate division seems to lose 43.2% of its people a year, but 7.2% leave the company. The rest transfer or are redrawn.",
  ]
  expect tab.texts(css("#headline button")) == ["Look at Corporate"]
  tab.click("Restate on today’s chart")
  expect tab.texts(css("#headline span")) == [
    "The Corporate division seems to lose 16.3% of its people a year, but 6.8% leave the company. The rest transfer.",
  ]
  expect tab.texts(css("#headline button")) == ["Look at Corporate"]
}

test "if no division's turnover is inflated, there's nothing to look at" {
  tab = open_tab("/?months=23-23")
  expect tab.texts(css("#headline"))
    == ["No division’s turnover is inflated by transfers or redrawing here."]
  expect tab.count(css("#headline button")) == 0
}

test "a group that has nobody on today's chart says so, and offers the causes" {
  tab = open_tab("/?company=4&group=Software&months=32-32&service=1-1")
  expect tab.texts(css("#headline > span")) == [
    "Software had turnover of 264.7%†, but has nobody to count on today’s chart. The difference comes only from redrawing.",
  ]
  expect tab.texts(css("#headline button")) == ["See the causes"]
}
