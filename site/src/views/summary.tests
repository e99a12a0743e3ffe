import test_tabs { css, open_tab }
import ../invent/company { invent }
import ../roll_call { Question, tally }

with test_tabs

fn figures(is_restated: Bool) -> List<Text> {
  it = tally(invent(0), Question { group: "Customers", is_restated })
  [
    "{it.start} → {it.end}",
    it.turnover(),
    it.apparent(),
    "{it.departures}",
    "{it.transfers_in} in, {it.transfers_out} out",
    "{it.redrawn_in} in, {it.redrawn_out} out",
  ]
}

test "each figure has the other chart's beside it, and the switch swaps them" {
  (then, today) = (figures(false), figures(true))
  tab = open_tab("/?group=Customers")
  expect tab.texts(css("#summary .figure")) == then
  expect tab.texts(css("#summary .other")) == today.map(it => "Today’s chart: {it}")
  tab.click("Restate on today’s chart")
  expect tab.texts(css("#summary .figure")) == today
  expect tab.texts(css("#summary .other")) == then.map(it => "As it was: {it}")
  tab.back()
  expect tab.texts(css("#summary .figure")) == then
  expect not tab.is_checked("Restate on today’s chart")
}

test "the whole company is the same on both charts" {
  expect open_tab("/").count(css("#summary .other", text: "Same on both charts")) == 6
}
