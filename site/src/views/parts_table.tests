import test_tabs { css, open_tab }
import ../invent/company { invent }
import ../roll_call { Question, tally }

with test_tabs

test "every department that was in a division has its bridge, even one that closed" {
  company = invent(0)
  tab = open_tab("/?group=Commercial")
  then = ["Sales", "Enterprise", "Marketing", "Brand", "Support"]
  expect tab.texts(css("#details tbody tr"))
    == then.map(group => tally(company, Question { group }).table_row(group))
  tab.click(css("#details button", text: "Brand"))
  tab.click("Restate on today’s chart")
  expect tab.is_visible("Brand has no teams on this chart in these months.")
  tab.click("Up to Commercial")
  today = then.filter(group => group != "Brand")
  expect tab.texts(css("#details tbody tr"))
    == today.map(group => tally(company, Question { group, is_restated: true }).table_row(group))
}
