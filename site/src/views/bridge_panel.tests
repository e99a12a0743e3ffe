import test_tabs { css, open_tab }
import ../invent/company { invent }
import ../roll_call { Question, tally }
import ./drawn { percentage }

with test_tabs

test "the bridge agrees with a daily roll call, on both charts" {
  group = each("Company", "Customers", "Sales", "Marketing", "Brand", "Enterprise", "Retail")
  tab = open_tab("/?group={group}")
  for is_restated in [false, true] {
    expected = tally(invent(0), Question { group, is_restated })
    expect tab.texts(css("#bridge .bar")) == expected.written()
    expect tab.has_text(css("#bridge .note"), "transfers: {expected.moves_inside} move")
    tab.click("Restate on today’s chart")
  }
}

test "with a length of service, people age in and out, and each bar starts where the last ended" {
  tab = open_tab("/?group=Commercial&service=1-2")
  it = tally(invent(0), Question { group: "Commercial", days_served: (183, 730) })
  expect tab.texts(css("#bridge .name")).join(", ")
    == "Start, Hires, Transfers in, Redrawn in, Aged in, Departures, Transfers out, Redrawn out, Aged out, End"
  changes = [
    it.start,
    it.hires,
    it.transfers_in,
    it.redrawn_in,
    it.aged_in,
    -it.departures,
    -it.transfers_out,
    -it.redrawn_out,
    -it.aged_out,
    -it.end,
  ]
  unit = 100.0 / F64(changes[..5].sum())
  for index, change in changes {
    bar = "#bridge li:nth-child({index + 1})"
    base = changes[..index].sum() + min(change, 0)
    expect percentage(tab, bar, "--size").is_near(F64(change.abs()) * unit, 0.01)
    expect percentage(tab, bar, "--base").is_near(F64(base) * unit, 0.01)
  }
}

test "each end of the bridge has a tip with its day, even a leap day" {
  tab = open_tab("/?months=25-25")
  expect tab.attribute(css("#bridge li:first-child .track"), "data-tip")
    == "At the close of 31 Jan 2024"
  expect tab.attribute(css("#bridge li:last-child .track"), "data-tip")
    == "At the close of 29 Feb 2024"
}
