import test_tabs { BrowserTab, css, open_tab }
import ../invent/company { invent }
import ../roll_call { Question }
import ./drawn { expect_column, point_at_cell }
import ./tables { column }

with test_tabs

fn summary_rates(tab: BrowserTab) -> List<Text> {
  tab.texts(css("#summary > :is(:nth-child(2), :nth-child(3)) dd"))
}

fn table_rates(tab: BrowserTab, panel: Str) -> List<Text> {
  tab.texts(css("{panel} tbody tr > :nth-last-child(-n + 2)"))
}

test "a rate from 3,652 person-days is marked, for a screen reader too, and explained" {
  tab = open_tab("/?group=Machining&months=19-21")
  expect tab.texts(css("#summary .figure"))[1..3] == ["30.0%†", "40.0%†"]
  expect table_rates(tab, "#restatement") == ["30.0%†", "40.0%†", "30.0%†", "40.0%†"]
  for panel in ["#service", "#leavers"] {
    expect tab.texts(css("{panel} .legend b")) == ["30.0%†", "10.0%†", "30.0%†"]
    expect tab.count(css("{panel} .legend .small-base")) == 3
  }

  expect tab.name_of(css("#summary > :nth-child(2) .small-base")) == "small base"
  expect tab.count(css("#restatement .small-base")) == 4
  for place in ["#summary-note", "#restatement"] {
    expect tab.has_text(css("{place} .small-base-note"), "† Small base: under ten person-years")
  }
}

test "a rate from 3,653 person-days isn't marked, though those of the groups inside are" {
  tab = open_tab("/?group=Support&months=28-28")
  expect tab.texts(css("#summary .figure"))[1..3] == ["50.0%", "50.0%"]
  expect table_rates(tab, "#restatement") == ["50.0%", "50.0%", "50.0%", "50.0%"]
  expect tab.count(css(":is(#summary-note, #restatement) .small-base-note")) == 0
  expect tab.count(css("#details .small-base")) == 6
  expect tab.is_visible(css("#details .small-base-note"))
}

test "a dash has no mark" {
  tab = open_tab("/?group=Brand&months=13-14")
  expect summary_rates(tab)[1..] == ["Today’s chart: –", "1304.5%†", "Today’s chart: –"]
  expect table_rates(tab, "#restatement")[1..] == ["1304.5%†", "–", "–", "–", "–"]
}

test "each chart's rate is judged by its own base, whichever way the switch is thrown" {
  tab = open_tab("/?group=Enterprise&months=30-31")
  for (shown, other) in [("0.0%†", "Today’s chart: 9.5%"), ("9.5%", "As it was: 0.0%†")] {
    expect tab.has_text(css("#headline"), "is 0.0%† as it was, and 9.5% on today’s chart.")
    expect tab.name_of(css("#headline .small-base")) == "small base"
    expect summary_rates(tab)[..2] == [shown, other]
    expect tab.count(css("#summary .small-base")) == 2 and tab.count(css("mark .small-base")) == 0
    expect tab.is_visible(css("#summary-note .small-base-note"))
    expect table_rates(tab, "#restatement").chunks(2).map(row => row[0])
      == ["0.0%†", "+9.5 pts", "9.5%"]
    tab.click("Restate on today’s chart")
  }
}

test "equal rates are both shown if only one is marked, but aren't called different" {
  tab = open_tab("/?group=Corporate&months=0-0")
  expect summary_rates(tab)[..2] == ["0.0%", "Today’s chart: 0.0%†"]
  expect tab.count(css("#summary > :nth-child(2) mark")) == 0
  expect tab.has_text(css("#headline"), "has the same turnover on both charts")
}

test "the company's headline is marked by the base of the division that it quotes" {
  tab = open_tab("/?months=21-23&service=0-0")
  expect tab.count(css("#headline .small-base")) == 2
  expect tab.count(css("#summary .small-base")) == 0
  expect tab.is_visible(css("#summary-note .small-base-note"))
}

test "some bands can be marked when their total isn't, and the legend follows the pointer" {
  tab = open_tab("/?group=Commercial&months=24-26")
  expect tab.count(css(":is(#summary, #leavers, .legend) .small-base")) == 0
  expect tab.count(css(":is(#summary-note, #leavers) .small-base-note")) == 0
  expect tab.is_visible(css("#service .small-base-note"))
  for band, marks in [1, 1, 0, 0, 0, 0, 1] {
    expect tab.count(css("#service .column:nth-child({band + 1}) .foot .small-base")) == marks
    point_at_cell(tab, "#service", band, 7)
    expect tab.count(css("#service .legend .small-base")) == 3 * marks
  }
}

test "a bar and its dot are each marked by their own base" {
  is_restated = each(false, true)
  tab = open_tab("/?group=Sales&months=8-10&chart={if is_restated { "today" } else { "then" }}")
  for at in 0..3 {
    question = Question { group: "Sales", months: (8 + at, 8 + at), is_restated }
    expect_column(tab, "#leavers", at, invent(0), question)
  }

  expect tab.count(css("#leavers .column:nth-child(2) .small-base")) == 1
  expect tab.is_visible(css("#leavers .small-base-note"))
}

test "marked rates sort among the others by their numbers" {
  tab = open_tab("/?group=Technology&months=12-14")
  for (heading, at) in [("Turnover", 0), ("Apparent", 1)] {
    tab.click(css("#details th button", text: heading))
    with_total = table_rates(tab, "#details").chunks(2).map(row => row[at])
    rates = with_total[..with_total.size - 1]
    expect 0 < rates.count(rate => rate.ends_with("†")) < rates.size
    tenths = rates.map(rate => rate.cut('%').0.replace(".", "").to_int() else panic("not a rate"))
    expect tenths == tenths.sorted()
  }
}

test "no chart moves or changes size when a drag brings in the lines that explain marks" {
  set_time_limit(120s)
  tab = open_tab("/?group=Field&months=0-47")
  charts = css(".charts :is(.panel, .plot, .rings, .waterfall, .track)")
  notes = css(":is(#summary-note, #service, #leavers, #reasons) .small-base-note")
  for width in [1440, 1024, 360] {
    tab.resize(width, 900)
    point_at_cell(tab, "#timeline", 50, 60)
    before = tab.bounding_boxes(charts)
    expect tab.count(notes) == 0 and not tab.screen().contains("Small base")
    tab.pointer_down()
    for month in [51, 50] { point_at_cell(tab, "#timeline", month, 60) }
    expect tab.count(notes) == 4 and tab.screen().contains("Small base")
    expect tab.bounding_boxes(charts) == before
    tab.press("escape")
    tab.pointer_up()
  }
}

test "a dash sorts after every rate, up or down" {
  set_time_limit(120s)
  tab = open_tab("/?group=Commercial&months=14-16")
  for sorted in ["9.1% 17.9% – 12.1%", "17.9% 9.1% – 12.1%"] {
    tab.click(css("#details th button", text: "Turnover"))
    expect column(tab, "Turnover").join(" ") == sorted
  }
}
