// Reads back what the charts have drawn.
import test_tabs { BrowserTab, css }
import ../invent/company { Company }
import ../roll_call { Question, Tally, tally }

// Returns a percentage from an element's style.
pub fn percentage(tab: BrowserTab, selector: Str, property: Str) -> F64 {
  style = tab.attribute(css(selector), "style") else panic("it has no style")
  rest = style.cut_text("{property}:").1 else panic("it hasn't got that property")
  rest.cut('%').0.trim().to_float() else panic("that isn't a percentage")
}

// Moves the pointer to the middle of one of a brush's cells.
pub fn point_at_cell(tab: BrowserTab, panel: Str, cell: Int, cell_count: Int) {
  brush = css("{panel} .brush")
  tab.point_at(brush, (F64(cell) + 0.5) / F64(cell_count) * tab.bounding_box(brush).width, 50.0)
}

// Compares a column of a turnover chart with the roll call: its heights, its marks, and what a
// screen reader gets.
pub fn expect_column(
  tab: BrowserTab,
  panel: Str,
  position: Int,
  company: Company,
  question: Question,
) {
  column = "{panel} .column:nth-child({position + 1})"
  bar = tally(company, question)
  dot = tally(company, Question { ..question, is_restated: not question.is_restated })
  top = tab.texts(css("{panel} .tick")).last()?.cut('%').0.replace(",", "").to_float()
    else panic("there's no axis")
  for (part, count) in [("departure", bar.departures), ("transfer_out", bar.transfers_out)] {
    expect percentage(tab, "{column} .flow-{part}", "height").is_near(height(bar, count, top), 0.01)
  }

  expect tab.count(css("{column} .other")) == Int(dot.person_days > 0)
  if dot.person_days > 0 {
    expect percentage(tab, "{column} .other", "bottom")
      .is_near(height(dot, dot.departures, top), 0.01)
  }

  expect tab.count(css("{column} .foot .small-base")) == Int(1 <= bar.person_days <= 3652)
  expect tab.count(css("{column} .other .small-base")) == Int(1 <= dot.person_days <= 3652)
  other = if question.is_restated { "As it was" } else { "Today’s chart" }
  rates = ": departures {bar.turnover()}, transfers out {bar.percent(bar.transfers_out)}. "
    + "{other}: departures {dot.turnover()}"
  expect tab.name_of(css(column)).ends_with(rates.replace("†", " (small base)"))
}

// How far up its axis a count's rate should reach. With nobody to count, there's no bar.
fn height(counted: Tally, count: Int, top: F64) -> F64 {
  if counted.person_days == 0 { 0.0 } else { 100.0 * counted.rate(count) / top }
}
