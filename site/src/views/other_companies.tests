// Reads back every panel, for companies other than the first.
import test_tabs { BrowserTab, css, open_tab, role }
import time
import ../invent/company { Company, invent }
import ../roll_call {
  Question, Tally, by_reason, date_in_words, days_served_in, first_day_of, lines_under, listing,
  seats_on, signed, tally, team_of,
}
import ../rules/person { Reason }
import ./drawn { expect_column }
import ./tables { downloaded_rows }

with test_tabs

data Visit {
  seed: Int,
  group: Text,
  months: (Int, Int),
  bands: (Int, Int) = (0, 6),
  is_restated: Bool = false,
  reasons: Text = "resigned,dismissed,laid-off,retired",
}

// These have the changes that the first company lacks, and the ones that depend on their order.
const visits: List<Visit> = [
  // Data splits from Software.
  Visit { seed: 1, group: "Software", months: (10, 19) },
  // Sourcing splits from Logistics after that has moved here.
  Visit { seed: 2, group: "Customers", months: (20, 59), bands: (1, 3) },
  // Quality's teams arrive by a merger, and IT leaves.
  Visit { seed: 4, group: "Technology", months: (20, 33), is_restated: true },
  // Legal merges into Finance.
  Visit { seed: 6, group: "Finance", months: (0, 11), bands: (3, 6) },
  Visit { seed: 4_294_967_295, group: "Operations", months: (0, 0), is_restated: true },
  Visit {
    seed: 1,
    group: "Operations",
    months: (14, 45),
    bands: (0, 4),
    reasons: "dismissed,laid-off",
  },
  Visit { seed: 4, group: "Technology", months: (20, 33), is_restated: true, reasons: "resigned" },
]

fn Visit.open(self) -> BrowserTab {
  chart = if @is_restated { "today" } else { "then" }
  brushes = "months={@months.0}-{@months.1}&service={@bands.0}-{@bands.1}"
  open_tab("/?company={@seed}&group={@group}&{brushes}&chart={chart}&reasons={@reasons}")
}

fn Visit.question(self) -> Question {
  days_served = days_served_in(@bands.0, @bands.1)
  unticked = Reason.all.filter(reason => not @reasons.contains(reason.name.replace("_", "-")))
  Question { group: @group, months: @months, days_served, is_restated: @is_restated, unticked }
}

test "the charts of other companies agree with the roll call" {
  set_time_limit(120s)
  visit = each(visits)
  (tab, company) = (visit.open(), invent(visit.seed))
  expect_figures(tab, company, visit.question())
  expect_bands(tab, company, visit.question())
  expect_reasons(tab, company, visit.question())
}

test "the tables of other companies agree with the roll call" {
  set_time_limit(120s)
  visit = each(visits)
  (tab, company) = (visit.open(), invent(visit.seed))
  expect_shares(tab, company, visit.question())
  expect_groups_inside(tab, company, visit.question())
  expect_people(tab, company, visit.question())
  expect_reorganizations(tab, company)
}

test "no figure is left over from the last company, going on or going Back" {
  set_time_limit(120s)
  visit = Visit { seed: 4_294_967_295, group: "Company", months: (30, 32), bands: (0, 2) }
  tab = visit.open()
  tab.click("Invent another company")
  expect_figures(tab, invent(0), visit.question())
  tab.back()
  expect_figures(tab, invent(visit.seed), visit.question())
}

fn expect_figures(tab: BrowserTab, company: Company, question: Question) {
  it = tally(company, question)
  other = tally(company, Question { ..question, is_restated: not question.is_restated })
  expect tab.texts(css("#bridge .bar")) == it.written()
  expect tab.has_text(css("#bridge .note"), "transfers: {it.moves_inside} move")
  expect tab.texts(css("#summary .figure"))[1..3] == [it.turnover(), it.apparent()]
  expect tab.texts(css(".hub b")) == [it.start.with_commas()]
  expect tab.texts(css("#timeline .legend b")) == [it.end.with_commas(), other.end.with_commas()]
  rates = [it.turnover(), it.percent(it.transfers_out), other.turnover()]
  expect tab.texts(css("#service .legend b")) == rates
  expect tab.texts(css("#leavers .legend b")) == rates
}

fn expect_bands(tab: BrowserTab, company: Company, question: Question) {
  for band in 0..7 {
    days_served = days_served_in(band, band)
    expect_column(tab, "#service", band, company, Question { ..question, days_served })
  }
}

fn expect_reasons(tab: BrowserTab, company: Company, question: Question) {
  rows = tab.texts(css("#reasons tbody tr > *")).chunks(4).map(cells => cells.list())
  expect rows.map(cells => "{cells[1]} {cells[2]}") == by_reason(company, question)
  expect rows.map(cells => cells[3])
    == by_reason(company, Question { ..question, is_restated: not question.is_restated })
}

fn expect_shares(tab: BrowserTab, company: Company, question: Question) {
  then = Question { ..question, is_restated: false }
  var before = tally(company, then), shares = 0
  expect counts_in_row(tab, 0) == before.written()
  for at in 0..company.history.reorgs.size {
    after = tally(company, Question { ..then, backdated: at + 1 })
    if Tally { ..after, moves_inside: before.moves_inside } == before { continue }
    (from, to) = (before.lines(), after.lines())
    expect tab.texts(css("#restatement .reorg-number")).get(shares) == "{at + 1}"
    shares += 1
    expect counts_in_row(tab, shares)
      == List.filled_by(to.size, line => signed(to[line] - from[line]))
    before = after
  }

  expect tab.count(css("#restatement .cause")) == shares and shares > 0
  expect counts_in_row(tab, shares + 1) == before.written()
}

// Leaves out the row's name, and its two rates.
fn counts_in_row(tab: BrowserTab, row: Int) -> List<Text> {
  cells = tab.texts(css("#restatement tbody tr:nth-child({row + 1}) > *"))
  cells[1..cells.size - 2].list()
}

fn expect_groups_inside(tab: BrowserTab, company: Company, question: Question) {
  var inside = Set<Text>()
  for month in question.months.0..=question.months.1 + 1 {
    for seat in seats_on(company, question, first_day_of(month) - 1) {
      if seat.path().find(question.group) is some(depth) { _ = inside.add(seat.path()[depth + 1]) }
    }
  }

  var rows = List<Text>()
  for group in inside {
    name = ([group].list() + lines_under(group, company, question)).join(" ")
    rows.push(tally(company, Question { ..question, group }).table_row(name))
  }

  var shown = tab.texts(css("#details tbody tr"))
  total = shown.pop()
  expect shown.sorted() == rows.sorted()
  expect total == tally(company, question).table_row("{question.group} total")
}

fn expect_people(tab: BrowserTab, company: Company, question: Question) {
  tab.click(role(:tab, "Joiners and leavers"))
  saved = downloaded_rows(tab)
  expect saved.sorted() == listing(company, question).sorted()
  expect tab.texts(css("#details tbody tr")) == saved[..min(saved.size, 10)].map(line => {
    cells = line.split(',').list()
    "{cells[1]} {cells[0]} {date_in_words(cells[2])} {cells[3..].join(" ")}"
  })
}

fn expect_reorganizations(tab: BrowserTab, company: Company) {
  tab.click(role(:tab, "Reorganizations"))
  then = Question { group: "Company" }
  expect tab.texts(css("#details tbody tr")) == List.filled_by(7, at => {
    reorg = company.history.reorgs[at]
    before = seats_on(company, then, reorg.day - 1)
    moved =
      seats_on(company, then, reorg.day).filter(seat => not before.has(seat)).map(it => it.team)
    redrawn = company.people.count(person => {
      [reorg.day - 1, reorg.day].all(on => team_of(person, on) is some(team) and moved.has(team))
    })

    date = date_in_words("{time.Date.from_day_number(reorg.day)}")
    "{at + 1} {reorg.change.title()} {date} {moved.map(team => team.label).join(", ")} {redrawn}"
  })
}
