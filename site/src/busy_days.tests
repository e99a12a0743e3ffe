// An invented company seldom has several things happen to one person on one day. These generated
// ones have so few days and teams that it happens all the time.
import random { Rng }
import ./figures/bridge_rows
import ./figures/career
import ./figures/finding { words_of }
import ./figures/monthly
import ./figures/people_rows
import ./figures/phrase { Phrase }
import ./figures/reason_rows
import ./figures/reorg_rows
import ./figures/sunburst
import ./figures/wording { coming_or_going }
import ./invent/company { Company }
import ./roll_call {
  Question, Tally, by_reason, first_day_of, lines_under, listing, seats_on, tally, team_of,
}
import ./rules/bridge { Bridge }
import ./rules/calendar
import ./rules/chart { Change }
import ./rules/exits
import ./rules/groups_inside
import ./rules/history { History }
import ./rules/ledger
import ./rules/person { Person, Reason }
import ./rules/reasons { Reasons }
import ./rules/scope { Scope }
import ./rules/service
import ./rules/units { Group, Team }

// These are counted from 1 January 2023. They're the edges of January and February, and the days
// to be hired on to reach six months of service at one of those.
const days = [-184, -183, -152, -125, -1, 0, 1, 30, 31, 58, 59]

const teams: List<Team> = [:web, :analytics, :firmware, :inspection, :warehouse, :buying]

const changes: List<Change> = [
  :split(:software, :data_science, [:analytics, :vision]),
  :split(:logistics, :sourcing, [:buying, :planning]),
  :merge(:quality, :hardware),
  :merge(:data_science, :logistics),
  :reparent(:logistics, :technology),
  :reparent(:logistics, :operations),
  :reparent(:hardware, :operations),
]

const groups: List<Group> = [
  :company, :division(:technology), :division(:operations), :department(:software),
  :department(:hardware), :department(:logistics), :department(:data_science), :team(:buying),
]

fn busy_company(seed: u32) -> Company {
  var rng = random.new(seed), history = History(), people = List<Person>()
  for offset in days {
    day = first_day_of(12) + offset
    _ = history.reorganize(day, changes[rng.below(changes.size)])
    for edit person in people {
      if rng.chance(0.1) {
        _ = person.leave(Reason.all[rng.below(Reason.all.size)], day)
      }

      if rng.chance(0.4) { _ = person.move_to(any_team(edit rng), day) }
    }

    people.push(Person.hire(people.size, "Person {people.size}", any_team(edit rng), day))
  }

  Company { name: "Busy", history, people }
}

fn any_team(edit rng: Rng) -> Team { teams[rng.below(teams.size)] }

table Length | first_band: Int | last_band: Int | least: Int | below: Int {
  everyone   | 0               | 6              | 0          | 99_999
  newcomers  | 0               | 0              | 0          | 183
  the_rest   | 1               | 6              | 183        | 99_999
}

type Month = Int where 11 <= it <= 14

data Case {
  seed: u32,
  first: Month,
  last: Month,
  length: Length,
  is_restated: Bool,
  reasons: Reasons,
} where first <= last

fn Case.scope(self, company: Company, group: Group) -> Scope {
  history = if @is_restated { company.history.restated() } else { copy company.history }
  Scope {
    history,
    group,
    service: service.bands(@length.first_band, @length.last_band),
    reasons: @reasons,
  }
}

fn Case.question(self, group: Group) -> Question {
  Question {
    group: group.label(),
    months: (@first, @last),
    days_served: (@length.least, @length.below),
    is_restated: @is_restated,
    unticked: Reason.all.filter(reason => not @reasons.has(reason)),
  }
}

test "a bridge's row, rates and all, agrees with the roll call" (asked: Case) {
  company = busy_company(asked.seed)
  period = calendar.months(asked.first, asked.last)
  columns = "start hire transfer_in redrawn_in aged_in departure other_exit transfer_out "
    + "redrawn_out aged_out end turnover.percent apparent.percent"
  for group in groups {
    (scope, expected) = (asked.scope(company, group), tally(company, asked.question(group)))
    row = bridge_rows.row("Row", :total, Bridge(scope, company.people, period))
    expect "Row {columns.words().list().map(field => row.cell(field).written()).join(" ")}"
      == Tally { ..expected, shows_aging: true, shows_other_exits: true }.table_row("Row")
    expect ledger.moves_inside(scope, company.people, period) == expected.moves_inside
  }
}

test "the lines that say that a row came or moved agree with the roll call" (asked: Case) {
  company = busy_company(asked.seed)
  group = groups[asked.seed % groups.size]
  period = calendar.months(asked.first, asked.last)
  for inner in groups_inside.during(asked.scope(company, group), company.people, period) {
    expect inner.comings_and_goings.map(change => coming_or_going(change, group))
      == lines_under(inner.group.label(), company, asked.question(group))
  }
}

test "each reason's count and rate agree with the roll call" (asked: Case) {
  company = busy_company(asked.seed)
  period = calendar.months(asked.first, asked.last)
  for group in groups {
    scope = asked.scope(company, group)
    base = Bridge(scope, company.people, period).person_days
    found = exits.by_reason(scope, company.people, period, base)
    expect found.map(it => "{it.count} {Phrase.rate(it.rate).written()}")
      == by_reason(company, asked.question(group))
  }
}

test "every field of the CSV agrees with the roll call" (asked: Case) {
  company = busy_company(asked.seed)
  period = calendar.months(asked.first, asked.last)
  for group in groups {
    rows = people_rows.rows(asked.scope(company, group), company.people, period)
    expect people_rows.as_csv(rows).lines()[1..].map(line => Text(line))
      == listing(company, asked.question(group))
  }
}

test "the sunburst's wedges agree with the roll call" (asked: Case) {
  company = busy_company(asked.seed)
  wedges =
    sunburst.layout(asked.scope(company, :company), company.people, first_day_of(asked.first) - 1)
  everyone = tally(company, asked.question(:company)).start
  for wedge in wedges {
    if not groups.has(wedge.group) { continue }
    expected = tally(company, asked.question(wedge.group)).start
    expect wedge.count == expected
    expect ((wedge.end - wedge.start) * F64(everyone)).is_near(F64(expected), 0.001)
  }
}

// The two points between which a line crosses this month.
fn stretch(line: [Text], month: Int) -> List<Text> {
  end = line.find_where(point => point.starts_with("{month + 1},")) else panic("it stops short")
  line[end - 1..=end].list()
}

test "the timeline has no amber in a month when both charts give a group the same teams" (
  seed: u32,
) {
  company = busy_company(seed)
  group = groups[seed % groups.size]
  scope = Scope { history: copy company.history, group }
  then = monthly.by_month(scope, company.people)
  today = monthly.by_month(Scope { history: company.history.restated(), group }, company.people)
  axis = monthly.axis_for(then + today)
  lines = [then, today].map(months => monthly.line(months, monthly.redrawn_months(scope), axis))
  for month in 5..=15 {
    differs = company.history.reorgs.any(reorg => {
      reorg.day > first_day_of(month)
        and teams_on(company, group, reorg.day) != teams_on(company, group, reorg.day - 1)
    })

    if not differs { expect stretch(lines[0], month) == stretch(lines[1], month) }
  }
}

fn teams_on(company: Company, group: Group, day: Int) -> List<Team> {
  seats = seats_on(company, Question { group: "Company" }, day)
  seats.filter(seat => seat.path().has(group.label())).map(seat => seat.team)
}

test "a career counts just the events that the roll call lists, in the same order" (asked: Case) {
  company = busy_company(asked.seed)
  group = groups[asked.seed % groups.size]
  scope = asked.scope(company, group)
  for months in [(5, 14), asked.question(group).months] {
    told = company.people.flat_map(person => {
      career.events(scope, person, calendar.months(months.0, months.1)).filter_map(event => {
        flow = try event.flow
        "{person.id},{person.name},{calendar.date_of(event.day)},{flow.label}"
      })
    })

    listed = listing(company, Question { ..asked.question(group), months })
    expect told == listed.map(line => line.split(',').list()[..4].join(","))
  }
}

fn place_on(company: Company, team: Team, day: Int) -> Text {
  seats_on(company, Question { group: "Company" }, day)[Int(team)].path()[1..].join(" › ")
}

test "no list or career puts anyone where they weren't at the close of a day" (seed: u32) {
  company = busy_company(seed)
  scope = Scope { history: copy company.history, group: groups[seed % groups.size] }
  for row in people_rows.rows(scope, company.people, calendar.months(5, 14)) {
    (person, day) = (company.people[row.person_id], row.date.day_number())
    if team_of(person, day - 1) is some(team) {
      expect row.from == place_on(company, team, day - 1)
    }

    if team_of(person, day) is some(team) { expect row.to == place_on(company, team, day) }
  }

  for person in company.people {
    for event in career.events(scope, person, calendar.months(5, 14)) {
      team = team_of(person, event.day) else continue
      expect event.place == place_on(company, team, event.day)
    }
  }
}

test "a career has a step each time that the person's place changes, and no others but aging" (
  asked: Case,
) {
  company = busy_company(asked.seed)
  scope = Case { ..asked, is_restated: false }.scope(company, groups[asked.seed % groups.size])
  for person in company.people {
    var expected = List<(Int, Text)>()
    for offset in days {
      day = first_day_of(12) + offset
      (before, after) = (team_of(person, day - 1), team_of(person, day))
      if before is some(team) {
        if after is none {
          expected.push((day, "Left the company"))
        } else if after == team
            and place_on(company, team, day) != place_on(company, team, day - 1) {
          expected.push((day, place_on(company, team, day)))
        }
      }

      if after is some(team) and after != before {
        expected.push((day, place_on(company, team, day)))
      }
    }

    told = career.events(scope, person, calendar.months(asked.first, asked.last))
      .filter(event => event.flow is not some(:aged_in | :aged_out))
    expect told.map(event => (Int(event.day), event.place)) == expected
  }
}

test "a reorganization's row has the teams whose place changed, and their people" (seed: u32) {
  company = busy_company(seed)
  rows = reorg_rows.rows(company.history, company.people)
  expect rows.size == company.history.reorgs.size
  for at, reorg in company.history.reorgs {
    (eve, day) = (reorg.day - 1, reorg.day)
    moved = Team.all.filter(team => place_on(company, team, eve) != place_on(company, team, day))
    expect rows[at].teams == moved.map(team => team.label).join(", ")
    expect rows[at].people == company.people.count(person => {
      [eve, day].all(on => team_of(person, on) is some(team) and moved.has(team))
    })
  }
}

test "the headline says that the charts read the same exactly when their rows do" (asked: Case) {
  company = busy_company(asked.seed)
  period = calendar.months(asked.first, asked.last)
  both = [false, true].map(is_restated => Case { ..asked, is_restated })
  for group in groups {
    // A department that has closed has a headline of its own.
    if not company.history.today().has(group) { continue }
    bridges = both.map(it => Bridge(it.scope(company, group), company.people, period))
    rows = both.map(it => {
      counted = tally(company, it.question(group))
      (
        counted.table_row("Row"),
        counted.aged_in,
        counted.aged_out,
        counted.other_exits,
        by_reason(company, it.question(group)),
      )
    })

    sides = [0, 1].map(
      at => exits.by_reason(
        both[at].scope(company, group),
        company.people,
        period,
        bridges[at].person_days,
      )
    )
    panel = reason_rows.rows(sides[0], sides[1])
    said = words_of(finding.about_group(group, company.history, bridges[0], bridges[1], panel))
    expect said.contains("reads the same") == (rows[0] == rows[1])
  }
}

test "the company's headline names the division that the roll call puts highest" (asked: Case) {
  company = busy_company(asked.seed)
  var expected = "No division", highest = -1.0
  for group in ["Commercial", "Corporate", "Customers", "Operations", "Technology"] {
    it = tally(company, Question { ..asked.question(:company), group })
    if it.person_days > 0 and it.rate(it.departures) > highest + 0.000_001 {
      (expected, highest) = ("The {group} division", it.rate(it.departures))
    }
  }

  if tally(company, asked.question(:company)).departures == 0 { expected = "Nobody" }
  period = calendar.months(asked.first, asked.last)
  divisions = groups_inside.during(asked.scope(company, :company), company.people, period)
  expect words_of(finding.about_ticked_reasons(divisions, asked.reasons)).starts_with(expected)
}
