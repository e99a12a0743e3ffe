import ../invent/company { Company }
import ../roll_call { Question, by_reason, first_day_of, tally }
import ../rules/calendar { Period }
import ../rules/exits
import ../rules/person { Person, Reason }
import ../rules/reasons { all_reasons }
import ../rules/scope { Scope }
import ../rules/service { Service }
import ../rules/units { Team }

pub fn words_of(found: Finding) -> Text { found.phrases.map(phrase => phrase.written()).join("") }

// One person's hire and exit, in weeks. The first is counted from 1 January 2023.
data Stay { hired: Int where -1 <= it <= 2, length: Int where 1 <= it <= 8, reason: Reason }

fn Stay.person(self, id: Int, team: Team) -> Person {
  day = first_day_of(12) + 7 * @hired
  var person = Person.hire(id, "Someone", team, day)
  expect person.leave(@reason, day + 7 * @length)
  person
}

// Late in 2023, Customers swaps Support for Logistics.
fn swap() -> History {
  var made = History()
  expect made.reorganize(first_day_of(20), :reparent(:support, :commercial))
  expect made.reorganize(first_day_of(21), :reparent(:logistics, :customers))
  made
}

fn headline(scope: Scope, people: [Person], period: Period) -> Text {
  restated = Scope { ..scope, history: scope.history.restated() }
  (then, today) = (Bridge(scope, people, period), Bridge(restated, people, period))
  panel = reason_rows.rows(
    exits.by_reason(scope, people, period, then.person_days),
    exits.by_reason(restated, people, period, today.person_days),
  )
  words_of(about_group(scope.group, scope.history, then, today, panel))
}

// With one person in each department, the two bridges often have the same counts, though from
// different days.
test "the headline reports a difference exactly when the rows show one" (
  lost: Stay,
  gained: Stay,
  is_aging: Bool,
) {
  history = swap()
  company = Company {
    name: "Swap",
    history: copy history,
    people: [lost.person(0, :live_chat), gained.person(1, :warehouse)],
  }

  (group, least) = (Group.division(:customers), if is_aging { 10 } else { 0 })
  question = Question { group: "Customers", months: (12, 12), days_served: (least, 99_999) }
  rows = [false, true].map(is_restated => {
    counted = tally(company, Question { ..question, is_restated })
    (
      counted.table_row("Row"),
      counted.aged_in,
      counted.aged_out,
      by_reason(company, Question { ..question, is_restated }),
    )
  })

  scope = Scope { history, group, service: Service { least } }
  said = headline(scope, company.people, calendar.months(12, 12))
  expect said.contains("reads the same") == (rows[0] == rows[1])
}

test "a mark alone isn't a difference between the charts" {
  (history, group, period) = (swap(), Group.division(:customers), calendar.months(0, 11))

  // Each department has ten people for the year. An eleventh comes for two days, or for three.
  var people = List.filled_by(20, id => {
    Person.hire(id, "Someone", if id < 10 { :live_chat } else { :warehouse }, period.eve)
  })

  people.push(Person.hire(20, "Someone", :live_chat, period.last - 1))
  people.push(Person.hire(21, "Someone", :warehouse, period.last - 2))
  then = Bridge(Scope { history: copy history, group }, people, period)
  today = Bridge(Scope { history: history.restated(), group }, people, period)
  expect [then, today].map(it => Phrase.rate(it.turnover()).written()) == ["0.0%†", "0.0%"]
  expect headline(Scope { history, group }, people, period).contains("reads the same")
}

test "equal bridges don't read the same if their people left for different reasons" {
  reason = each(Reason.all)
  lost = Stay { hired: -1, length: 3, reason: :resigned }
  people = [lost.person(0, :live_chat), Stay { ..lost, reason }.person(1, :warehouse)]
  said = headline(
    Scope { history: swap(), group: :division(:customers) },
    people,
    calendar.months(12, 12),
  )
  expect said.contains(if reason == :resigned { "reads the same" } else { "other figures differ" })
}

// The company's headline for January 2023, with Retired unticked.
fn company_headline(stays: [(Team, Stay)]) -> Text {
  people = List.filled_by(stays.size, id => stays[id].1.person(id, stays[id].0))
  scope = Scope {
    history: History(),
    group: :company,
    reasons: Reasons { ..all_reasons, retired: false },
  }

  divisions = groups_inside.during(scope, people, calendar.months(12, 12))
  words_of(about_ticked_reasons(divisions, scope.reasons))
}

test "a tie for the highest turnover goes to the first in the alphabet, and not on the chart" {
  stay = Stay { hired: 0, length: 2, reason: :dismissed }
  expect company_headline([Team.web, :web, :payroll, :assembly].map(team => (team, stay)))
    == "The Corporate division has the highest turnover for those reasons, at 2608.9%†."
}

test "an exit on the first day is somebody, even if it leaves no rate to compare" {
  stay = Stay { hired: -1, length: 1, reason: :dismissed }
  expect company_headline([(:web, stay)]) == "No division has a turnover rate for this selection."
  expect company_headline([(:retail, stay), (:web, Stay { ..stay, length: 2 })])
    .starts_with("The Technology")
  expect company_headline([(:web, Stay { ..stay, reason: :retired })]).starts_with("Nobody")
}
