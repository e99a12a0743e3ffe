import ../invent/company { Company }
import ../roll_call { Question, first_day_of, tally }
import ../rules/service { Service }
import ../rules/units { Team }

// One person's hire and exit, in weeks. The first is counted from 1 January 2023.
data Stay { hired: Int where -1 <= it <= 2, length: Int where 1 <= it <= 8 }

fn Stay.person(self, id: Int, team: Team) -> Person {
  day = first_day_of(12) + 7 * @hired
  var person = Person.hire(id, "Someone", team, day)
  expect person.leave(:resigned, day + 7 * @length)
  person
}

// Late in 2023, Customers swaps Support for Logistics.
fn swap() -> History {
  var made = History()
  expect made.reorganize(first_day_of(20), :reparent(:support, :commercial))
  expect made.reorganize(first_day_of(21), :reparent(:logistics, :customers))
  made
}

// With one person in each department, the two bridges often have the same counts, though from
// different days.
test "the headline reports a difference exactly when the rows show one" (
  lost: Stay,
  gained: Stay,
  is_aging: Bool,
) {
  history = swap()
  company = Company {
    name: "Swap",
    history: copy history,
    people: [lost.person(0, :live_chat), gained.person(1, :warehouse)],
  }

  (group, least) = (Group.division(:customers), if is_aging { 10 } else { 0 })
  bridges = [copy history, history.restated()].map(it => {
    scope = Scope { history: copy it, group, service: Service { least } }
    Bridge(scope, company.people, calendar.months(12, 12))
  })

  question = Question { group: "Customers", months: (12, 12), days_served: (least, 99_999) }
  rows = [false, true].map(is_restated => {
    counted = tally(company, Question { ..question, is_restated })
    (counted.table_row("Row"), counted.aged_in, counted.aged_out)
  })

  said = about_group(group, history, bridges[0], bridges[1]).words
  expect said.contains("reads the same") == (rows[0] == rows[1])
}

test "a mark alone isn't a difference between the charts" {
  (history, group, period) = (swap(), Group.division(:customers), calendar.months(0, 11))

  // Each department has ten people for the year. An eleventh comes for two days, or for three.
  var people = List.filled_by(20, id => {
    Person.hire(id, "Someone", if id < 10 { :live_chat } else { :warehouse }, period.eve)
  })

  people.push(Person.hire(20, "Someone", :live_chat, period.last - 1))
  people.push(Person.hire(21, "Someone", :warehouse, period.last - 2))
  then = Bridge(Scope { history: copy history, group }, people, period)
  today = Bridge(Scope { history: history.restated(), group }, people, period)
  expect [percent(then.turnover()), percent(today.turnover())] == ["0.0%†", "0.0%"]
  expect about_group(group, history, then, today).words.contains("reads the same")
}
