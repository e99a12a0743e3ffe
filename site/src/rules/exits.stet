// Why people left the company from a scope. This reads each record's end and not the ledger, and
// takes no notice of which reasons are ticked.
import ./calendar { Day, Period }
import ./ledger { times, total_times }
import ./person { Person, Reason }
import ./promises { an_exit_is_on_one_line }
import ./rate { Rate, yearly_rate }
import ./scope { Scope }

pub data Exits { reason: Reason, count: Int, rate: Rate? }

// How often a look at every day finds the person leaving the company from the scope.
spec fn times_left(scope: Scope, person: Person, eve: Day, last: Day) -> Int {
  times(:departure, scope, person, eve, last) + times(:other_exit, scope, person, eve, last)
}

pub fn by_reason(scope: Scope, people: [Person], period: Period, person_days: Int) -> List<Exits> {
  spec eve = period.eve
  spec last = period.last
  claim result.map(row => row.reason) == Reason.all
  claim every row in result {
    row.count == people.sum(it => if it.reason_for_leaving == row.reason {
      times_left(scope, it, eve, last)
    } else {
      0
    })
  }

  // The ticked reasons add up to the bridge's departures, and the rest to its other exits.
  claim result.sum(row => if scope.reasons.has(row.reason) { row.count } else { 0 })
    == total_times(:departure, scope, people, eve, last)
  claim result.sum(row => if scope.reasons.has(row.reason) { 0 } else { row.count })
    == total_times(:other_exit, scope, people, eve, last)

  prove every it in people { has_one_exit(scope, it, period, last) } by {
    one_exit_at_most(scope, it, period, last)
  }

  proof reasons_add_up(scope, people, period)
  Reason.all.map(reason => {
    count = count_for(reason, scope, people, period)
    Exits { reason, count, rate: yearly_rate(count, person_days) }
  })
}

fn count_for(reason: Reason, scope: Scope, people: [Person], period: Period) -> Int {
  people.count(it => it.reason_for_leaving == reason and leaves(scope, it, period))
}

fn leaves(scope: Scope, person: Person, period: Period) -> Bool {
  person.latest().until is some(day) and period.has(day) and scope.counts(person, day - 1)
}

proof fn reasons_add_up(scope: Scope, people: [Person], period: Period) {
  claim Reason.all.sum(it => if scope.reasons.has(it) {
    count_for(it, scope, people, period)
  } else {
    0
  }) == total_times(:departure, scope, people, period.eve, period.last)

  claim Reason.all.sum(it => if scope.reasons.has(it) {
    0
  } else {
    count_for(it, scope, people, period)
  }) == total_times(:other_exit, scope, people, period.eve, period.last)

  if people.size > 0 {
    one_exit_at_most(scope, people[0], period, period.last)
    reasons_add_up(scope, people[1..], period)
  }
}

spec fn has_one_exit(scope: Scope, person: Person, period: Period, last: Day) -> Bool {
  has_left = leaves(scope, person, period) and person.latest().until is some(day) and day <= last
  times(:departure, scope, person, period.eve, last) == Int(has_left and scope.has_reason(person))
    and times(:other_exit, scope, person, period.eve, last)
      == Int(has_left and not scope.has_reason(person))
}

proof fn one_exit_at_most(scope: Scope, person: Person, period: Period, last: Day) {
  require period.eve <= last <= period.last
  decreases last - period.eve
  claim has_one_exit(scope, person, period, last)

  if period.eve < last {
    one_exit_at_most(scope, person, period, last - 1)
    an_exit_is_on_one_line(scope, person, last - 1, last)
  }
}
