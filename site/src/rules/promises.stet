// What an analyst can rely on, proved for any people, any history and any days. The bridge's own
// balance is claimed on its type.
import ./calendar { Day }
import ./crossing { Flow, happens }
import ./history { History }
import ./ledger { moves_within, times }
import ./person { Person }
import ./scope { Scope }
import ./units { Department }

pub proof fn the_departments_add_up_to_the_company(history: History, people: [Person], day: Day) {
  claim Department.all.sum(it => Scope { history, group: :department(it) }.headcount(people, day))
    == Scope { history, group: :company }.headcount(people, day)

  company = Scope { history, group: :company }
  prove every person in people {
    Int(company.counts(person, day)) == Department.all.sum(
      it => Int(Scope { history, group: :department(it) }.counts(person, day))
    )
  } by {
    counted_once(history, person, day)
  }

  sum_by_rows_or_columns(
    Department.all,
    people,
    (it, person) => Int(Scope { history, group: :department(it) }.counts(person, day)),
    it => Scope { history, group: :department(it) }.headcount(people, day),
    person => Int(company.counts(person, day)),
  )
}

proof fn counted_once(history: History, person: Person, day: Day) {
  claim Int(Scope { history, group: :company }.counts(person, day))
    == Department.all.sum(it => Int(Scope { history, group: :department(it) }.counts(person, day)))
}

pub proof fn nobody_who_stays_is_a_departure(scope: Scope, person: Person, eve: Day, day: Day) {
  require eve < day and person.latest().until is none
  claim not happens(:departure, scope, person, eve, day)

  if person.stints.find_where(stint => stint.has(eve)) is some(at) { stays_on(person, at, day) }
}

// Stints have no gaps, so a day that's past one of them is in a later one.
proof fn stays_on(person: Person, at: Int, day: Day) {
  require 0 <= at < person.stints.size and person.stints[at].from <= day
  require person.latest().until is none
  decreases person.stints.size - at
  claim person.team_on(day) is not none

  if not person.stints[at].has(day) { stays_on(person, at + 1, day) }
}

pub proof fn nobody_transfers_without_changing_teams(
  scope: Scope,
  person: Person,
  eve: Day,
  last: Day,
) {
  require person.stints.size == 1
  claim times(:transfer_in, scope, person, eve, last) == 0
  claim times(:transfer_out, scope, person, eve, last) == 0
}

pub proof fn nobody_transfers_across_the_company(
  scope: Scope,
  person: Person,
  eve: Day,
  last: Day,
) {
  require scope.group == :company
  claim times(:transfer_in, scope, person, eve, last) == 0
  claim times(:transfer_out, scope, person, eve, last) == 0
}

pub proof fn restating_leaves_no_redrawing(scope: Scope, person: Person, eve: Day, last: Day) {
  require scope.history.reorgs.is_empty()
  claim times(:redrawn_in, scope, person, eve, last) == 0
  claim times(:redrawn_out, scope, person, eve, last) == 0
}

// So restating can't hide a departure, or invent one.
pub proof fn no_chart_changes_the_company_totals(
  scope: Scope,
  other: History,
  flow: Flow,
  person: Person,
  eve: Day,
  last: Day,
) {
  require scope.group == :company
  claim scope.counts(person, last) == Scope { ..scope, history: other }.counts(person, last)
  claim times(flow, scope, person, eve, last)
    == times(flow, Scope { ..scope, history: other }, person, eve, last)
}

// Two histories can only count a person differently if they disagree about a team that the person
// was in. So every difference comes from redrawing.
pub proof fn only_redrawing_makes_a_difference(
  then: Scope,
  other: History,
  flow: Flow,
  person: Person,
  eve: Day,
  last: Day,
) {
  require eve <= last
  require every day in eve..=last {
    every stint in person.stints {
      then.has_team(stint.team, day) == Scope { ..then, history: other }.has_team(stint.team, day)
    }
  }

  claim then.counts(person, last) == Scope { ..then, history: other }.counts(person, last)
  claim times(flow, then, person, eve, last)
    == times(flow, Scope { ..then, history: other }, person, eve, last)
}

// A move that touches the group is a transfer in, a transfer out or a move inside, and only one.
pub proof fn no_move_is_lost_or_counted_twice(scope: Scope, person: Person, eve: Day, day: Day) {
  spec touches = person.team_on(eve) is some(from)
    and person.team_on(day) is some(to)
    and from != to
    and (scope.has_team(from, day) or scope.has_team(to, day))
  claim Int(happens(:transfer_in, scope, person, eve, day))
      + Int(happens(:transfer_out, scope, person, eve, day))
      + Int(moves_within(scope, person, eve, day))
    == Int(touches and scope.has_service(person, day))
}
