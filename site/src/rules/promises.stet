// What an analyst can rely on, proved for any people, any history and any days. The bridge's own
// balance is claimed on its type. Each helper is in the file of the thing that it's about.
import ./bridge { Bridge, is_bridge_of }
import ./calendar { Day, Period }
import ./chart { a_level_shares_out_the_company, is_a_level, shares_out }
import ./crossing { Flow, happens, only_neighbors_are_redrawn }
import ./group_sums {
  counterpart, excess, flows_add_up, headcounts_add_up, person_days_add_up, pooled,
}
import ./history { History }
import ./ledger { moves_within, times, total_times }
import ./person { Person, stays_on }
import ./reasons { Reasons, all_reasons }
import ./scope { Scope, days_worked, is_on_the_list }
import ./service { Band }
import ./sums { reasons_change_no_day }
import ./units { Department, Group, Team }

// ## Who is counted

pub proof fn the_company_counts_everyone_on_its_staff(history: History, person: Person, day: Day) {
  claim Scope { history, group: :company }.counts(person, day)
    == person.stints.any(stint => stint.has(day))
}

// So the page can leave these two lines out, and what it shows still balances.
pub proof fn nobody_ages_unless_service_is_selected(
  scope: Scope,
  person: Person,
  eve: Day,
  last: Day,
) {
  require scope.service == service.bands(0, Band.all.size - 1)
  claim times(:aged_in, scope, person, eve, last) == 0
  claim times(:aged_out, scope, person, eve, last) == 0
}

// ## Exits, and their reasons

// An exit is counted on the day that ends the record, and on the line that its reason calls for.
pub proof fn an_exit_is_on_one_line(scope: Scope, person: Person, eve: Day, day: Day) {
  require day == eve + 1

  spec leaves = person.latest().until == day and scope.counts(person, eve)
  spec is_ticked = person.reason_for_leaving is some(reason) and scope.reasons.has(reason)
  claim happens(:departure, scope, person, eve, day) == (leaves and is_ticked)
  claim happens(:other_exit, scope, person, eve, day) == (leaves and not is_ticked)
}

pub proof fn nobody_who_stays_is_a_departure(scope: Scope, person: Person, eve: Day, day: Day) {
  require eve < day and person.latest().until is none
  claim not happens(:departure, scope, person, eve, day)
  claim not happens(:other_exit, scope, person, eve, day)

  if person.stints.find_where(stint => stint.has(eve)) is some(at) { stays_on(person, at, day) }
}

// So the page can leave this line out, and then every exit is a departure.
pub proof fn there_are_no_other_exits_unless_a_reason_is_unticked(
  scope: Scope,
  person: Person,
  eve: Day,
  day: Day,
) {
  require day == eve + 1 and scope.reasons == all_reasons
  claim not happens(:other_exit, scope, person, eve, day)
  claim happens(:departure, scope, person, eve, day)
    == (scope.counts(person, eve) and person.team_on(day) is none)
}

pub proof fn choosing_reasons_only_moves_exits_between_two_lines(
  before: Bridge,
  after: Bridge,
  scope: Scope,
  ticked: Reasons,
  people: [Person],
  period: Period,
) {
  require is_bridge_of(before, scope, people, period)
  require is_bridge_of(after, Scope { ..scope, reasons: ticked }, people, period)
  claim after.start == before.start and after.end == before.end
  claim after.person_days == before.person_days
  claim every flow: Flow {
    flow is :departure | :other_exit or after.count(flow) == before.count(flow)
  }

  claim after.count(:departure) + after.count(:other_exit)
    == before.count(:departure) + before.count(:other_exit)
  claim if after.apparent_turnover() returns one and before.apparent_turnover() returns other {
    identical(one, other)
  }

  reasons_change_no_day(scope, ticked, people, period.eve, period.last)
}

// ## Transfers and redrawing

// Transfers and redrawing are what a comparison of two days' staff lists would find. So nobody
// leaves a group that they weren't in, or joins one that they never left.
pub proof fn only_those_who_come_or_go_are_counted(
  scope: Scope,
  person: Person,
  eve: Day,
  day: Day,
) {
  spec was_listed = is_on_the_list(scope, person, eve)
  spec is_listed = is_on_the_list(scope, person, day)
  spec stays = person.team_on(eve) is not none
    and person.team_on(day) is not none
    and scope.has_service(person, day)
  claim [Flow.transfer_in, :redrawn_in].count(flow => happens(flow, scope, person, eve, day))
    == Int(stays and is_listed and not was_listed)
  claim [Flow.transfer_out, :redrawn_out].count(flow => happens(flow, scope, person, eve, day))
    == Int(stays and was_listed and not is_listed)
}

// A move that touches the group is a transfer in, a transfer out or a move inside, and only one.
// The exception is a move between two teams that are both redrawn across the edge on that very day.
pub proof fn no_move_is_lost_or_counted_twice(
  scope: Scope,
  person: Person,
  from: Team,
  to: Team,
  eve: Day,
  day: Day,
) {
  require person.team_on(eve) == from and person.team_on(day) == to and from != to

  spec touches =
    (scope.has_team(from, eve) or scope.has_team(to, day)) and scope.has_service(person, day)
  spec is_carried = scope.has_team(from, day) == scope.has_team(to, day)
    and every team in [from, to] { scope.has_team(team, eve) != scope.has_team(team, day) }
  claim Int(happens(:transfer_in, scope, person, eve, day))
      + Int(happens(:transfer_out, scope, person, eve, day))
      + Int(moves_within(scope, person, eve, day))
    == Int(touches and not is_carried)
}

// It's the same person, on the same day.
pub proof fn a_transfer_out_is_a_transfer_in(
  scope: Scope,
  person: Person,
  from: Team,
  to: Team,
  eve: Day,
  day: Day,
) {
  require day == eve + 1 and person.team_on(eve) == from and person.team_on(day) == to

  spec left = scope.history.chart_on(eve).department_of(from)
  spec joined = scope.history.chart_on(day).department_of(to)
  spec crosses = left != joined
    and not scope.history.keeps_together(from, to, eve, day)
    and scope.has_service(person, day)
  claim every it: Department {
    happens(:transfer_out, Scope { ..scope, group: :department(it) }, person, eve, day)
        == (crosses and it == left)
      and happens(:transfer_in, Scope { ..scope, group: :department(it) }, person, eve, day)
        == (crosses and it == joined)
  }

  only_neighbors_are_redrawn(
    Scope { ..scope, group: :department(left) },
    person,
    from,
    to,
    eve,
    day,
  )
  only_neighbors_are_redrawn(
    Scope { ..scope, group: :department(joined) },
    person,
    from,
    to,
    eve,
    day,
  )
}

pub proof fn nobody_transfers_without_changing_teams(
  scope: Scope,
  person: Person,
  eve: Day,
  last: Day,
) {
  require person.stints.size == 1
  claim times(:transfer_in, scope, person, eve, last) == 0
  claim times(:transfer_out, scope, person, eve, last) == 0
}

// Nobody is transferred or redrawn into the company as a whole, or out of it.
pub proof fn the_company_has_no_edge_to_cross(
  flow: Flow,
  scope: Scope,
  person: Person,
  eve: Day,
  last: Day,
) {
  require scope.group == :company
  require flow is :transfer_in | :transfer_out | :redrawn_in | :redrawn_out
  claim times(flow, scope, person, eve, last) == 0
}

// ## What adds up

pub proof fn each_level_adds_up_to_the_company(
  scope: Scope,
  level: [Group],
  people: [Person],
  eve: Day,
  last: Day,
) {
  require scope.group == :company and is_a_level(level) and eve <= last
  claim level.sum(group => Scope { ..scope, group }.headcount(people, last))
    == scope.headcount(people, last)
  claim every flow in [Flow.hire, :departure, :other_exit, :aged_in, :aged_out] {
    pooled(flow, scope, level, people, eve, last) == total_times(flow, scope, people, eve, last)
  }

  claim pooled(:transfer_in, scope, level, people, eve, last)
    == pooled(:transfer_out, scope, level, people, eve, last)
  claim pooled(:redrawn_in, scope, level, people, eve, last)
    == pooled(:redrawn_out, scope, level, people, eve, last)

  prove every day in eve..=last { shares_out(scope.history.chart_on(day), :company, level) } by {
    a_level_shares_out_the_company(scope.history.chart_on(day), level)
  }

  headcounts_add_up(scope, level, people, last)
  flows_add_up(:hire, scope, level, people, eve, last)
  flows_add_up(:departure, scope, level, people, eve, last)
  flows_add_up(:other_exit, scope, level, people, eve, last)
  flows_add_up(:aged_in, scope, level, people, eve, last)
  flows_add_up(:aged_out, scope, level, people, eve, last)
  flows_add_up(:transfer_in, scope, level, people, eve, last)
  flows_add_up(:redrawn_in, scope, level, people, eve, last)
  prove every flow: Flow {
    if counterpart(flow) is not none { total_times(flow, scope, people, eve, last) == 0 }
  } by {
    prove every person in people { times(flow, scope, person, eve, last) == 0 } by {
      the_company_has_no_edge_to_cross(flow, scope, person, eve, last)
    }
  }
}

pub proof fn the_groups_inside_one_add_up_to_it(scope: Scope, people: [Person], day: Day) {
  require scope.group is not :team(_)

  spec inside = scope.history.chart_on(day).groups_inside(scope.group)
  claim inside.sum(group => Scope { ..scope, group }.headcount(people, day))
    == scope.headcount(people, day)

  headcounts_add_up(scope, inside, people, day)
}

// The total under "Groups inside" is the group's own bridge. This is how that compares with the
// sum of those groups, while they have all of its teams and no others.
pub proof fn groups_that_stay_inside_add_up_to_the_total(
  scope: Scope,
  inside: [Group],
  flow: Flow,
  people: [Person],
  eve: Day,
  last: Day,
) {
  require eve <= last
  require every day in eve..=last { shares_out(scope.history.chart_on(day), scope.group, inside) }
  claim every day in [eve, last] {
    inside.sum(group => Scope { ..scope, group }.headcount(people, day))
      == scope.headcount(people, day)
  }

  claim inside.sum(group => days_worked(Scope { ..scope, group }, people, eve, last))
    == days_worked(scope, people, eve, last)
  claim if counterpart(flow) is some(opposite) {
    excess(flow, scope, inside, people, eve, last)
      == excess(opposite, scope, inside, people, eve, last)
  } else {
    pooled(flow, scope, inside, people, eve, last) == total_times(flow, scope, people, eve, last)
  }

  // The start is the headcount of the eve, and the end is that of the last day.
  headcounts_add_up(scope, inside, people, eve)
  headcounts_add_up(scope, inside, people, last)
  person_days_add_up(scope, inside, people, eve, last)
  flows_add_up(flow, scope, inside, people, eve, last)
}

// ## Restating

pub proof fn restating_leaves_no_redrawing(scope: Scope, person: Person, eve: Day, last: Day) {
  require scope.history.reorgs.is_empty()
  claim times(:redrawn_in, scope, person, eve, last) == 0
  claim times(:redrawn_out, scope, person, eve, last) == 0
}

// So restating can't hide a departure, or invent one.
pub proof fn no_chart_changes_the_company_totals(
  scope: Scope,
  other: History,
  flow: Flow,
  person: Person,
  eve: Day,
  last: Day,
) {
  require scope.group == :company
  claim scope.counts(person, last) == Scope { ..scope, history: other }.counts(person, last)
  claim times(flow, scope, person, eve, last)
    == times(flow, Scope { ..scope, history: other }, person, eve, last)
}

// Two histories can only count a person differently if they disagree about a team that the person
// was in. So every difference comes from redrawing.
pub proof fn only_redrawing_makes_a_difference(
  then: Scope,
  other: History,
  flow: Flow,
  person: Person,
  eve: Day,
  last: Day,
) {
  require eve <= last
  require every day in eve..=last {
    every stint in person.stints {
      then.has_team(stint.team, day) == Scope { ..then, history: other }.has_team(stint.team, day)
    }
  }

  claim then.counts(person, last) == Scope { ..then, history: other }.counts(person, last)
  claim times(flow, then, person, eve, last)
    == times(flow, Scope { ..then, history: other }, person, eve, last)
}
