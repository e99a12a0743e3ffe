// How a group's figures are made up of those of the groups that share out its teams.
import ./calendar { Day }
import ./chart { shares_out }
import ./crossing { Flow, happens, only_neighbors_are_redrawn }
import ./ledger { total_times }
import ./person { Person }
import ./scope { Scope, days_worked }
import ./sums { the_last_day_adds }
import ./units { Group, Team }

pub proof fn headcounts_add_up(scope: Scope, parts: [Group], people: [Person], day: Day) {
  require shares_out(scope.history.chart_on(day), scope.group, parts)
  claim parts.sum(group => Scope { ..scope, group }.headcount(people, day))
    == scope.headcount(people, day)

  prove every person in people {
    parts.sum(group => Int(Scope { ..scope, group }.counts(person, day)))
      == Int(scope.counts(person, day))
  } by {
    counted_once(scope, parts, person, day)
  }

  sum_by_rows_or_columns(
    parts,
    people,
    (group, person) => Int(Scope { ..scope, group }.counts(person, day)),
    group => Scope { ..scope, group }.headcount(people, day),
    person => Int(scope.counts(person, day)),
  )
}

proof fn counted_once(scope: Scope, parts: [Group], person: Person, day: Day) {
  require shares_out(scope.history.chart_on(day), scope.group, parts)
  claim parts.sum(group => Int(Scope { ..scope, group }.counts(person, day)))
    == Int(scope.counts(person, day))
}

pub proof fn person_days_add_up(
  scope: Scope,
  parts: [Group],
  people: [Person],
  eve: Day,
  last: Day,
) {
  require eve <= last
  require every day in eve..=last { shares_out(scope.history.chart_on(day), scope.group, parts) }
  decreases last - eve
  claim parts.sum(group => days_worked(Scope { ..scope, group }, people, eve, last))
    == days_worked(scope, people, eve, last)

  if eve < last {
    person_days_add_up(scope, parts, people, eve, last - 1)
    headcounts_add_up(scope, parts, people, last)
  }
}

// One line of the bridge, added up over these groups.
pub spec fn pooled(
  flow: Flow,
  scope: Scope,
  parts: [Group],
  people: [Person],
  eve: Day,
  last: Day,
) -> Int {
  parts.sum(group => total_times(flow, Scope { ..scope, group }, people, eve, last))
}

// How many more of a flow the parts have between them than the whole has.
pub spec fn excess(
  flow: Flow,
  scope: Scope,
  parts: [Group],
  people: [Person],
  eve: Day,
  last: Day,
) -> Int {
  pooled(flow, scope, parts, people, eve, last) - total_times(flow, scope, people, eve, last)
}

spec fn pooled_on(
  flow: Flow,
  scope: Scope,
  parts: [Group],
  person: Person,
  eve: Day,
  day: Day,
) -> Int {
  parts.sum(group => Int(happens(flow, Scope { ..scope, group }, person, eve, day)))
}

spec fn excess_on(
  flow: Flow,
  scope: Scope,
  parts: [Group],
  person: Person,
  eve: Day,
  day: Day,
) -> Int {
  pooled_on(flow, scope, parts, person, eve, day) - Int(happens(flow, scope, person, eve, day))
}

// Someone who goes from one part to another is on these two lines, and on neither of the whole's.
pub spec fn counterpart(flow: Flow) -> Flow? {
  match flow {
    :transfer_in => Flow.transfer_out
    :transfer_out => Flow.transfer_in
    :redrawn_in => Flow.redrawn_out
    :redrawn_out => Flow.redrawn_in
    else => none
  }
}

pub proof fn flows_add_up(
  flow: Flow,
  scope: Scope,
  parts: [Group],
  people: [Person],
  eve: Day,
  last: Day,
) {
  require eve <= last
  require every day in eve..=last { shares_out(scope.history.chart_on(day), scope.group, parts) }
  decreases last - eve
  claim excess(flow, scope, parts, people, eve, last)
    == if counterpart(flow) is some(other) {
      excess(other, scope, parts, people, eve, last)
    } else {
      0
    }

  if eve < last {
    flows_add_up(flow, scope, parts, people, eve, last - 1)
    excess_grows(flow, scope, parts, people, eve, last)
    if counterpart(flow) is some(other) { excess_grows(other, scope, parts, people, eve, last) }
    prove every person in people { is_even(flow, scope, parts, person, last - 1, last) } by {
      one_day_is_even(flow, scope, parts, person, last - 1, last)
    }
  }
}

spec fn is_even(
  flow: Flow,
  scope: Scope,
  parts: [Group],
  person: Person,
  eve: Day,
  day: Day,
) -> Bool {
  excess_on(flow, scope, parts, person, eve, day)
    == if counterpart(flow) is some(other) {
      excess_on(other, scope, parts, person, eve, day)
    } else {
      0
    }
}

proof fn one_day_is_even(
  flow: Flow,
  scope: Scope,
  parts: [Group],
  person: Person,
  eve: Day,
  day: Day,
) {
  require day == eve + 1
  require shares_out(scope.history.chart_on(eve), scope.group, parts)
  require shares_out(scope.history.chart_on(day), scope.group, parts)
  claim is_even(flow, scope, parts, person, eve, day)

  match flow {
    :transfer_in | :transfer_out => transfers_cancel(scope, parts, person, eve, day)
    :redrawn_in | :redrawn_out => redrawings_cancel(scope, parts, person, eve, day)
    else => one_part_has_it(flow, scope, parts, person, eve, day)
  }
}

spec fn parts_with(team: Team, scope: Scope, parts: [Group], day: Day) -> Int {
  parts.count(part => scope.history.chart_on(day).contains(part, team))
}

proof fn transfers_cancel(scope: Scope, parts: [Group], person: Person, eve: Day, day: Day) {
  require day == eve + 1
  require shares_out(scope.history.chart_on(eve), scope.group, parts)
  require shares_out(scope.history.chart_on(day), scope.group, parts)
  claim excess_on(:transfer_in, scope, parts, person, eve, day)
    == excess_on(:transfer_out, scope, parts, person, eve, day)

  if person.team_on(eve) is some(from)
      and person.team_on(day) is some(to)
      and scope.has_service(person, day) {
    prove parts_with(from, scope, parts, eve)
        + pooled_on(:transfer_in, scope, parts, person, eve, day)
        + pooled_on(:redrawn_in, scope, parts, person, eve, day)
      == parts_with(to, scope, parts, day)
        + pooled_on(:transfer_out, scope, parts, person, eve, day)
        + pooled_on(:redrawn_out, scope, parts, person, eve, day)
    redrawings_cancel(scope, parts, person, eve, day)
  }
}

proof fn redrawings_cancel(scope: Scope, parts: [Group], person: Person, eve: Day, day: Day) {
  require day == eve + 1
  require shares_out(scope.history.chart_on(eve), scope.group, parts)
  require shares_out(scope.history.chart_on(day), scope.group, parts)
  claim excess_on(:redrawn_in, scope, parts, person, eve, day)
    == excess_on(:redrawn_out, scope, parts, person, eve, day)

  if person.team_on(eve) is some(from)
      and person.team_on(day) is some(to)
      and scope.has_service(person, day) {
    if scope.history.keeps_together(from, to, eve, day) {
      prove parts_with(from, scope, parts, eve)
          + pooled_on(:redrawn_in, scope, parts, person, eve, day)
        == parts_with(from, scope, parts, day)
          + pooled_on(:redrawn_out, scope, parts, person, eve, day)
    } else {
      prove every group: Group {
        not happens(:redrawn_in, Scope { ..scope, group }, person, eve, day)
          and not happens(:redrawn_out, Scope { ..scope, group }, person, eve, day)
      } by {
        only_neighbors_are_redrawn(Scope { ..scope, group }, person, from, to, eve, day)
      }

      only_neighbors_are_redrawn(scope, person, from, to, eve, day)
      prove pooled_on(:redrawn_in, scope, parts, person, eve, day) == 0
      prove pooled_on(:redrawn_out, scope, parts, person, eve, day) == 0
    }
  }
}

proof fn one_part_has_it(
  flow: Flow,
  scope: Scope,
  parts: [Group],
  person: Person,
  eve: Day,
  day: Day,
) {
  require counterpart(flow) is none
  require shares_out(scope.history.chart_on(eve), scope.group, parts)
  require shares_out(scope.history.chart_on(day), scope.group, parts)
  claim excess_on(flow, scope, parts, person, eve, day) == 0

  on = if flow == :hire { day } else { eve }
  if person.team_on(on) is some(team)
      and happens(flow, Scope { ..scope, group: :company }, person, eve, day) {
    prove pooled_on(flow, scope, parts, person, eve, day) == parts_with(team, scope, parts, on)
  } else {
    prove pooled_on(flow, scope, parts, person, eve, day) == 0
  }
}

proof fn excess_grows(
  flow: Flow,
  scope: Scope,
  parts: [Group],
  people: [Person],
  eve: Day,
  last: Day,
) {
  require eve < last
  claim excess(flow, scope, parts, people, eve, last)
    == excess(flow, scope, parts, people, eve, last - 1)
      + people.sum(person => excess_on(flow, scope, parts, person, last - 1, last))

  the_last_day_adds(scope, people, eve, last)
  prove every group in parts {
    total_times(flow, Scope { ..scope, group }, people, eve, last)
        - total_times(flow, Scope { ..scope, group }, people, eve, last - 1)
      == people.sum(person => Int(happens(flow, Scope { ..scope, group }, person, last - 1, last)))
  } by {
    the_last_day_adds(Scope { ..scope, group }, people, eve, last)
  }

  sum_by_rows_or_columns(
    parts,
    people,
    (group, person) => Int(happens(flow, Scope { ..scope, group }, person, last - 1, last)),
    group => total_times(flow, Scope { ..scope, group }, people, eve, last)
      - total_times(flow, Scope { ..scope, group }, people, eve, last - 1),
    person => parts.sum(
      group => Int(happens(flow, Scope { ..scope, group }, person, last - 1, last))
    ),
  )
  prove people.sum(person => excess_on(flow, scope, parts, person, last - 1, last))
    == people.sum(
      person => parts.sum(
        group => Int(happens(flow, Scope { ..scope, group }, person, last - 1, last))
      )
    ) - people.count(person => happens(flow, scope, person, last - 1, last))
}
