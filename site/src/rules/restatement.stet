// Explains the gap between a bridge as it was and the same bridge on today's chart, by backdating
// one reorganization at a time.
import ./bridge { Bridge, is_bridge_of }
import ./calendar { Day, Period }
import ./crossing { Flow, happens }
import ./ledger { total_times }
import ./person { Person }
import ./scope { Scope, days_worked }
import ./sums { the_last_day_adds }
import ./units { Team }

// Returns the bridge as it was, and then as it is once each reorganization in turn is backdated.
pub fn stages(scope: Scope, people: [Person], period: Period) -> List<Bridge> {
  spec history = scope.history
  claim result.size == history.reorgs.size + 1
  claim is_bridge_of(result[0], scope, people, period)
  claim is_bridge_of(
    result[history.reorgs.size],
    Scope { ..scope, history: history.restated() },
    people,
    period,
  )

  // A reorganization has no share if it left the group alone, or came before the period.
  claim every at, reorg in history.reorgs {
    if not history.redraws(at, scope.group) or reorg.day <= period.eve {
      result[at] == result[at + 1]
    }
  }

  found = List.filled_by(
    scope.history.reorgs.size + 1,
    count => Bridge(stage(scope, count), people, period),
  )

  // Each stage's bridge is what a count made day by day would give.
  prove every count, it in found { is_bridge_of(it, stage(scope, count), people, period) }

  // With nothing backdated, every team is where it was.
  proof same_teams_same_figures(scope, stage(scope, 0), people, period.eve, period.last)
  prove every at, reorg in history.reorgs {
    if not history.redraws(at, scope.group) or reorg.day <= period.eve {
      found[at] == found[at + 1]
    }
  } by {
    same_teams_same_figures(stage(scope, at), stage(scope, at + 1), people, period.eve, period.last)

    // Two bridges with the same figures are equal.
    bridge.there_is_one_bridge(found[at], found[at + 1], stage(scope, at), people, period)
  }

  found
}

fn stage(scope: Scope, count: Size) -> Scope {
  require count <= scope.history.reorgs.size

  Scope { ..scope, history: scope.history.backdated(count) }
}

spec fn have_same_teams(one: Scope, other: Scope, eve: Day, last: Day) -> Bool {
  one.service == other.service and one.reasons == other.reasons and every day in eve..=last {
    every team: Team { one.has_team(team, day) == other.has_team(team, day) }
  }
}

proof fn same_teams_same_figures(one: Scope, other: Scope, people: [Person], eve: Day, last: Day) {
  require eve <= last and have_same_teams(one, other, eve, last)
  decreases last - eve
  claim one.headcount(people, eve) == other.headcount(people, eve)
  claim one.headcount(people, last) == other.headcount(people, last)
  claim days_worked(one, people, eve, last) == days_worked(other, people, eve, last)
  claim every flow: Flow {
    total_times(flow, one, people, eve, last) == total_times(flow, other, people, eve, last)
  }

  if eve < last {
    same_teams_same_figures(one, other, people, eve, last - 1)
    the_last_day_adds(one, people, eve, last)
    the_last_day_adds(other, people, eve, last)
    prove every flow: Flow {
      people.count(it => happens(flow, one, it, last - 1, last))
        == people.count(it => happens(flow, other, it, last - 1, last))
    } by {
      same_teams_same_day(flow, one, other, people, last - 1, last)
    }
  }
}

proof fn same_teams_same_day(
  flow: Flow,
  one: Scope,
  other: Scope,
  people: [Person],
  eve: Day,
  day: Day,
) {
  require eve <= day and have_same_teams(one, other, eve, day)
  claim people.count(it => happens(flow, one, it, eve, day))
    == people.count(it => happens(flow, other, it, eve, day))
}
