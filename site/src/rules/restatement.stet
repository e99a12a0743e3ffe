// Explains the gap between a bridge as it was and the same bridge on today's chart, by backdating
// one reorganization at a time.
import ./bridge { Bridge }
import ./calendar { Day, Period }
import ./crossing { Flow }
import ./history { History }
import ./ledger { times }
import ./person { Person }
import ./scope { Scope }

// Returns the bridge as it was, and then as it is once each reorganization in turn is backdated.
pub fn stages(scope: Scope, people: [Person], period: Period) -> List<Bridge> {
  List.filled_by(scope.history.reorgs.size + 1, count => {
    Bridge(Scope { ..scope, history: scope.history.backdated(count) }, people, period)
  })
}

// Two histories can only count a person differently if they disagree about a team that the person
// was in. So every difference comes from redrawing.
pub proof fn only_redrawing_makes_a_difference(
  then: Scope,
  other: History,
  flow: Flow,
  person: Person,
  eve: Day,
  last: Day,
) {
  require every day: Day {
    every stint in person.stints {
      then.has_team(stint.team, day) == Scope { ..then, history: other }.has_team(stint.team, day)
    }
  }

  claim then.counts(person, last) == Scope { ..then, history: other }.counts(person, last)
  claim times(flow, then, person, eve, last)
    == times(flow, Scope { ..then, history: other }, person, eve, last)
}
