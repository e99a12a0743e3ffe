// Explains the gap between a bridge as it was and the same bridge on today's chart, by backdating
// one reorganization at a time.
import ./bridge { Bridge }
import ./calendar { Day, Period }
import ./crossing { Flow }
import ./ledger { times }
import ./person { Person }
import ./scope { Scope }

// Returns the bridge as it was, and then as it is once each reorganization in turn is backdated.
pub fn stages(scope: Scope, people: [Person], period: Period) -> List<Bridge> {
  List.filled_by(scope.history.reorgs.size + 1, count => {
    Bridge(Scope { ..scope, history: scope.history.backdated(count) }, people, period)
  })
}
