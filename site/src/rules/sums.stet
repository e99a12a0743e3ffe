// The ways in which a figure is the sum of its parts.
import ./calendar { Day }
import ./crossing { Flow, happens }
import ./ledger { times, total_times }
import ./person { Person }
import ./scope { Scope, days_worked }

pub proof fn periods_add_up(scope: Scope, people: [Person], eve: Day, middle: Day, last: Day) {
  require eve <= middle <= last
  decreases last - middle
  claim days_worked(scope, people, eve, last)
    == days_worked(scope, people, eve, middle) + days_worked(scope, people, middle, last)
  claim every flow: Flow {
    total_times(flow, scope, people, eve, last)
      == total_times(flow, scope, people, eve, middle)
        + total_times(flow, scope, people, middle, last)
  }

  if middle < last {
    periods_add_up(scope, people, eve, middle, last - 1)
    the_last_day_adds(scope, people, eve, last)
    the_last_day_adds(scope, people, middle, last)
  }
}

pub proof fn the_last_day_adds(scope: Scope, people: [Person], eve: Day, last: Day) {
  require eve < last
  claim every flow: Flow {
    total_times(flow, scope, people, eve, last)
      == total_times(flow, scope, people, eve, last - 1)
        + people.count(person => happens(flow, scope, person, last - 1, last))
  }
}
