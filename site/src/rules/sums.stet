// How figures add up over neighboring periods and bands of service, and under any ticked reasons.
import ./calendar { Day }
import ./crossing { Flow, happens }
import ./ledger { times, total_times }
import ./person { Person }
import ./reasons { Reasons }
import ./scope { Scope, days_worked }
import ./service { Service }

pub proof fn periods_add_up(scope: Scope, people: [Person], eve: Day, middle: Day, last: Day) {
  require eve <= middle <= last
  decreases last - middle
  claim days_worked(scope, people, eve, last)
    == days_worked(scope, people, eve, middle) + days_worked(scope, people, middle, last)
  claim every flow: Flow {
    total_times(flow, scope, people, eve, last)
      == total_times(flow, scope, people, eve, middle)
        + total_times(flow, scope, people, middle, last)
  }

  if middle < last {
    periods_add_up(scope, people, eve, middle, last - 1)
    the_last_day_adds(scope, people, eve, last)
    the_last_day_adds(scope, people, middle, last)
  }
}

pub proof fn the_last_day_adds(scope: Scope, people: [Person], eve: Day, last: Day) {
  require eve < last
  claim every flow: Flow {
    total_times(flow, scope, people, eve, last)
      == total_times(flow, scope, people, eve, last - 1)
        + people.count(person => happens(flow, scope, person, last - 1, last))
  }
}

// Whether `junior` and `senior` are the scope, cut in two at some length of service.
pub spec fn is_cut_into(scope: Scope, junior: Scope, senior: Scope) -> Bool {
  cut = senior.service.least
  scope.service.has(cut)
    and junior == Scope { ..scope, service: Service { ..scope.service, below: cut } }
    and senior == Scope { ..scope, service: Service { ..scope.service, least: cut } }
}

pub proof fn lengths_of_service_add_up(
  scope: Scope,
  junior: Scope,
  senior: Scope,
  people: [Person],
  eve: Day,
  last: Day,
) {
  require eve <= last and is_cut_into(scope, junior, senior)
  decreases last - eve
  claim scope.headcount(people, last)
    == junior.headcount(people, last) + senior.headcount(people, last)
  claim days_worked(scope, people, eve, last)
    == days_worked(junior, people, eve, last) + days_worked(senior, people, eve, last)
  claim every flow: Flow {
    if flow is not :aged_in | :aged_out {
      total_times(flow, scope, people, eve, last)
        == total_times(flow, junior, people, eve, last)
          + total_times(flow, senior, people, eve, last)
    }
  }

  prove scope.headcount(people, last)
    == junior.headcount(people, last) + senior.headcount(people, last)

  if eve < last {
    lengths_of_service_add_up(scope, junior, senior, people, eve, last - 1)
    the_last_day_adds(scope, people, eve, last)
    the_last_day_adds(junior, people, eve, last)
    the_last_day_adds(senior, people, eve, last)
    prove every flow: Flow {
      if flow is not :aged_in | :aged_out {
        people.count(person => happens(flow, scope, person, last - 1, last))
          == people.count(person => happens(flow, junior, person, last - 1, last))
            + people.count(person => happens(flow, senior, person, last - 1, last))
      }
    }
  }
}

pub proof fn reasons_change_no_day(
  scope: Scope,
  ticked: Reasons,
  people: [Person],
  eve: Day,
  last: Day,
) {
  require eve <= last
  decreases last - eve

  spec other = Scope { ..scope, reasons: ticked }
  claim days_worked(other, people, eve, last) == days_worked(scope, people, eve, last)
  claim every flow: Flow {
    flow is :departure | :other_exit
      or total_times(flow, other, people, eve, last) == total_times(flow, scope, people, eve, last)
  }

  if eve < last {
    reasons_change_no_day(scope, ticked, people, eve, last - 1)
    the_last_day_adds(scope, people, eve, last)
    the_last_day_adds(other, people, eve, last)
  }
}
