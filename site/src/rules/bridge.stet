// A headcount bridge: how a scope got from its starting headcount to its ending one.
import ./calendar { Day, Period }
import ./crossing { Crossing, Flow, count_of, net, net_by }
import ./ledger { total_times, track_headcount }
import ./person { Person }
import ./rate { Rate, yearly_rate }
import ./scope { Scope, days_worked }

// `person_days` is the sum of every day's headcount.
pub type Bridge {
  pub readonly start: Int,
  pub readonly end: Int,
  pub readonly person_days: Int,
  counts: List<Int>,
}
  claim @counts.size == Flow.all.size
  claim @start + joiners_in(@counts) - leavers_in(@counts) == @end

spec fn joiners_in(counts: [Int]) -> Int {
  require counts.size == Flow.all.size

  counts[Int(Flow.hire)]
    + counts[Int(Flow.transfer_in)]
    + counts[Int(Flow.redrawn_in)]
    + counts[Int(Flow.aged_in)]
}

spec fn leavers_in(counts: [Int]) -> Int {
  require counts.size == Flow.all.size

  counts[Int(Flow.departure)]
    + counts[Int(Flow.other_exit)]
    + counts[Int(Flow.transfer_out)]
    + counts[Int(Flow.redrawn_out)]
    + counts[Int(Flow.aged_out)]
}

// Whether each of a bridge's figures is what a count made day by day would give.
pub spec fn is_bridge_of(bridge: Bridge, scope: Scope, people: [Person], period: Period) -> Bool {
  bridge.start == scope.headcount(people, period.eve)
    and bridge.end == scope.headcount(people, period.last)
    and bridge.person_days == days_worked(scope, people, period.eve, period.last)
    and every flow: Flow {
      bridge.count(flow) == total_times(flow, scope, people, period.eve, period.last)
    }
}

// Both ends are counted from the records, so neither is a figure put in to make the rest balance.
pub fn Bridge.new(scope: Scope, people: [Person], period: Period) -> Bridge {
  claim is_bridge_of(result, scope, people, period)

  found = ledger.crossings(scope, people, period)
  proof net_by_flow(found)
  proof crossings_give_days_worked(found, scope, people, period, period.last)
  start = scope.headcount(people, period.eve)
  Bridge {
    start,
    end: scope.headcount(people, period.last),
    person_days: person_days(start, found, period),
    counts: Flow.all.map(flow => count_of(found, flow)),
  }
}

pub fn Bridge.count(self, flow: Flow) -> Int { @counts[Int(flow)] }

// Turnover counts only the people who left the company for a ticked reason.
pub fn Bridge.turnover(self) -> Rate? { yearly_rate(@count(:departure), @person_days) }

// What turnover would seem to be to someone who took every name that left the group for a
// departure.
pub fn Bridge.apparent_turnover(self) -> Rate? {
  exits = @count(:departure) + @count(:other_exit)
  yearly_rate(exits + @count(:transfer_out) + @count(:redrawn_out), @person_days)
}

// Each crossing changes the headcount from its own day to the end of the period.
pub fn person_days(start: Int, crossings: [Crossing], period: Period) -> Int {
  claim if crossings.all(it => period.has(it.day)) {
    result == start * period.days() + days_gained(crossings, period.last)
  }

  start * period.days() + crossings.sum(it => it.flow.sign * (period.last - it.day + 1))
}

// The person-days that the crossings have added or taken away by the close of this day.
pub spec fn days_gained(crossings: [Crossing], last: Day) -> Int {
  crossings.sum(it => if it.day <= last { it.flow.sign * (last - it.day + 1) } else { 0 })
}

proof fn net_by_flow(crossings: [Crossing]) {
  claim net(crossings)
    == count_of(crossings, :hire)
      + count_of(crossings, :transfer_in)
      + count_of(crossings, :redrawn_in)
      + count_of(crossings, :aged_in)
      - count_of(crossings, :departure)
      - count_of(crossings, :other_exit)
      - count_of(crossings, :transfer_out)
      - count_of(crossings, :redrawn_out)
      - count_of(crossings, :aged_out)
}

pub proof fn crossings_give_days_worked(
  found: [Crossing],
  scope: Scope,
  people: [Person],
  period: Period,
  last: Day,
) {
  require period.eve <= last <= period.last and track_headcount(found, scope, people, period)
  decreases last - period.eve
  claim scope.headcount(people, period.eve) * (last - period.eve) + days_gained(found, last)
    == days_worked(scope, people, period.eve, last)

  if period.eve < last {
    crossings_give_days_worked(found, scope, people, period, last - 1)

    // Each crossing so far counts for one more day, and together they make that day's headcount.
    one_more_day(found, last - 1, last)
  }
}

proof fn one_more_day(found: [Crossing], eve: Day, day: Day) {
  require day == eve + 1
  claim days_gained(found, day) == days_gained(found, eve) + net_by(found, day)
}

pub proof fn there_is_one_bridge(
  one: Bridge,
  other: Bridge,
  scope: Scope,
  people: [Person],
  period: Period,
) {
  require is_bridge_of(one, scope, people, period) and is_bridge_of(other, scope, people, period)
  claim one == other
}
