// A scope's whole history, month by month.
import ../rules/bridge { crossings_give_days_worked }
import ../rules/calendar { Period }
import ../rules/crossing { Crossing, Flow, count_by, count_of, net_by }
import ../rules/ledger { total_times, track_flows, track_headcount }
import ../rules/person { Person }
import ../rules/scope { Scope, days_worked }
import ../rules/sums { periods_add_up }
import ./axis { Axis }

// `first_day` is the headcount at the close of the month's first day.
pub type Month {
  pub readonly start: Int,
  pub readonly first_day: Int,
  pub readonly end: Int,
  pub readonly person_days: Int,
  counts: List<Int>,
}
  claim @counts.size == Flow.all.size

pub fn Month.count(self, flow: Flow) -> Int { @counts[Int(flow)] }

// Whether each of a month's figures is what a count made day by day would give.
pub spec fn is_count_of(month: Month, scope: Scope, people: [Person], period: Period) -> Bool {
  month.start == scope.headcount(people, period.eve)
    and month.first_day == scope.headcount(people, period.eve + 1)
    and month.end == scope.headcount(people, period.last)
    and month.person_days == days_worked(scope, people, period.eve, period.last)
    and every flow: Flow {
      month.count(flow) == total_times(flow, scope, people, period.eve, period.last)
    }
}

pub spec fn are_counts_of(months: [Month], scope: Scope, people: [Person]) -> Bool {
  every at, month in months { is_count_of(month, scope, people, calendar.months(at, at)) }
}

// One ledger is shared out among the months, since a bridge for each would be too slow to brush.
pub fn by_month(scope: Scope, people: [Person]) -> List<Month> {
  claim result.size == calendar.month_count and are_counts_of(result, scope, people)

  records = calendar.months(0, calendar.month_count - 1)
  crossings = ledger.crossings(scope, people, records)
  var months = List<Month>(), start = scope.headcount(people, records.eve)
  for index in 0..calendar.month_count {
    invariant months.size == index and are_counts_of(months, scope, people)
    invariant start == scope.headcount(people, calendar.first_day_of(index) - 1)

    period = calendar.months(index, index)
    found = crossings.filter(it => period.has(it.day))
    prove period.has(period.eve + 1) and period.has(period.last)
    prove records.has(period.eve + 1) and records.has(period.last)
    proof a_part_of_a_ledger(crossings, scope, people, records, period)
    proof crossings_give_days_worked(found, scope, people, period, period.last)
    end = start + found.sum(it => it.flow.sign)
    person_days = bridge.person_days(start, found, period)
    month = Month {
      start,
      first_day: start + found.filter(it => it.day == period.eve + 1).sum(it => it.flow.sign),
      end,
      person_days,
      counts: Flow.all.map(flow => count_of(found, flow)),
    }

    prove is_count_of(month, scope, people, period)
    months.push(month)
    start = end
  }

  months
}

pub fn axis_for(months: [Month]) -> Axis {
  Axis.fitting(months.map(it => F64(max(it.first_day, max(it.start, it.end)))))
}

// Returns the months in which a reorganization took a team into the group, or out of it.
pub fn redrawn_months(scope: Scope) -> List<Int> {
  var found = List<Int>()
  for index, reorg in scope.history.reorgs {
    if scope.history.redraws(index, scope.group) { found.push(calendar.month_of(reorg.day)) }
  }

  found
}

// Returns the points of a headcount line, a month to each unit across and 100 units high.
// Reorganizations take effect on the first of a month, so the line jumps there. Both charts' lines
// need the same jumps, or that day's hires and exits would open a gap between them.
pub fn line(months: [Month], jumps: [Int], axis: Axis) -> List<Text> {
  var points = List<Text>()
  for index, month in months {
    if index == 0 { points.push(point(0, month.start, axis)) }
    if jumps.has(index) and month.first_day != month.start {
      points.push(point(index, month.first_day, axis))
    }

    points.push(point(index + 1, month.end, axis))
  }

  points
}

fn point(across: Int, headcount: Int, axis: Axis) -> Text {
  "{across},{(100.0 - axis.height(F64(headcount))).to_fixed(2)}"
}

proof fn a_part_of_a_ledger(
  all: [Crossing],
  scope: Scope,
  people: [Person],
  whole: Period,
  part: Period,
) {
  require whole.eve <= part.eve and part.last <= whole.last
  require track_headcount(all, scope, people, whole) and track_flows(all, scope, people, whole)

  spec found = all.filter(it => part.has(it.day))
  claim track_headcount(found, scope, people, part)
  claim every flow: Flow {
    count_of(found, flow) == total_times(flow, scope, people, part.eve, part.last)
  }

  claim found.sum(it => it.flow.sign) == net_by(found, part.last)
  claim found.filter(it => it.day == part.eve + 1).sum(it => it.flow.sign)
    == net_by(found, part.eve + 1)

  periods_add_up(scope, people, whole.eve, part.eve, part.last)
  prove every day in part.eve..=part.last {
    net_by(found, day) == net_by(all, day) - net_by(all, part.eve)
  }

  prove every flow: Flow {
    count_of(found, flow) == count_by(all, flow, part.last) - count_by(all, flow, part.eve)
  }
}
