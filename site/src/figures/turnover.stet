// The bars of the two turnover charts.
import ../rules/bridge { Bridge, is_bridge_of }
import ../rules/calendar { Period }
import ../rules/crossing { Flow }
import ../rules/ledger { total_times }
import ../rules/person { Person }
import ../rules/rate { Rate, yearly_rate }
import ../rules/scope { Scope, days_worked }
import ../rules/service { Band }
import ../rules/sums { lengths_of_service_add_up, periods_add_up }
import ../selection { Run, all_bands, all_months, months_label, period_of }
import ./axis { Axis }
import ./monthly { Month, are_counts_of, is_count_of }

pub data Leavers {
  key title: Text,
  departures: Int,
  transfers: Int,
  redrawn: Int = 0,
  person_days: Int,
}

pub fn Leavers.turnover(self) -> Rate? { yearly_rate(@departures, @person_days) }

pub fn Leavers.transfer_rate(self) -> Rate? { yearly_rate(@transfers, @person_days) }

spec fn matches(bar: Leavers, counted: Bridge) -> Bool {
  bar.departures == counted.count(:departure)
    and bar.transfers == counted.count(:transfer_out)
    and bar.person_days == counted.person_days
}

pub fn total(title: Str, parts: [Leavers]) -> Leavers {
  Leavers {
    title,
    departures: parts.sum(part => part.departures),
    transfers: parts.sum(part => part.transfers),
    redrawn: parts.sum(part => part.redrawn),
    person_days: parts.sum(part => part.person_days),
  }
}

fn in_bands(scope: Scope, first: Int, last: Int) -> Scope {
  require 0 <= first <= last < Band.all.size

  Scope { ..scope, service: service.bands(first, last) }
}

// Whether the bars, between them, have what a count made day by day would give.
spec fn add_up_to(bars: [Leavers], scope: Scope, people: [Person], period: Period) -> Bool {
  (eve, last) = (period.eve, period.last)
  bars.sum(bar => bar.departures) == total_times(:departure, scope, people, eve, last)
    and bars.sum(bar => bar.transfers) == total_times(:transfer_out, scope, people, eve, last)
    and bars.sum(bar => bar.person_days) == days_worked(scope, people, eve, last)
}

spec fn are_bands_of(bars: [Leavers], scope: Scope, people: [Person], period: Period) -> Bool {
  bars.size == Band.all.size
    and every at, bar in bars { add_up_to([bar], in_bands(scope, at, at), people, period) }
}

// This covers every band, whichever of them the scope has, so that the others can still be chosen.
pub fn by_service(scope: Scope, people: [Person], period: Period) -> List<Leavers> {
  claim are_bands_of(result, scope, people, period)

  List.filled_by(Band.all.size, at => {
    counted = Bridge(in_bands(scope, at, at), people, period)
    Leavers {
      title: service.bands_label(at, at),
      departures: counted.count(:departure),
      transfers: counted.count(:transfer_out),
      person_days: counted.person_days,
    }
  })
}

// This covers each bar, and the legend's total for all the selected bands.
pub proof fn the_bands_add_up_to_the_bridge(
  scope: Scope,
  people: [Person],
  period: Period,
  bars: [Leavers],
  run: Run,
  title: Str,
) {
  require run.is_within(all_bands)
  require are_bands_of(bars, scope, people, period)
  claim if total(title, bars[run.first..=run.last]) returns bar
      and Bridge(in_bands(scope, run.first, run.last), people, period) returns counted {
    matches(bar, counted)
  }

  bands_add_up(scope, people, period, bars, run.first, run.last)
}

proof fn bands_add_up(
  scope: Scope,
  people: [Person],
  period: Period,
  bars: [Leavers],
  first: Int,
  last: Int,
) {
  require 0 <= first <= last < Band.all.size and are_bands_of(bars, scope, people, period)
  decreases last - first
  claim add_up_to(bars[first..=last], in_bands(scope, first, last), people, period)

  senior = in_bands(scope, last, last)
  if first < last {
    (whole, junior) = (in_bands(scope, first, last), in_bands(scope, first, last - 1))
    bands_add_up(scope, people, period, bars, first, last - 1)
    lengths_of_service_add_up(whole, junior, senior, people, period.eve, period.last)
  }
}

// One month's rate jumps about, so anything longer than a year is shown in calendar quarters.
pub fn is_quarterly(selected: Run) -> Bool { selected.size() > 12 }

pub fn steps(selected: Run) -> List<Run> {
  require selected.first >= 0

  // Each selected month is in one bar, and no other month is in any.
  claim every month: Int {
    result.count(run => run.has(month)) == Int(selected.has(month))
  }

  claim every next in 1..result.size { result[next].first == result[next - 1].last + 1 }
  claim every run in result { run.first / 3 == run.last / 3 }

  length = if is_quarterly(selected) { 3 } else { 1 }
  var runs = List<Run>()
  for step in selected.first / length..selected.last / length + 1 {
    invariant every month: Int {
      runs.count(run => run.has(month)) == Int(selected.has(month) and month < step * length)
    }

    first = step * length
    runs.push(Run {
      first: max(first, selected.first),
      last: min(first + length - 1, selected.last),
    })
  }

  runs
}

pub fn during(months: [Month], run: Run) -> Leavers {
  within = months[run.first..=run.last]
  Leavers {
    title: months_label(run),
    departures: within.sum(month => month.count(:departure)),
    transfers: within.sum(month => month.count(:transfer_out)),
    redrawn: within.sum(month => month.count(:redrawn_out)),
    person_days: within.sum(month => month.person_days),
  }
}

// This covers each bar, and the legend's total for all the selected months.
pub proof fn the_months_add_up_to_the_bridge(
  scope: Scope,
  people: [Person],
  months: [Month],
  run: Run,
) {
  require run.is_within(all_months)
  require months.size == calendar.month_count and are_counts_of(months, scope, people)
  claim if during(months, run) returns bar
      and Bridge(scope, people, period_of(run)) returns counted {
    matches(bar, counted)
      and bar.redrawn == counted.count(:redrawn_out)
      and months[run.first].start == counted.start
      and months[run.last].end == counted.end
  }

  months_add_up(scope, people, months, run.first, run.last)
}

proof fn months_add_up(scope: Scope, people: [Person], months: [Month], first: Int, last: Int) {
  require 0 <= first <= last < calendar.month_count
  require months.size == calendar.month_count and are_counts_of(months, scope, people)
  decreases last - first

  spec period = calendar.months(first, last)
  claim months[first..=last].sum(month => month.person_days)
    == days_worked(scope, people, period.eve, period.last)
  claim every flow: Flow {
    months[first..=last].sum(month => month.count(flow))
      == total_times(flow, scope, people, period.eve, period.last)
  }

  prove is_count_of(months[last], scope, people, calendar.months(last, last))
  if first < last {
    months_add_up(scope, people, months, first, last - 1)
    periods_add_up(scope, people, period.eve, calendar.months(last, last).eve, period.last)
  }
}

// A few quarters are each named, and many only by the years that they begin.
pub fn step_label(step: Run, selected: Run) -> Text {
  if not is_quarterly(selected) { return calendar.month_name(step.first) }
  quarter = step.first % 12 / 3 + 1
  if quarter == 1 {
    "{calendar.year_of(step.first)}"
  } else if selected.size() <= 24 {
    "Q{quarter}"
  } else {
    ""
  }
}

pub fn axis_for(bars: [Leavers]) -> Axis {
  Axis.fitting(
    bars.filter_map(bar => yearly_rate(bar.departures + bar.transfers, bar.person_days)?.percent)
  )
}

expect steps(Run.between(4, 6)) == [Run.between(4, 4), Run.between(5, 5), Run.between(6, 6)]
expect steps(Run.between(2, 16)).map(run => run.size()) == [1, 3, 3, 3, 3, 2]
expect [11, 12].map(last => steps(Run.between(0, last)).size) == [12, 5]
