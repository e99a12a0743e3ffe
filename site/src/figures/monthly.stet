// A scope's whole history, month by month.
import ../rules/bridge
import ../rules/calendar
import ../rules/crossing { Flow, count_of }
import ../rules/ledger
import ../rules/person { Person }
import ../rules/scope { Scope }
import ./axis { Axis }

// `first_day` is the headcount at the close of the month's first day.
pub data Month { start: Int, first_day: Int, end: Int, person_days: Int, counts: List<Int> }

pub fn Month.count(self, flow: Flow) -> Int { @counts[Int(flow)] }

// One ledger is shared out among the months, since a bridge for each would be too slow to brush.
pub fn by_month(scope: Scope, people: [Person]) -> List<Month> {
  records = calendar.months(0, calendar.month_count - 1)
  crossings = ledger.crossings(scope, people, records)
  var months = List<Month>(), start = scope.headcount(people, records.eve)
  for index in 0..calendar.month_count {
    period = calendar.months(index, index)
    found = crossings.filter(it => period.has(it.day))
    end = start + found.sum(it => it.flow.sign)
    person_days = bridge.person_days(start, found, period)
    months.push(Month {
      start,
      first_day: start + found.filter(it => it.day == period.eve + 1).sum(it => it.flow.sign),
      end,
      person_days,
      counts: Flow.all.map(flow => count_of(found, flow)),
    })

    start = end
  }

  months
}

// Returns the points of a headcount line, a month to each unit across and 100 units high.
// Reorganizations take effect on the first of a month, so the line jumps there.
pub fn line(months: [Month], axis: Axis) -> List<Text> {
  var points = List<Text>()
  for index, month in months {
    if index == 0 { points.push(point(0, month.start, axis)) }
    redrawn = month.count(:redrawn_in) - month.count(:redrawn_out)
    if redrawn != 0 { points.push(point(index, month.first_day, axis)) }

    points.push(point(index + 1, month.end, axis))
  }

  points
}

fn point(across: Int, headcount: Int, axis: Axis) -> Text {
  "{across},{(100.0 - axis.height(F64(headcount))).to_fixed(2)}"
}
