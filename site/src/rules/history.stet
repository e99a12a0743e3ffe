// Which chart was in force on each day. Restating the past is only a matter of swapping one
// History for another, since no person's record mentions a department.
import ./calendar { Day, Period }
import ./chart { Change, Chart }
import ./units { Group, all_groups }

// `chart` is the one in force from `day` on.
pub data Reorg { day: Day, change: Change, chart: Chart }

pub type History { pub readonly first: Chart, pub readonly reorgs: List<Reorg> }
  claim every later in 0..@reorgs.size {
    every earlier in 0..later { @reorgs[earlier].day < @reorgs[later].day }
  }

pub fn History.new() -> History { History { first: Chart.first(), reorgs: [] } }

// Returns false unless the day is later than that of every reorganization so far.
pub fn History.reorganize(edit self, day: Day, change: Change) -> Bool {
  if @reorgs.any(reorg => reorg.day >= day) { return false }
  @reorgs.push(Reorg { day, change, chart: @today().after(change) })
  true
}

// Returns the chart once the first `count` reorganizations have been made.
pub fn History.chart_after(self, count: Int) -> read Chart {
  if count == 0 { @first } else { @reorgs[count - 1].chart }
}

// Returns how many reorganizations have been made by this day.
pub fn History.made_by(self, day: Day) -> Int { @reorgs.count(reorg => reorg.day <= day) }

pub fn History.chart_on(self, day: Day) -> read Chart { @chart_after(@made_by(day)) }

pub fn History.today(self) -> read Chart { @chart_after(@reorgs.size) }

pub fn History.ever_has(self, group: Group) -> Bool {
  @first.has(group) or @reorgs.any(reorg => reorg.chart.has(group))
}

// Returns the groups that were directly under this one on the period's eve, or on any day of it.
pub fn History.children_during(self, group: Group, period: Period) -> List<Group> {
  var found = List<Group>()
  for count in @made_by(period.eve)..=@made_by(period.last) {
    found.append(@chart_after(count).children(group))
  }

  all_groups.filter(child => found.has(child))
}

// Whether the reorganization at this position took a team into the group, or out of it.
pub fn History.redraws(self, index: Int, group: Group) -> Bool {
  @chart_after(index).teams_in(group) != @chart_after(index + 1).teams_in(group)
}

// Returns the history as if the first `count` reorganizations had always been in force.
pub fn History.backdated(self, count: Size) -> History {
  History { first: @chart_after(count), reorgs: @reorgs[count..] }
}

// Returns the history as if today's chart had always been in force.
pub fn History.restated(self) -> History {
  claim result.reorgs.is_empty()
  claim every day: Day { result.chart_on(day) == @today() }

  @backdated(@reorgs.size)
}
