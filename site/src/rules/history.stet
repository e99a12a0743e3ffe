// Which chart was in force on each day. Restating the past is only a matter of swapping one
// History for another, since no person's record mentions a department.
import ./calendar { Day }
import ./chart { Change, Chart, leads_to }
import ./units { Group, Team }

// `chart` is the one in force from `day` on.
pub data Reorg { day: Day, change: Change, chart: Chart }

pub type History { pub readonly first: Chart, pub readonly reorgs: List<Reorg> }
  claim every later in 0..@reorgs.size {
    every earlier in 0..later { @reorgs[earlier].day < @reorgs[later].day }
  }
  // Each chart is the one before it, with that reorganization's change and no other.
  claim every at, reorg in @reorgs {
    follows(reorg, if at == 0 { @first } else { @reorgs[at - 1].chart })
  }

spec fn follows(reorg: Reorg, before: Chart) -> Bool {
  before.allows(reorg.change) and leads_to(before, reorg.change, reorg.chart)
}

pub fn History.new() -> History {
  claim result.first == Chart.first() and result.reorgs.is_empty()

  History { first: Chart.first(), reorgs: [] }
}

// Returns false unless the day is later than that of every reorganization so far, and the change
// makes sense on the latest chart.
pub fn History.reorganize(edit self, day: Day, change: Change) -> Bool {
  spec was = old self
  claim result == (was.today().allows(change) and every reorg in was.reorgs { reorg.day < day })
  claim if result {
    @first == was.first and @reorgs == was.reorgs + [Reorg { day, change, chart: @today() }]
  } else {
    identical(self, was)
  }

  if @reorgs.any(reorg => reorg.day >= day) or not @today().allows(change) { return false }
  @reorgs.push(Reorg { day, change, chart: @today().after(change) })
  true
}

// Returns the chart once the first `count` reorganizations have been made.
pub fn History.chart_after(self, count: Int) -> read Chart {
  if count == 0 { @first } else { @reorgs[count - 1].chart }
}

// Returns how many reorganizations have been made by this day.
pub fn History.made_by(self, day: Day) -> Int {
  claim every at, reorg in @reorgs { (at < result) == (reorg.day <= day) }

  @reorgs.count(reorg => reorg.day <= day)
}

pub fn History.chart_on(self, day: Day) -> read Chart {
  // A chart is in force from the day of its reorganization until the day of the next.
  claim if @reorgs.all(reorg => day < reorg.day) { result == @first }
  claim every at, reorg in @reorgs {
    if reorg.day <= day and (at + 1 == @reorgs.size or day < @reorgs[at + 1].day) {
      result == reorg.chart
    }
  }

  @chart_after(@made_by(day))
}

pub fn History.today(self) -> read Chart {
  claim if @reorgs.last() is some(latest) { result == latest.chart } else { result == @first }

  @chart_after(@reorgs.size)
}

pub fn History.ever_has(self, group: Group) -> Bool {
  @first.has(group) or @reorgs.any(reorg => reorg.chart.has(group))
}

// Returns the chart from which to read the groups above this one. For a department that isn't open
// on the day, that's the one on which it opens, or else its last.
pub fn History.chart_placing(self, group: Group, day: Day) -> read Chart {
  claim if @chart_on(day).has(group) { result == @chart_on(day) }

  // So a group is only ever shown in a place that it has really had.
  claim any count in 0..=@reorgs.size { result == @chart_after(count) }
  claim every count in 0..=@reorgs.size {
    if @chart_after(count).has(group) { result.has(group) }
  }

  made = @made_by(day)
  for later in made..=@reorgs.size {
    if @chart_after(later).has(group) { return @chart_after(later) }
  }

  for earlier in reverse 0..made {
    if @chart_after(earlier).has(group) { return @chart_after(earlier) }
  }

  @chart_after(made)
}

// Whether the reorganization at this position took a team into the group, or out of it.
pub fn History.redraws(self, index: Int, group: Group) -> Bool {
  require 0 <= index < @reorgs.size
  claim result == any team: Team {
    @chart_after(index).contains(group, team) != @chart_after(index + 1).contains(group, team)
  }

  (before, after) = (@chart_after(index), @chart_after(index + 1))
  prove if every team in Team.all { before.contains(group, team) == after.contains(group, team) } {
    before.teams_in(group) == after.teams_in(group)
  } by {
    filter_same(Team.all, team => before.contains(group, team), team => after.contains(group, team))
  }

  before.teams_in(group) != after.teams_in(group)
}

// Whether the two teams share a department on both days.
pub spec fn History.keeps_together(self, one: Team, other: Team, eve: Day, day: Day) -> Bool {
  @chart_on(eve).department_of(one) == @chart_on(eve).department_of(other)
    and @chart_on(day).department_of(one) == @chart_on(day).department_of(other)
}

// A day has at most one reorganization, which takes teams from one department to one place.
pub proof fn teams_are_redrawn_together(
  history: History,
  group: Group,
  one: Team,
  other: Team,
  eve: Day,
  day: Day,
) {
  require day == eve + 1
  claim if history.chart_on(eve).contains(group, one) != history.chart_on(day).contains(group, one)
      and history.chart_on(eve).contains(group, other)
        != history.chart_on(day).contains(group, other) {
    history.keeps_together(one, other, eve, day)
  }

  made = history.made_by(eve)
  prove made <= history.made_by(day) <= made + 1
  if made < history.made_by(day) { prove follows(history.reorgs[made], history.chart_on(eve)) }
}

// Returns the history as if the first `count` reorganizations had always been in force.
pub fn History.backdated(self, count: Size) -> History {
  require count <= @reorgs.size
  claim every day: Day {
    result.chart_on(day) == @chart_after(max(count, @made_by(day)))
  }

  History { first: @chart_after(count), reorgs: @reorgs[count..] }
}

// Returns the history as if today's chart had always been in force.
pub fn History.restated(self) -> History {
  claim result.reorgs.is_empty()
  claim every day: Day { result.chart_on(day) == @today() }

  @backdated(@reorgs.size)
}
