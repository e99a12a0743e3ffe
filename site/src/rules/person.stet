// One person's record: the teams that they've worked in, and when.
import ./calendar { Day }
import ./units { Team }

// `until` is the first day that isn't part of the stint, or none if it's still going on.
pub data Stint { team: Team, from: Day, until: Day? = none }

pub fn Stint.has(self, day: Day) -> Bool {
  @from <= day and not (@until is some(until) and until <= day)
}

pub table Reason | label: Str {
  resigned       | "Resigned"
  dismissed      | "Dismissed"
  laid_off       | "Laid off"
  retired        | "Retired"
}

pub type Person {
  pub readonly id: Int,
  pub readonly name: Text,
  pub readonly stints: List<Stint>,
  pub readonly reason_for_leaving: Reason? = none,
}
  claim @stints.size >= 1
  claim every stint in @stints { stint.has(stint.from) }
  // Stints never overlap, and there's no gap between one and the next.
  claim every later in 0..@stints.size {
    every earlier in 0..later {
      @stints[earlier].until is some(until) and until <= @stints[later].from
    }
  }
  claim every next in 1..@stints.size { @stints[next - 1].until == @stints[next].from }

pub fn Person.hire(id: Int, name: Str, team: Team, day: Day) -> Person {
  Person { id, name, stints: [Stint { team, from: day }] }
}

pub fn Person.hired(self) -> Day { @stints[0].from }

pub fn Person.latest(self) -> Stint { @stints[@stints.size - 1] }

// Returns none before the person was hired, and from the day of their exit on.
pub fn Person.team_on(self, day: Day) -> Team? {
  claim every stint in @stints {
    if stint.has(day) { result == stint.team }
  }

  claim (result is none) == every stint in @stints { not stint.has(day) }

  for stint in @stints {
    if stint.has(day) { return stint.team }
  }

  none
}

// A stint can only be ended once, and has to last for at least a day.
fn Person.can_end_stint(self, day: Day) -> Bool { @latest().until is none and @latest().from < day }

// `day` is the first in the new team. Returns false if the move is refused.
pub fn Person.move_to(edit self, team: Team, day: Day) -> Bool {
  claim if result { @latest() == Stint { team, from: day } } else { identical(self, old self) }

  if not @can_end_stint(day) or team == @latest().team { return false }
  @stints[@stints.size - 1].until = day
  @stints.push(Stint { team, from: day })
  true
}

// `day` is the first on which the person isn't counted. Returns false if the exit is refused.
pub fn Person.leave(edit self, reason: Reason, day: Day) -> Bool {
  claim if result { @latest().until == day } else { identical(self, old self) }

  if not @can_end_stint(day) { return false }
  @stints[@stints.size - 1].until = day
  @reason_for_leaving = reason
  true
}
