// One person's record: the teams that they've worked in, and when.
import ./calendar { Day }
import ./units { Team }

// `until` is the first day that isn't part of the stint, or none if it's still going on.
pub data Stint { team: Team, from: Day, until: Day? = none }

pub fn Stint.has(self, day: Day) -> Bool {
  @from <= day and not (@until is some(until) and until <= day)
}

// `word` is how a reason is written in the page's address.
pub table Reason | label: Str  | word: Str {
  resigned       | "Resigned"  | "resigned"
  dismissed      | "Dismissed" | "dismissed"
  laid_off       | "Laid off"  | "laid-off"
  retired        | "Retired"   | "retired"
}

pub type Person {
  pub readonly id: Int,
  pub readonly name: Text,
  pub readonly stints: List<Stint>,
  pub readonly reason_for_leaving: Reason? = none,
}
  claim @stints.size >= 1
  claim every stint in @stints { stint.has(stint.from) }
  // Stints never overlap, and there's no gap between one and the next.
  claim every later in 0..@stints.size {
    every earlier in 0..later {
      @stints[earlier].until is some(until) and until <= @stints[later].from
    }
  }
  claim every next in 1..@stints.size { @stints[next - 1].until == @stints[next].from }
  // Every stint after the first is a real move, and just those who have left have a reason.
  claim every next in 1..@stints.size { @stints[next - 1].team != @stints[next].team }
  claim (@reason_for_leaving is none) == (@stints[@stints.size - 1].until is none)

// The lists find a person by their id, so it has to be their position.
pub spec fn are_numbered(people: [Person]) -> Bool {
  every at, person in people { person.id == at }
}

pub fn Person.hire(id: Int, name: Str, team: Team, day: Day) -> Person {
  claim result.id == id and result.name == name and result.hired() == day
  claim every other: Day {
    result.team_on(other) == if other < day { none } else { some(team) }
  }

  Person { id, name, stints: [Stint { team, from: day }] }
}

pub fn Person.hired(self) -> Day {
  claim @team_on(result) is not none
  claim every day: Day {
    if day < result { @team_on(day) is none }
  }

  @stints[0].from
}

pub fn Person.latest(self) -> Stint { @stints[@stints.size - 1] }

// Returns none before the person was hired, and from the day of their exit on.
pub fn Person.team_on(self, day: Day) -> Team? {
  claim every stint in @stints {
    if stint.has(day) { result == stint.team }
  }

  claim (result is none) == every stint in @stints { not stint.has(day) }

  for stint in @stints {
    if stint.has(day) { return stint.team }
  }

  none
}

// A stint can only be ended once, and has to last for at least a day.
fn Person.can_end_stint(self, day: Day) -> Bool { @latest().until is none and @latest().from < day }

// Whether the person is on the staff that day, with no move or exit on record after it.
spec fn is_settled_on(person: Person, day: Int) -> Bool {
  person.reason_for_leaving is none and every stint in person.stints { stint.from <= day }
}

// The person's stints, with the last one ended on this day and the others as they are.
spec fn ended_on(person: Person, day: Day) -> [Stint] {
  last = person.stints.size - 1
  person.stints[..last] + [Stint { ..person.stints[last], until: day }]
}

// `day` is the first in the new team. Returns false if the move is refused.
pub fn Person.move_to(edit self, team: Team, day: Day) -> Bool {
  spec was = old self
  claim result == (is_settled_on(was, day - 1) and team != was.latest().team)
  claim if result { @latest() == Stint { team, from: day } } else { identical(self, old self) }
  claim if result { @stints == ended_on(was, day) + [Stint { team, from: day }] }
  claim @id == was.id and @name == was.name

  // A move never rewrites the past.
  claim every other: Day {
    @team_on(other) == if result and other >= day { some(team) } else { was.team_on(other) }
  }

  if not @can_end_stint(day) or team == @latest().team { return false }
  @stints[@stints.size - 1].until = day
  @stints.push(Stint { team, from: day })
  true
}

// `day` is the first on which the person isn't counted. Returns false if the exit is refused.
pub fn Person.leave(edit self, reason: Reason, day: Day) -> Bool {
  spec was = old self
  claim result == is_settled_on(was, day - 1)
  claim if result { @latest().until == day } else { identical(self, old self) }
  claim if result {
    @stints == ended_on(was, day) and @reason_for_leaving == reason
  }

  claim @id == was.id and @name == was.name

  // An exit never rewrites the past.
  claim every other: Day {
    @team_on(other) == if result and other >= day { none } else { was.team_on(other) }
  }

  if not @can_end_stint(day) { return false }
  @stints[@stints.size - 1].until = day
  @reason_for_leaving = reason
  true
}

pub proof fn one_stint_begins_at_each_move(person: Person, eve: Day, day: Day) {
  require day == eve + 1
  claim person.stints[1..].count(it => it.from == day)
    == Int(person.team_on(eve) is some(from) and person.team_on(day) is some(to) and from != to)
}

// Stints have no gaps, so a day that's past one of them is in a later one.
pub proof fn stays_on(person: Person, at: Int, day: Day) {
  require 0 <= at < person.stints.size and person.stints[at].from <= day
  require person.latest().until is none
  decreases person.stints.size - at
  claim person.team_on(day) is not none

  if not person.stints[at].has(day) { stays_on(person, at + 1, day) }
}
