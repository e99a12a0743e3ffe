// Finds all of a period's crossings. It skips the days on which nothing can happen to a person, and
// is proved to find just what a look at every day would.
import ./calendar { Day, Period }
import ./crossing {
  Crossing, Flow, copies, count_by, count_of, crossings_on, happens, is_true_of, net_by,
}
import ./person { Person, one_stint_begins_at_each_move }
import ./scope { Scope }

// The number of days after `eve`, up to `last`, on which this flow happens to the person.
pub spec fn times(flow: Flow, scope: Scope, person: Person, eve: Day, last: Day) -> Int {
  decreases max(last - eve, 0)

  if last <= eve { return 0 }
  times(flow, scope, person, eve, last - 1) + Int(happens(flow, scope, person, last - 1, last))
}

// The same for all these people.
pub spec fn total_times(flow: Flow, scope: Scope, people: [Person], eve: Day, last: Day) -> Int {
  people.sum(person => times(flow, scope, person, eve, last))
}

spec fn is_unchanged(scope: Scope, person: Person, since: Day, day: Day) -> Bool {
  person.team_on(day) == person.team_on(since)
    and scope.history.made_by(day) == scope.history.made_by(since)
    and scope.has_service(person, day) == scope.has_service(person, since)
}

// Returns the next day on which anything could happen to the person, or `limit` if that's sooner.
fn next_eventful_day(scope: Scope, person: Person, day: Day, limit: Day) -> Day {
  require day < limit
  claim day < result <= limit
  claim every quiet in day..result { is_unchanged(scope, person, day, quiet) }

  var next = limit
  for at, stint in person.stints {
    invariant every done in person.stints[..at] {
      every quiet in day..next { done.has(quiet) == done.has(day) }
    }

    if day < stint.from < next { next = stint.from }
    if stint.until is some(until) and day < until < next { next = until }
  }

  spec next_on_record = next
  for at, reorg in scope.history.reorgs {
    invariant day < next <= next_on_record
    invariant every done in scope.history.reorgs[..at] { not (day < done.day < next) }

    if day < reorg.day < next { next = reorg.day }
  }

  hired = person.hired()
  if day - hired < scope.service.least < next - hired { next = hired + scope.service.least }
  if scope.service.below is some(below) and day - hired < below < next - hired {
    next = hired + below
  }

  next
}

pub fn crossings_of(scope: Scope, person: Person, period: Period) -> List<Crossing> {
  claim every it: Crossing {
    copies(result, it) == Int(period.has(it.day) and is_true_of(it, scope, person))
  }

  // The crossings give the headcount and each flow on every day of the period, and so at its end.
  claim every it in result { period.has(it.day) }
  claim every on in period.eve..=period.last {
    Int(scope.counts(person, period.eve)) + net_by(result, on) == Int(scope.counts(person, on))
  }

  claim every on in period.eve..=period.last {
    every flow: Flow {
      count_by(result, flow, on) == times(flow, scope, person, period.eve, on)
    }
  }

  var found = List<Crossing>(), day = period.eve
  while day < period.last {
    invariant every it: Crossing {
      copies(found, it) == Int(period.eve < it.day <= day and is_true_of(it, scope, person))
    }

    invariant every it in found { period.eve < it.day <= day }
    invariant every on in period.eve..=period.last {
      Int(scope.counts(person, period.eve)) + net_by(found, on)
        == Int(scope.counts(person, min(on, day)))
    }

    invariant every on in period.eve..=period.last {
      every flow: Flow {
        count_by(found, flow, on) == times(flow, scope, person, period.eve, min(on, day))
      }
    }

    next = next_eventful_day(scope, person, day, period.last)
    proof quiet_days_add_nothing(scope, person, period.eve, day, next - 1)
    latest = crossings_on(scope, person, next)
    prove every on in period.eve..=period.last {
      every flow: Flow {
        count_by(latest, flow, on) == if on < next { 0 } else { count_of(latest, flow) }
      }
    }

    found.append(latest)
    day = next
  }

  found
}

proof fn quiet_days_add_nothing(scope: Scope, person: Person, eve: Day, since: Day, last: Day) {
  require eve <= since <= last
  decreases last - since
  require every quiet in since..=last { is_unchanged(scope, person, since, quiet) }
  claim every quiet in since..=last {
    every flow: Flow {
      times(flow, scope, person, eve, quiet) == times(flow, scope, person, eve, since)
    }
  }

  if since < last { quiet_days_add_nothing(scope, person, eve, since, last - 1) }
}

// Whether the crossings lead from the starting headcount to that of every day in the period.
pub spec fn track_headcount(
  found: [Crossing],
  scope: Scope,
  people: [Person],
  period: Period,
) -> Bool {
  (every it in found { period.has(it.day) }) and every day in period.eve..=period.last {
    scope.headcount(people, period.eve) + net_by(found, day) == scope.headcount(people, day)
  }
}

// Whether they have as many of each flow as had happened by every day in the period.
pub spec fn track_flows(found: [Crossing], scope: Scope, people: [Person], period: Period) -> Bool {
  every day in period.eve..=period.last {
    every flow: Flow {
      count_by(found, flow, day) == total_times(flow, scope, people, period.eve, day)
    }
  }
}

// Returns the crossings one person after another.
pub fn crossings(scope: Scope, people: [Person], period: Period) -> List<Crossing> {
  // Everything that happened is listed once, with its person, day and teams, and nothing else is.
  claim every it: Crossing {
    copies(result, it)
      == people.count(person => period.has(it.day) and is_true_of(it, scope, person))
  }

  claim track_headcount(result, scope, people, period)
  claim track_flows(result, scope, people, period)

  var found = List<Crossing>()
  for at, person in people {
    invariant every it: Crossing {
      copies(found, it)
        == people[..at].count(done => period.has(it.day) and is_true_of(it, scope, done))
    }

    invariant track_headcount(found, scope, people[..at], period)
    invariant track_flows(found, scope, people[..at], period)

    found.append(crossings_of(scope, person, period))
  }

  found
}

// Whether the person changes teams on this day, and is in the group both before and after.
pub spec fn moves_within(scope: Scope, person: Person, eve: Day, day: Day) -> Bool {
  person.team_on(eve) is some(from)
    and person.team_on(day) is some(to)
    and from != to
    and scope.has_service(person, day)
    and scope.has_team(from, eve)
    and scope.has_team(to, day)
}

spec fn times_within(scope: Scope, person: Person, eve: Day, last: Day) -> Int {
  decreases max(last - eve, 0)

  if last <= eve { return 0 }
  times_within(scope, person, eve, last - 1) + Int(moves_within(scope, person, last - 1, last))
}

// Counts the moves that began and ended inside the scope, and so aren't transfers.
pub fn moves_inside(scope: Scope, people: [Person], period: Period) -> Int {
  claim result == people.sum(person => times_within(scope, person, period.eve, period.last))

  people.sum(person => moves_of(scope, person, period))
}

fn moves_of(scope: Scope, person: Person, period: Period) -> Int {
  claim result == times_within(scope, person, period.eve, period.last)

  proof each_move_begins_a_stint(scope, person, period.eve, period.last)
  person.stints[1..].count(
    stint => period.has(stint.from) and begins_inside(scope, person, stint.from)
  )
}

fn begins_inside(scope: Scope, person: Person, day: Day) -> Bool {
  scope.counts(person, day)
    and person.hired() < day
    and person.team_on(day - 1) is some(from)
    and scope.has_team(from, day - 1)
}

proof fn each_move_begins_a_stint(scope: Scope, person: Person, eve: Day, last: Day) {
  require eve <= last
  decreases last - eve
  claim person.stints[1..].count(
    it => eve < it.from <= last and begins_inside(scope, person, it.from)
  ) == times_within(scope, person, eve, last)

  if eve < last {
    each_move_begins_a_stint(scope, person, eve, last - 1)
    one_stint_begins_at_each_move(person, last - 1, last)
    later = person.stints[1..]
    prove later.count(it => eve < it.from <= last and begins_inside(scope, person, it.from))
      == later.count(it => eve < it.from <= last - 1 and begins_inside(scope, person, it.from))
        + (if begins_inside(scope, person, last) { later.count(it => it.from == last) } else { 0 })
  }
}
