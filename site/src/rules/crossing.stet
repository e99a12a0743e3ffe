// Every way in which a person comes into a scope or goes out of it.
import ./calendar { Day }
import ./history { teams_are_redrawn_together }
import ./person { Person }
import ./scope { Scope }
import ./units { Team }

pub table Flow | label: Str      | sign: Int {
  hire         | "Hires"         | 1
  transfer_in  | "Transfers in"  | 1
  redrawn_in   | "Redrawn in"    | 1
  aged_in      | "Aged in"       | 1
  departure    | "Departures"    | -1
  other_exit   | "Other exits"   | -1
  transfer_out | "Transfers out" | -1
  redrawn_out  | "Redrawn out"   | -1
  aged_out     | "Aged out"      | -1
}

// Claims and spec functions spell these two out, so that a slip here can't change them too.
pub fn Flow.is_aging(self) -> Bool { self is :aged_in | :aged_out }

pub fn Flow.is_exit(self) -> Bool { self is :departure | :other_exit }

// `from` is none for a hire, and `to` for an exit. They're the same when someone ages in or out.
pub data Crossing { person_id: Int, day: Day, flow: Flow, from: Team?, to: Team? }

pub spec fn net(crossings: [Crossing]) -> Int { crossings.sum(crossing => crossing.flow.sign) }

pub spec fn net_by(crossings: [Crossing], day: Day) -> Int {
  crossings.sum(it => if it.day <= day { it.flow.sign } else { 0 })
}

pub fn count_of(crossings: [Crossing], flow: Flow) -> Int {
  crossings.count(crossing => crossing.flow == flow)
}

pub spec fn count_by(crossings: [Crossing], flow: Flow, day: Day) -> Int {
  crossings.count(it => it.flow == flow and it.day <= day)
}

// Whether the group's edge runs between these teams on either day's chart. If it doesn't, going
// from one to the other can't be what took someone in or out.
spec fn is_across_edge(scope: Scope, from: Team, to: Team, eve: Day, day: Day) -> Bool {
  scope.has_team(from, eve) != scope.has_team(to, eve)
    or scope.has_team(from, day) != scope.has_team(to, day)
}

// What each flow means. Several things can fall on one day, so they're taken in turn. An exit comes
// first, and is charged to where the person last worked. Then service grows, and then the person
// goes straight from their team on the eve's chart to their team on the day's.
pub spec fn happens(flow: Flow, scope: Scope, person: Person, eve: Day, day: Day) -> Bool {
  (before, after) = (person.team_on(eve), person.team_on(day))
  serves = scope.has_service(person, day)
  match flow {
    :hire => before is none and scope.counts(person, day)
    :departure => after is none and scope.counts(person, eve) and scope.has_reason(person)
    :other_exit => after is none and scope.counts(person, eve) and not scope.has_reason(person)
    :aged_in => before is some(team)
      and after is not none
      and scope.has_team(team, eve)
      and serves
      and not scope.has_service(person, eve)
    :aged_out => after is not none and scope.counts(person, eve) and not serves
    :transfer_in | :redrawn_in => before is some(from)
      and after is some(to)
      and serves
      and not scope.has_team(from, eve)
      and scope.has_team(to, day)
      and is_across_edge(scope, from, to, eve, day) == (flow == :transfer_in)
    :transfer_out | :redrawn_out => before is some(from)
      and after is some(to)
      and serves
      and scope.has_team(from, eve)
      and not scope.has_team(to, day)
      and is_across_edge(scope, from, to, eve, day) == (flow == :transfer_out)
  }
}

// Someone who changes teams is only redrawn if the two share a department on both days.
pub proof fn only_neighbors_are_redrawn(
  scope: Scope,
  person: Person,
  from: Team,
  to: Team,
  eve: Day,
  day: Day,
) {
  require day == eve + 1 and person.team_on(eve) == from and person.team_on(day) == to
  claim scope.history.keeps_together(from, to, eve, day)
    or not (happens(:redrawn_in, scope, person, eve, day)
      or happens(:redrawn_out, scope, person, eve, day))

  teams_are_redrawn_together(scope.history, scope.group, from, to, eve, day)
}

// Whether a crossing really happened to this person on its day, and names the right teams.
pub spec fn is_true_of(crossing: Crossing, scope: Scope, person: Person) -> Bool {
  eve = Day.of(crossing.day - 1) else return false
  (before, after) = (person.team_on(eve), person.team_on(crossing.day))
  stays_put = crossing.flow is :aged_in | :aged_out
  crossing.person_id == person.id
    and happens(crossing.flow, scope, person, eve, crossing.day)
    and crossing.from == before
    and crossing.to == if stays_put { before } else { after }
}

pub spec fn copies(crossings: [Crossing], crossing: Crossing) -> Int {
  crossings.count(it => it == crossing)
}

// Returns what happens to a person between the day before and this one.
pub fn crossings_on(scope: Scope, person: Person, day: Day) -> List<Crossing> {
  claim Int(scope.counts(person, day - 1)) + net(result) == Int(scope.counts(person, day))
  claim every flow: Flow {
    count_of(result, flow) == Int(happens(flow, scope, person, day - 1, day))
  }

  claim every it in result { it.day == day and is_true_of(it, scope, person) }
  claim every it: Crossing {
    copies(result, it) == Int(it.day == day and is_true_of(it, scope, person))
  }

  eve: Day = day - 1
  served = scope.has_service(person, eve)
  serves = scope.has_service(person, day)
  if not served and not serves { return [] }

  person_id = person.id
  var found = List<Crossing>()
  match (person.team_on(eve), person.team_on(day)) {
    (none, none) => {}
    (none, some(to)) => if serves and scope.has_team(to, day) {
      found.push(Crossing { person_id, day, flow: :hire, from: none, to })
    }
    (some(from), none) => if served and scope.has_team(from, eve) {
      flow: Flow = if scope.has_reason(person) { :departure } else { :other_exit }
      found.push(Crossing { person_id, day, flow, from, to: none })
    }
    (some(from), some(to)) => {
      was_inside = scope.has_team(from, eve)
      is_inside = scope.has_team(to, day)
      if was_inside and served != serves {
        flow: Flow = if serves { :aged_in } else { :aged_out }
        found.push(Crossing { person_id, day, flow, from, to: from })
      }

      if serves and was_inside != is_inside {
        // If both teams changed sides, the person would have crossed without moving.
        is_redrawn =
          scope.has_team(from, day) == is_inside and scope.has_team(to, eve) == was_inside
        flow: Flow = match (is_redrawn, is_inside) {
          (true, true) => :redrawn_in
          (true, false) => :redrawn_out
          (false, true) => :transfer_in
          (false, false) => :transfer_out
        }

        found.push(Crossing { person_id, day, flow, from, to })
      }
    }
  }

  found
}
