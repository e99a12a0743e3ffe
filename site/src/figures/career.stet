// One person's whole story, and which of its events a bridge counts.
import ../rules/calendar { Day, Period }
import ../rules/crossing { Crossing, Flow, copies, happens, is_true_of }
import ../rules/history { History }
import ../rules/ledger
import ../rules/person { Person }
import ../rules/scope { Scope }
import ../rules/service { Band }
import ./wording { exit_label, place }

// `flow` is none if the bridge doesn't count the event.
pub data Event { day: Day, title: Text, place: Text, flow: Flow? = none }

pub fn events(scope: Scope, person: Person, period: Period) -> List<Event> {
  // Whatever the bridge counts of this person has one step, and no other step is counted.
  claim every day: Day {
    every flow: Flow {
      result.count(it => it.day == day and it.flow == flow)
        == Int(period.has(day) and happens(flow, scope, person, day - 1, day))
    }
  }

  recorded = on_record(person, scope.history)
  crossings = ledger.crossings_of(scope, person, period)
  counted = crossings.map(it => step_for(it, person, scope.history, recorded))
  others = recorded.filter(
    event => not crossings.any(it => it.day == event.day and not it.flow.is_aging())
  )

  spec (counted_part, other_part) = (counted, others)

  // The sort is stable, so aging stays ahead of a move or a redrawing on the same day.
  story = (counted + others).sorted_by(event => event.day)
  prove every day: Day {
    every flow: Flow {
      story.count(it => it.day == day and it.flow == flow)
        == Int(period.has(day) and happens(flow, scope, person, day - 1, day))
    }
  } by {
    one_crossing_each_time(crossings, scope, person, period, day, flow)
    prove other_part.count(it => it.day == day and it.flow == flow) == 0
    prove counted_part.count(it => it.day == day and it.flow == flow)
      == crossings.count(it => it.day == day and it.flow == flow)
  }

  story
}

proof fn one_crossing_each_time(
  crossings: [Crossing],
  scope: Scope,
  person: Person,
  period: Period,
  day: Day,
  flow: Flow,
) {
  require every it: Crossing {
    copies(crossings, it) == Int(period.has(it.day) and is_true_of(it, scope, person))
  }

  claim crossings.count(it => it.day == day and it.flow == flow)
    == Int(period.has(day) and happens(flow, scope, person, day - 1, day))

  prove every it in crossings { copies(crossings, it) > 0 }

  if period.has(day) {
    // The day and the flow settle the teams, so only one crossing could have them.
    from = person.team_on(day - 1)
    to = if flow.is_aging() { from } else { person.team_on(day) }
    only = Crossing { person_id: person.id, day, flow, from, to }
    count_same(crossings, it => it.day == day and it.flow == flow, it => it == only)
  }
}

fn step_for(crossing: Crossing, person: Person, history: History, recorded: [Event]) -> Event {
  claim result.day == crossing.day and result.flow == crossing.flow

  (day, flow) = (crossing.day, crossing.flow)
  if flow.is_aging() and crossing.from is some(team) {
    band = Band.all.first_where(it => it.least == day - person.hired())
      else panic("no band begins at that length of service")
    title = "Reached {band.start} of service"
    return Event { day, title, place: place(history, team, day - 1), flow }
  }

  event = recorded.first_where(it => it.day == day) else panic("nothing is on record for that day")
  Event { ..event, flow }
}

// Returns the hire, moves, redrawings and exit. No two of them fall on one day.
fn on_record(person: Person, history: History) -> List<Event> {
  claim every it in result { it.flow is none }

  var story = redrawings(person, history)
  for index, stint in person.stints {
    story.push(Event {
      day: stint.from,
      title: if index == 0 { "Hired" } else { "Moved" },
      place: place(history, stint.team, stint.from),
    })
  }

  if person.latest().until is some(day) {
    story.push(Event { day, title: exit_label(person), place: "Left the company" })
  }

  story
}

// Someone who moves or leaves on the day of a reorganization has just that step.
fn redrawings(person: Person, history: History) -> List<Event> {
  claim every it in result { it.flow is none }

  history.reorgs.filter_map(reorg => {
    day = reorg.day
    team = try person.team_on(day - 1)
    after = place(history, team, day)
    if person.team_on(day) != team or after == place(history, team, day - 1) { return none }
    Event { day, title: reorg.change.title(), place: after }
  })
}
