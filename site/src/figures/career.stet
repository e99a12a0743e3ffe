// One person's story, and what each event in it counts as for a group.
import ../rules/calendar { Day, Period }
import ../rules/crossing { Flow, crossings_on, happens }
import ../rules/person { Person }
import ../rules/scope { Scope }
import ./people_rows { exit_label, place }

// `flow` is none if the event didn't take the person across the group's edge.
pub data Event { day: Day, title: Text, place: Text, flow: Flow? }

pub fn events(selected: Scope, person: Person, period: Period) -> List<Event> {
  // Whatever the bridge counts of this person has one step, and no other step is counted.
  claim every day: Day {
    every flow: Flow {
      result.count(it => it.day == day and it.flow == flow)
        == Int(period.has(day) and happens(flow, selected, person, day - 1, day))
    }
  }

  scope = Scope { history: copy selected.history, group: selected.group }
  var story = redrawings(person, scope)
  for index, stint in person.stints {
    story.push(Event {
      day: stint.from,
      title: if index == 0 { "Hired" } else { "Moved" },
      place: place(scope.history, stint.team, stint.from),
      flow: counted_as(scope, person, stint.from),
    })
  }

  if person.latest().until is some(day) {
    flow = counted_as(scope, person, day)
    story.push(Event { day, title: exit_label(person), place: "Left the company", flow })
  }

  story.sorted_by(event => event.day)
}

// Someone who moves or leaves on the day of a reorganization has just that step.
fn redrawings(person: Person, scope: Scope) -> List<Event> {
  scope.history.reorgs.filter_map(reorg => {
    day = reorg.day
    team = try person.team_on(day - 1)
    after = place(scope.history, team, day)
    if person.team_on(day) != team or after == place(scope.history, team, day - 1) { return none }
    flow = counted_as(scope, person, day)
    Event { day, title: reorg.change.title(), place: after, flow }
  })
}

// With every length of service, a person crosses the edge at most once in a day.
fn counted_as(scope: Scope, person: Person, day: Day) -> Flow? {
  crossings_on(scope, person, day).first()?.flow
}
