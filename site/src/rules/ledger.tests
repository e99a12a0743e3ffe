import ./service { Service }
import ./small_company
import ./units { Group, Team }

fn scope_of(group: Group) -> Scope { Scope { history: small_company.history(), group } }

fn story(scope: Scope) -> List<Text> { story_of(small_company.people(), scope) }

fn story_of(people: [Person], scope: Scope) -> List<Text> {
  found = crossings(scope, people, Period { eve: 0, last: 100 })
  found.map(it => "{people[it.person_id].name} {it.flow.name} {it.day}")
}

test "a move is a transfer only for the groups whose edge it crosses" {
  ada = [small_company.people()[0]]
  expect story_of(ada, scope_of(:team(:telesales))) == ["Ada transfer_in 10", "Ada transfer_out 20"]
  expect story_of(ada, scope_of(:department(:sales))) == ["Ada transfer_out 20"]
  expect story_of(ada, scope_of(:division(:commercial))) == ["Ada transfer_out 31"]
  expect story_of(ada, scope_of(:company)).is_empty()
}

test "restating removes the redrawing, and brings a team's past with it" {
  scope = scope_of(:division(:commercial))
  expect story(scope)
    == ["Ada transfer_out 31", "Cam redrawn_in 50", "Dee hire 60", "Dee departure 90"]
  expect story(Scope { ..scope, history: scope.history.restated() })
    == ["Ada transfer_out 31", "Ben departure 41", "Dee hire 60", "Dee departure 90"]
}

test "people age into and out of a length of service" {
  scope = Scope { ..scope_of(:company), service: Service { least: 30, below: 183 } }

  // Dee leaves on the very day that she would have reached 30 days.
  expect story(scope) == ["Ben aged_in 20", "Ben departure 41", "Cam aged_out 83"]
}

test "on the day of a reorganization, people go straight from the old chart to the new" {
  var people = List<Person>()
  for id, name in ["Eve", "Fay", "Gus", "Hal", "Ivy"] {
    people.push(Person.hire(id, name, :live_chat, 0))
  }

  people.push(Person.hire(5, "Jo", :live_chat, 50))

  // Fay stays in Customers, Gus stays in Support, Hal goes to Technology and Ivy to Sales.
  expect people[0].leave(:resigned, 50)
  for at, team in [Team.repairs, :call_center, :web, :retail] {
    expect people[at + 1].move_to(team, 50)
  }

  (customers, commercial) = (scope_of(:division(:customers)), scope_of(:division(:commercial)))
  expect story_of(people, customers)
    == ["Eve departure 50", "Gus redrawn_out 50", "Hal transfer_out 50", "Ivy transfer_out 50"]
  expect story_of(people, commercial) == ["Gus redrawn_in 50", "Ivy transfer_in 50", "Jo hire 50"]
  expect [customers, commercial].map(it => moves_inside(it, people, Period { eve: 0, last: 100 }))
    == [1, 0]
}

test "the moves that stay inside a group are counted apart" {
  groups: List<Group> = [:team(:telesales), :department(:sales), :division(:commercial), :company]
  people = small_company.people()
  expect groups.map(group => moves_inside(scope_of(group), people, Period { eve: 0, last: 100 }))
    == [0, 1, 2, 3]
  expect moves_inside(scope_of(:company), people, Period { eve: 10, last: 20 }) == 1
}
