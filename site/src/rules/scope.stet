// Who is being counted: the people in one group, under one history of charts, with some length of
// service. The reasons don't change who that is, but say which of their exits are departures.
import ./calendar { Day }
import ./history { History }
import ./person { Person }
import ./reasons { Reasons, all_reasons }
import ./service { Service }
import ./units { Department, Group, Team }

pub data Scope {
  history: History,
  group: Group,
  service: Service = Service {},
  reasons: Reasons = all_reasons,
}

pub fn Scope.has_team(self, team: Team, day: Day) -> Bool {
  @history.chart_on(day).contains(@group, team)
}

pub fn Scope.has_service(self, person: Person, day: Day) -> Bool {
  @service.has(day - person.hired())
}

pub fn Scope.has_reason(self, person: Person) -> Bool {
  person.reason_for_leaving is some(reason) and @reasons.has(reason)
}

pub fn Scope.counts(self, person: Person, day: Day) -> Bool {
  person.team_on(day) is some(team) and @has_service(person, day) and @has_team(team, day)
}

pub fn Scope.headcount(self, people: [Person], day: Day) -> Int {
  people.count(person => @counts(person, day))
}

// Whether the group's staff list has the person on this day, whatever their service.
pub spec fn is_on_the_list(scope: Scope, person: Person, day: Day) -> Bool {
  person.team_on(day) is some(team) and scope.has_team(team, day)
}

// The sum of the headcounts on the days after `eve`, up to `last`.
pub spec fn days_worked(scope: Scope, people: [Person], eve: Day, last: Day) -> Int {
  decreases max(last - eve, 0)
  claim result >= 0

  if last <= eve { return 0 }
  days_worked(scope, people, eve, last - 1) + scope.headcount(people, last)
}

// This looks at every stint on the record, and not just at the one that `team_on` finds.
spec fn belongs_to(person: Person, department: Department, history: History, day: Day) -> Bool {
  any stint in person.stints {
    stint.has(day) and history.chart_on(day).contains(:department(department), stint.team)
  }
}

pub proof fn nobody_is_in_two_departments(
  person: Person,
  one: Department,
  other: Department,
  history: History,
  day: Day,
) {
  claim if belongs_to(person, one, history, day) and belongs_to(person, other, history, day) {
    one == other
  }
}

pub proof fn a_department_counts_its_own_people(
  scope: Scope,
  department: Department,
  person: Person,
  day: Day,
) {
  require scope.group == :department(department)
  claim scope.counts(person, day)
    == (belongs_to(person, department, scope.history, day) and scope.has_service(person, day))
}
