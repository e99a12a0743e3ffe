// An organization chart, and the three ways to redraw one.
import ./units { Department, Division, Group, Team, all_groups }

// Each team has one department and each department one division, at its own position in a list.
pub type Chart { departments: List<Department>, divisions: List<Division> }
  claim @departments.size == Team.all.size and @divisions.size == Department.all.size

pub type Change =
  | split(source: Department, offshoot: Department, teams: List<Team>)
  | merge(closed: Department, into: Department)
  | reparent(department: Department, to: Division)

pub fn Chart.first() -> Chart {
  Chart {
    departments: Team.all.map(team => team.first_department),
    divisions: Department.all.map(department => department.first_division),
  }
}

pub fn Chart.department_of(self, team: Team) -> Department { @departments[Int(team)] }

pub fn Chart.division_of(self, department: Department) -> Division { @divisions[Int(department)] }

pub fn Chart.contains(self, group: Group, team: Team) -> Bool {
  match group {
    :company => true
    :division(division) => @division_of(@department_of(team)) == division
    :department(department) => @department_of(team) == department
    :team(only) => team == only
  }
}

pub fn Chart.teams_in(self, group: Group) -> List<Team> {
  Team.all.filter(team => @contains(group, team))
}

// A department is on the chart for as long as it has a team.
pub fn Chart.has(self, group: Group) -> Bool { Team.all.any(team => @contains(group, team)) }

pub fn Chart.parent(self, group: Group) -> Group? {
  match group {
    :company => none
    :division(_) => Group.company
    :department(department) => Group.division(@division_of(department))
    :team(team) => Group.department(@department_of(team))
  }
}

pub fn Chart.children(self, group: Group) -> List<Group> {
  all_groups.filter(child => @parent(child) == group and @has(child))
}

// Returns the groups from the company down to this one.
pub fn Chart.path_to(self, group: Group) -> List<Group> {
  parent = @parent(group) else return [group]
  @path_to(parent) + [group]
}

pub fn Chart.after(self, change: Change) -> Chart {
  var departments = @departments, divisions = @divisions
  match change {
    :split(source, offshoot, teams) => {
      for team in teams { departments[Int(team)] = offshoot }
      divisions[Int(offshoot)] = @division_of(source)
    }
    :merge(closed, into) => {
      for team in @teams_in(:department(closed)) { departments[Int(team)] = into }
    }
    :reparent(department, to) => divisions[Int(department)] = to
  }

  Chart { departments, divisions }
}

pub fn Change.title(self) -> Text {
  match self {
    :split(source, offshoot, _) => "{offshoot.label} splits from {source.label}"
    :merge(closed, into) => "{closed.label} merges into {into.label}"
    :reparent(department, to) => "{department.label} moves under {to.label}"
  }
}
