// An organization chart, and the three ways to redraw one.
import ./units {
  Department, Division, Group, Team, all_departments, all_divisions, all_groups, all_teams,
}

// Each team has one department and each department one division, at its own position in a list.
pub type Chart { departments: List<Department>, divisions: List<Division> }
  claim @departments.size == Team.all.size and @divisions.size == Department.all.size

pub type Change =
  | split(source: Department, offshoot: Department, teams: List<Team>)
  | merge(closed: Department, into: Department)
  | reparent(department: Department, to: Division)

pub fn Chart.first() -> Chart {
  claim every team: Team { result.department_of(team) == team.first_department }
  claim every department: Department { result.division_of(department) == department.first_division }

  Chart {
    departments: Team.all.map(team => team.first_department),
    divisions: Department.all.map(department => department.first_division),
  }
}

pub fn Chart.department_of(self, team: Team) -> Department { @departments[Int(team)] }

pub fn Chart.division_of(self, department: Department) -> Division { @divisions[Int(department)] }

pub fn Chart.contains(self, group: Group, team: Team) -> Bool {
  // A team is in four groups: itself, its department, that one's division and the company.
  spec home = @department_of(team)
  claim result
    == [Group.team(team), :department(home), :division(@division_of(home)), :company].has(group)

  match group {
    :company => true
    :division(division) => @division_of(@department_of(team)) == division
    :department(department) => @department_of(team) == department
    :team(only) => team == only
  }
}

pub fn Chart.teams_in(self, group: Group) -> List<Team> {
  claim every team: Team { result.has(team) == @contains(group, team) }

  Team.all.filter(team => @contains(group, team))
}

// A department is on the chart for as long as it has a team.
pub fn Chart.has(self, group: Group) -> Bool {
  claim result == any team: Team { @contains(group, team) }

  Team.all.any(team => @contains(group, team))
}

pub fn Chart.parent(self, group: Group) -> Group? {
  match group {
    :company => none
    :division(_) => Group.company
    :department(department) => Group.division(@division_of(department))
    :team(team) => Group.department(@department_of(team))
  }
}

// Returns none for a department that has closed, or has yet to open.
pub fn Chart.parent_if_open(self, group: Group) -> Group? {
  if @has(group) { @parent(group) } else { none }
}

// Whether each of a group's teams is in just one of the parts, and no other team is in any.
pub spec fn shares_out(chart: Chart, whole: Group, parts: [Group]) -> Bool {
  every team: Team {
    parts.count(part => chart.contains(part, team)) == Int(chart.contains(whole, team))
  }
}

// Returns the open groups whose parent is this one.
pub fn Chart.groups_inside(self, group: Group) -> List<Group> {
  claim group is :team(_) or shares_out(self, group, result)
  claim every inner in result { all_groups.has(inner) and @has(inner) and inner != group }
  claim every inner in all_groups { result.has(inner) == (@parent_if_open(inner) == group) }

  found = all_groups.filter(inner => @parent(inner) == group and @has(inner))
  prove every team: Team {
    if group is not :team(_) {
      found.count(inner => @contains(inner, team)) == Int(@contains(group, team))
    }
  } by {
    one_group_inside_has(self, group, team)
  }

  found
}

// Returns the groups from the company down to this one.
pub fn Chart.path_to(self, group: Group) -> List<Group> {
  parent = @parent(group) else return [group]
  @path_to(parent) + [group]
}

// Whether a change makes sense on this chart. One that doesn't could move teams that its title
// never mentions.
pub fn Chart.allows(self, change: Change) -> Bool {
  match change {
    :split(source, offshoot, teams) => not @has(:department(offshoot))
      and not teams.is_empty()
      and teams.all(team => @department_of(team) == source)
    :merge(closed, into) => closed != into and @has(:department(closed)) and @has(:department(into))
    :reparent(department, to) => @has(:department(department)) and @division_of(department) != to
  }
}

// Where a change puts a team. One that it doesn't name stays where it is.
spec fn next_department(chart: Chart, change: Change, team: Team) -> Department {
  match change {
    :split(_, offshoot, teams) if teams.has(team) => offshoot
    :merge(closed, into) if chart.department_of(team) == closed => into
    else => chart.department_of(team)
  }
}

// Where a change puts a department. An offshoot opens beside its source.
spec fn next_division(chart: Chart, change: Change, department: Department) -> Division {
  match change {
    :split(source, offshoot, _) if department == offshoot => chart.division_of(source)
    :reparent(moved, to) if department == moved => to
    else => chart.division_of(department)
  }
}

pub spec fn leads_to(before: Chart, change: Change, after: Chart) -> Bool {
  (every team: Team {
    after.department_of(team) == next_department(before, change, team)
  }) and every it: Department { after.division_of(it) == next_division(before, change, it) }
}

pub fn Chart.after(self, change: Change) -> Chart {
  claim leads_to(self, change, result)

  var departments = @departments, divisions = @divisions
  match change {
    :split(source, offshoot, teams) => {
      for team in teams { departments[Int(team)] = offshoot }

      divisions[Int(offshoot)] = @division_of(source)
    }
    :merge(closed, into) => {
      teams = @teams_in(:department(closed))
      for at, team in teams {
        invariant every it: Team {
          departments[Int(it)] == if teams[..at].has(it) { into } else { @department_of(it) }
        }

        departments[Int(team)] = into
      }
    }
    :reparent(department, to) => divisions[Int(department)] = to
  }

  Chart { departments, divisions }
}

pub proof fn a_split_touches_only_its_two_departments(
  chart: Chart,
  source: Department,
  offshoot: Department,
  teams: List<Team>,
  group: Group,
  team: Team,
) {
  require chart.allows(:split(source, offshoot, teams))
  require group != :department(source) and group != :department(offshoot)
  claim chart.after(:split(source, offshoot, teams)).contains(group, team)
    == chart.contains(group, team)
}

pub proof fn a_merger_leaves_no_team_behind(
  chart: Chart,
  closed: Department,
  into: Department,
  team: Team,
) {
  require chart.allows(:merge(closed, into))

  spec merged = chart.after(:merge(closed, into))
  claim not merged.has(:department(closed))
  claim merged.contains(:department(into), team)
    == (chart.contains(:department(into), team) or chart.contains(:department(closed), team))
}

proof fn one_group_inside_has(chart: Chart, group: Group, team: Team) {
  require group is not :team(_)

  spec inside = all_groups.filter(inner => chart.parent(inner) == group and chart.has(inner))
  claim inside.count(it => chart.contains(it, team)) == Int(chart.contains(group, team))

  home = chart.department_of(team)
  inner: Group = match group {
    :company => :division(chart.division_of(home))
    :division(_) => :department(home)
    else => :team(team)
  }

  units.is_listed_once(inner)
  prove inside.count(it => chart.contains(it, team))
    == all_groups.count(it => it == inner and chart.contains(group, team))
}

// The groups inside one still share it out if they're listed among groups that aren't open.
pub proof fn closed_groups_take_no_share(chart: Chart, group: Group, listed: [Group]) {
  require group is not :team(_)
  require every it in all_groups {
    if chart.has(it) { listed.has(it) == (chart.parent(it) == group) }
  }

  spec inside = all_groups.filter(it => listed.has(it))
  claim shares_out(chart, group, inside)

  prove every team: Team {
    inside.count(it => chart.contains(it, team)) == Int(chart.contains(group, team))
  } by {
    one_group_inside_has(chart, group, team)
  }
}

pub spec fn is_a_level(groups: [Group]) -> Bool {
  groups == all_divisions or groups == all_departments or groups == all_teams
}

pub proof fn a_level_shares_out_the_company(chart: Chart, level: [Group]) {
  require is_a_level(level)
  claim shares_out(chart, :company, level)

  prove every team: Team { level.count(it => chart.contains(it, team)) == 1 } by {
    each_level_has(chart, team)
  }
}

pub proof fn each_level_has(chart: Chart, team: Team) {
  claim all_divisions.count(it => chart.contains(it, team)) == 1
  claim all_departments.count(it => chart.contains(it, team)) == 1
  claim all_teams.count(it => chart.contains(it, team)) == 1
}

pub fn Change.title(self) -> Text {
  match self {
    :split(source, offshoot, _) => "{offshoot.label} splits from {source.label}"
    :merge(closed, into) => "{closed.label} merges into {into.label}"
    :reparent(department, to) => "{department.label} moves under {to.label}"
  }
}
