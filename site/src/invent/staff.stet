// Invents a company's hires, moves and exits, a month at a time.
import random { Rng }
import ../rules/calendar { Day, Period }
import ../rules/chart { Chart }
import ../rules/history { History }
import ../rules/person { Person, Reason, are_numbered }
import ../rules/units { Team }
import ./names

const yearly_chance_of_move = 0.13

// In its month, a layoff takes about a third of these teams, and those jobs aren't filled again.
data Layoff { month: Int, teams: List<Team> }
const share_laid_off = 0.33

pub fn invent_people(edit rng: Rng, history: History) -> List<Person> {
  claim are_numbered(result)

  var jobs = Team.all.map(team => F64(team.usual_size) * (0.9 + 0.4 * rng.float()))
  monthly_growth = Team.all.map(_ => 0.998 + 0.011 * rng.float())
  layoff = Layoff {
    month: rng.between(14, 45),
    teams: history.first.teams_in(:department(:factory)),
  }

  var people = first_staff(edit rng, jobs)
  for month in 0..calendar.month_count {
    period = calendar.months(month, month)
    cut_teams = layoff.teams.filter(_ => month == layoff.month)
    for edit person in people {
      live_through(edit rng, edit person, period, history.chart_on(period.last), cut_teams)
    }

    for index, team in Team.all {
      jobs[index] *= if cut_teams.has(team) { 1.0 - share_laid_off } else { monthly_growth[index] }
    }

    fill_jobs(edit rng, edit people, jobs, period)
  }

  people
}

// The people who are already there when the records begin. Few have been there for long.
fn first_staff(edit rng: Rng, jobs: [F64]) -> List<Person> {
  claim are_numbered(result)

  eve = calendar.first_day_of(0) - 1
  var people = List<Person>()
  for index, team in Team.all {
    for _ in 0..jobs[index].to_int_clamped() {
      days_served = (-1700.0 * (1.0 - rng.float()).ln()).to_int_clamped(0, 11_000)
      people.push(Person.hire(people.size, names.person_name(edit rng), team, eve - days_served))
    }
  }

  people
}

fn fill_jobs(edit rng: Rng, edit people: List<Person>, jobs: [F64], period: Period) {
  claim if are_numbered(old people) { are_numbered(people) }

  var vacancies = jobs.map(count => count.round().to_int_clamped())
  for person in people {
    if person.latest().until is none { vacancies[Int(person.latest().team)] -= 1 }
  }

  for index, team in Team.all {
    for _ in 0..vacancies[index] {
      if not rng.chance(0.5) { continue }
      day = any_day(edit rng, period)
      people.push(Person.hire(people.size, names.person_name(edit rng), team, day))
    }
  }
}

fn live_through(
  edit rng: Rng,
  edit person: Person,
  month: Period,
  chart: Chart,
  cut_teams: [Team],
) {
  claim person.id == old person.id

  if person.latest().until is not none { return }
  team = person.latest().team
  days_served = month.eve - person.hired()
  var is_recorded = true
  if cut_teams.has(team) and rng.chance(share_laid_off) {
    is_recorded = person.leave(:laid_off, month.eve + 15)
  } else if rng.chance(yearly_chance_of_exit(team) * restlessness(days_served) / 12.0) {
    is_recorded = person.leave(any_reason(edit rng, days_served), any_day(edit rng, month))
  } else if rng.chance(yearly_chance_of_move / 12.0) {
    is_recorded = person.move_to(next_team(edit rng, team, chart), any_day(edit rng, month))
  }

  if not is_recorded {
    panic("a person has one event a month, so none can be refused")
  }
}

table yearly_chance_of_exit(team: Team) -> F64 {
  :call_center or :live_chat or :telesales => 0.32
  :warehouse or :packing or :catering or :helpdesk or :transport => 0.22
  :retail or :assembly or :escalations or :studio => 0.14
  else                                     => 0.08
}

// People are likeliest to leave in their first year.
table restlessness(days_served: Int) -> F64 {
  0..=182     => 1.9
  183..=364   => 1.5
  365..=1095  => 1.05
  1096..=3651 => 0.65
  else        => 0.75
}

fn any_reason(edit rng: Rng, days_served: Int) -> Reason {
  if days_served > 3652 and rng.chance(0.5) { return :retired }
  if rng.chance(0.15) { :dismissed } else { :resigned }
}

// Most moves are to a team that's near on the chart.
fn next_team(edit rng: Rng, current: Team, chart: Chart) -> Team {
  department = chart.department_of(current)
  weights = Team.all.map(team => {
    if team == current { return 0.0 }
    if chart.contains(:department(department), team) { return 30.0 * F64(team.usual_size) }
    is_near = chart.contains(:division(chart.division_of(department)), team)
    F64(team.usual_size) * (if is_near { 6.0 } else { 1.0 })
  })

  Team.all[rng.weighted(weights) else panic("there are other teams")]
}

fn any_day(edit rng: Rng, period: Period) -> Day { rng.between(period.eve + 1, period.last) }
