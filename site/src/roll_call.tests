// A slow, plain model for the page's tests to compare with. It calls the roll on every day, and
// compares it with the day before. It shares only the records with the page: the stints, the units,
// and each reorganization's day and change. It has its own calendar, and draws its own charts.
import time
import ./invent/company { Company }
import ./rules/chart { Change }
import ./rules/person { Person, Reason }
import ./rules/units { Department, Division, Team }

pub data Question {
  group: Text,
  months: (Int, Int) = (12, 35),
  days_served: (Int, Int) = (0, 99_999),
  is_restated: Bool = false,
  backdated: Int = 0,
  unticked: List<Reason> = [],
}

const band_edges = [0, 183, 365, 730, 1096, 1826, 3652, 99_999]

// Returns the `days_served` of the bands at these positions, and those between them.
pub fn days_served_in(first_band: Int, last_band: Int) -> (Int, Int) {
  (band_edges[first_band], band_edges[last_band + 1])
}

fn Question.sets_aside(self, person: Person) -> Bool {
  @unticked.any(reason => person.reason_for_leaving == reason)
}

// Whether to take the reorganization at this position as having always been in force.
fn Question.backdates(self, position: Int) -> Bool { @is_restated or position < @backdated }

pub data Tally {
  start: Int = 0,
  first_day: Int = 0,
  end: Int = 0,
  hires: Int = 0,
  departures: Int = 0,
  other_exits: Int = 0,
  transfers_in: Int = 0,
  transfers_out: Int = 0,
  redrawn_in: Int = 0,
  redrawn_out: Int = 0,
  aged_in: Int = 0,
  aged_out: Int = 0,
  moves_inside: Int = 0,
  person_days: Int = 0,
  // A bridge only has these lines if a length of service is selected, or a reason is unticked.
  shows_aging: Bool,
  shows_other_exits: Bool,
}

pub fn Tally.rate(self, count: Int) -> F64 { F64(count) / (F64(@person_days) / 365.25) * 100.0 }

pub fn Tally.turnover(self) -> Text { @percent(@departures) }

pub fn Tally.apparent(self) -> Text {
  @percent(@departures + @other_exits + @transfers_out + @redrawn_out)
}

pub fn Tally.percent(self, count: Int) -> Text {
  if @person_days == 0 { return "–" }
  "{@rate(count).to_fixed(1)}%{if F64(@person_days) / 365.25 < 10.0 { "†" } else { "" }}"
}

const new_year_2022 = 18_993
const month_lengths = [31, 28, 31, 30, 31, 30, 31, 31, 30, 31, 30, 31]
const february_2024 = 25

pub fn first_day_of(month: Int) -> Int {
  var day = new_year_2022
  for past in 0..month { day += month_lengths[past % 12] + Int(past == february_2024) }
  day
}

// Here a chart is a list of where each team sits.
pub data Seat { team: Team, department: Department, division: Division }

fn first_seats() -> List<Seat> {
  Team.all.map(team => {
    Seat { team, department: team.first_department, division: team.first_department.first_division }
  })
}

fn reseated(seats: [Seat], change: Change) -> List<Seat> {
  seats.map(seat => match change {
    :split(_, offshoot, teams) if teams.has(seat.team) => Seat { ..seat, department: offshoot }
    :merge(closed, into) if seat.department == closed => {
      host = seats.first_where(it => it.department == into) else panic("it has nothing to join")
      Seat { ..host, team: seat.team }
    }
    :reparent(moved, to) if seat.department == moved => Seat { ..seat, division: to }
    else => seat
  })
}

pub fn seats_on(company: Company, question: Question, day: Int) -> List<Seat> {
  var seats = first_seats()
  for at, reorg in company.history.reorgs {
    if question.backdates(at) or reorg.day <= day { seats = reseated(seats, reorg.change) }
  }

  seats
}

pub fn Seat.path(self) -> List<Text> {
  ["Company", @division.label, @department.label, @team.label]
}

// Returns the name of the group above this one, or none if it has no teams.
fn parent_of(seats: [Seat], group: Str) -> Text? {
  path = (try seats.first_where(seat => seat.path().has(group))).path()
  path[(try path.find(group)) - 1]
}

// Returns the lines under a row's name in "Groups inside".
pub fn lines_under(row: Str, company: Company, question: Question) -> List<Text> {
  var lines = List<Text>(), before: Text? = none
  for day in first_day_of(question.months.0) - 1..first_day_of(question.months.1 + 1) {
    now = parent_of(seats_on(company, question, day), row) else continue
    if before is some(was) and was != now {
      date = date_in_words("{time.Date.from_day_number(day)}")
      if was == question.group { lines.push("Moved to {now} on {date}") }
      if now == question.group { lines.push("Came from {was} on {date}") }
    }

    before = now
  }

  lines
}

// Turns 2023-03-01 into 1 Mar 2023.
pub fn date_in_words(iso_date: Str) -> Text {
  date = time.Date.parse(iso_date) else panic("that isn't a date")
  names = "Jan Feb Mar Apr May Jun Jul Aug Sep Oct Nov Dec".words().list()
  "{date.day} {names[date.month - 1]} {date.year}"
}

// Says of each team whether the group has it.
fn members(seats: [Seat], group: Str) -> List<Bool> { seats.map(seat => seat.path().has(group)) }

fn members_by_day(company: Company, question: Question, eve: Int, last: Int) -> List<List<Bool>> {
  var seats = first_seats()
  var days = List.filled(last - eve + 1, members(seats, question.group))
  for at, reorg in company.history.reorgs {
    seats = reseated(seats, reorg.change)
    from = if question.backdates(at) { 0 } else { (reorg.day - eve).clamp(0, days.size) }
    days[from..].fill(members(seats, question.group))
  }

  days
}

fn change_sides(teams: [Team], inside: [List<Bool>], at: Int) -> Bool {
  teams.all(team => inside[at - 1][Int(team)] != inside[at][Int(team)])
}

pub fn tally(company: Company, question: Question) -> Tally {
  eve = first_day_of(question.months.0) - 1
  last = first_day_of(question.months.1 + 1) - 1
  inside = members_by_day(company, question, eve, last)
  ever_inside = Team.all.filter(team => inside.any(day => day[Int(team)]))
  (least, below) = question.days_served
  var found = Tally {
    shows_aging: question.days_served != (0, 99_999),
    shows_other_exits: not question.unticked.is_empty(),
  }

  for person in company.people {
    if not person.stints.any(stint => ever_inside.has(stint.team)) { continue }
    for index, stint in person.stints {
      team = Int(stint.team)
      until: Int = stint.until else last + 1
      is_final = index == person.stints.size - 1
      for day in max(stint.from, eve)..=min(until, last) {
        served = day - person.stints[0].from
        serves = least <= served < below
        is_in = inside[day - eve][team]
        is_present = is_in and serves and day < until
        if day == eve {
          found.start += Int(is_present)
          continue
        }

        found.person_days += Int(is_present)
        found.first_day += Int(is_present and day == eve + 1)
        found.end += Int(is_present and day == last)
        was_in = inside[day - eve - 1][team]
        if day == until and is_final {
          leaves = was_in and least <= served - 1 < below
          found.departures += Int(leaves and not question.sets_aside(person))
          found.other_exits += Int(leaves and question.sets_aside(person))
        } else if day > stint.from {
          found.aged_in += Int(was_in and served == least)
          found.aged_out += Int(was_in and served == below)
          found.redrawn_in += Int(day < until and serves and is_in and not was_in)
          found.redrawn_out += Int(day < until and serves and was_in and not is_in)
        } else if index == 0 {
          found.hires += Int(is_present)
        } else if serves {
          previous = person.stints[index - 1].team
          came_from_inside = inside[day - eve - 1][Int(previous)]
          (comes, goes) = (is_in and not came_from_inside, came_from_inside and not is_in)
          if change_sides([previous, stint.team], inside, day - eve) {
            found.redrawn_in += Int(comes)
            found.redrawn_out += Int(goes)
          } else {
            found.transfers_in += Int(comes)
            found.transfers_out += Int(goes)
          }

          found.moves_inside += Int(came_from_inside and is_in)
        }
      }
    }
  }

  found
}

// Each reason's count and rate, as they would be if it alone were ticked.
pub fn by_reason(company: Company, question: Question) -> List<Text> {
  Reason.all.map(reason => {
    alone = tally(company, Question { ..question, unticked: Reason.all.filter(it => it != reason) })
    "{alone.departures} {alone.turnover()}"
  })
}

// A person at one point in a day: their team, and the days whose chart and service apply.
data Standing { team: Team?, chart_day: Int, service_day: Int }

fn Standing.counts(self, inside: [Bool], question: Question, hired: Int) -> Bool {
  (least, below) = question.days_served
  @team is some(team) and inside[Int(team)] and least <= @service_day - hired < below
}

pub fn team_of(person: Person, day: Int) -> Team? {
  stint = try person.stints.last_where(it => it.from <= day)
  if stint.until is some(until) and until <= day { none } else { stint.team }
}

// Takes a day's events in the README's order. Each comes with where it leaves the person, and what
// it's called if it brings them in or takes them out.
fn turns(
  before: Team?,
  after: Team?,
  day: Int,
  is_redrawn: Bool,
  is_set_aside: Bool,
) -> List<(Standing, Str, Str)> {
  kept = if after is none { none } else { before }
  arrival = if before is none {
    "Hires"
  } else if is_redrawn {
    "Redrawn in"
  } else {
    "Transfers in"
  }

  going = if is_redrawn { "Redrawn out" } else { "Transfers out" }
  exit = if is_set_aside { "Other exits" } else { "Departures" }
  [
    (Standing { team: kept, chart_day: day - 1, service_day: day - 1 }, "", exit),
    (Standing { team: kept, chart_day: day - 1, service_day: day }, "Aged in", "Aged out"),
    (Standing { team: after, chart_day: day, service_day: day }, arrival, going),
  ]
}

// Returns a line of CSV for each time that someone joined or left, one person after another.
pub fn listing(company: Company, question: Question) -> List<Text> {
  eve = first_day_of(question.months.0) - 1
  last = first_day_of(question.months.1 + 1) - 1
  inside = members_by_day(company, question, eve, last)
  ever_inside = Team.all.filter(team => inside.any(day => day[Int(team)]))
  var lines = List<Text>()
  for person in company.people {
    if not person.stints.any(stint => ever_inside.has(stint.team)) { continue }
    hired = person.stints[0].from
    for day in eve + 1..=last {
      var was = Standing {
        team: team_of(person, day - 1),
        chart_day: day - 1,
        service_day: day - 1,
      }

      team = team_of(person, day)
      is_redrawn = was.team is some(one)
        and team is some(other)
        and change_sides([one, other], inside, day - eve)
      for (now, joined, left) in turns(
        was.team,
        team,
        day,
        is_redrawn,
        question.sets_aside(person),
      ) {
        is_in = now.counts(inside[now.chart_day - eve], question, hired)
        if is_in != was.counts(inside[was.chart_day - eve], question, hired) {
          from = place(company, question, was) else "New hire"
          to = place(company, question, now) else (person.reason_for_leaving?.label else "")
          date = time.Date.from_day_number(day)
          years = (F64(day - hired) / 365.25).to_fixed(1)
          lines.push(
            "{person.id},{person.name},{date},{if is_in { joined } else { left }},{from},{to},{years}"
          )
        }

        was = now
      }
    }
  }

  lines
}

fn place(company: Company, question: Question, standing: Standing) -> Text? {
  team = try standing.team
  seats_on(company, question, standing.chart_day)[Int(team)].path()[1..].join(" › ")
}

pub fn signed(count: Int) -> Text {
  if count == 0 { return "0" }
  if count > 0 { "+{count.with_commas()}" } else { "−{(-count).with_commas()}" }
}

// The bridge from left to right, with its leavers negative.
pub fn Tally.lines(self) -> List<Int> {
  var lines: List<Int> = [@start, @hires, @transfers_in, @redrawn_in]
  if @shows_aging { lines.push(@aged_in) }
  lines.push(-@departures)
  if @shows_other_exits { lines.push(-@other_exits) }
  lines.append([-@transfers_out, -@redrawn_out])
  if @shows_aging { lines.push(-@aged_out) }
  lines + [@end]
}

// The same, as the page writes it.
pub fn Tally.written(self) -> List<Text> {
  var cells = @lines().map(signed)
  cells[0] = @start.with_commas()
  cells[cells.size - 1] = @end.with_commas()
  cells
}

pub fn Tally.table_row(self, label: Str) -> Text {
  "{label} {@written().join(" ")} {@turnover()} {@apparent()}"
}
