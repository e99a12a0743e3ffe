// A slow, plain model for the page's tests to compare with. It calls the roll on every day, and
// compares it with the day before. It shares only the records with the page, and none of its
// counting.
import ./invent/company { Company }
import ./rules/calendar
import ./rules/chart { Chart }
import ./rules/units { Team }

pub data Question {
  group: Text,
  months: (Int, Int) = (12, 35),
  days_served: (Int, Int) = (0, 99_999),
  is_restated: Bool = false,
}

pub data Tally {
  start: Int = 0,
  first_day: Int = 0,
  end: Int = 0,
  hires: Int = 0,
  departures: Int = 0,
  transfers_in: Int = 0,
  transfers_out: Int = 0,
  redrawn_in: Int = 0,
  redrawn_out: Int = 0,
  aged_in: Int = 0,
  aged_out: Int = 0,
  moves_inside: Int = 0,
  person_days: Int = 0,
}

pub fn Tally.rate(self, count: Int) -> F64 { F64(count) / (F64(@person_days) / 365.25) * 100.0 }

pub fn Tally.turnover(self) -> Text { @percent(@departures) }

pub fn Tally.apparent(self) -> Text { @percent(@departures + @transfers_out + @redrawn_out) }

fn Tally.percent(self, count: Int) -> Text {
  if @person_days == 0 { "–" } else { "{@rate(count).to_fixed(1)}%" }
}

// Says of each team whether the group has it.
fn members(chart: Chart, group: Str) -> List<Bool> {
  Team.all.map(team => {
    department = chart.department_of(team)
    ["Company", team.label, department.label, chart.division_of(department).label].has(group)
  })
}

fn members_by_day(company: Company, question: Question, eve: Int, last: Int) -> List<List<Bool>> {
  var days = List.filled(last - eve + 1, members(company.history.first, question.group))
  for reorg in company.history.reorgs {
    from = if question.is_restated { 0 } else { (reorg.day - eve).clamp(0, days.size) }
    days[from..].fill(members(reorg.chart, question.group))
  }

  days
}

pub fn tally(company: Company, question: Question) -> Tally {
  eve: Int = calendar.first_day_of(question.months.0) - 1
  last: Int = calendar.first_day_of(question.months.1 + 1) - 1
  inside = members_by_day(company, question, eve, last)
  ever_inside = Team.all.filter(team => inside.any(day => day[Int(team)]))
  (least, below) = question.days_served
  var found = Tally {}
  for person in company.people {
    if not person.stints.any(stint => ever_inside.has(stint.team)) { continue }
    for index, stint in person.stints {
      team = Int(stint.team)
      until: Int = stint.until else last + 1
      is_final = index == person.stints.size - 1
      for day in max(stint.from, eve)..=min(until, last) {
        served = day - person.stints[0].from
        serves = least <= served < below
        is_in = inside[day - eve][team]
        is_present = is_in and serves and day < until
        if day == eve {
          found.start += Int(is_present)
          continue
        }

        found.person_days += Int(is_present)
        found.first_day += Int(is_present and day == eve + 1)
        found.end += Int(is_present and day == last)
        was_in = inside[day - eve - 1][team]
        if day == until and is_final {
          found.departures += Int(was_in and least <= served - 1 < below)
        } else if day > stint.from {
          found.aged_in += Int(was_in and served == least)
          found.aged_out += Int(was_in and served == below)
          found.redrawn_in += Int(serves and is_in and not was_in)
          found.redrawn_out += Int(serves and was_in and not is_in)
        } else if index == 0 {
          found.hires += Int(is_present)
        } else if serves {
          came_from_inside = inside[day - eve][Int(person.stints[index - 1].team)]
          found.transfers_in += Int(is_in and not came_from_inside)
          found.transfers_out += Int(came_from_inside and not is_in)
          found.moves_inside += Int(came_from_inside and is_in)
        }
      }
    }
  }

  found
}

pub fn plus(count: Int) -> Text {
  if count == 0 { "0" } else { "+{count.with_commas()}" }
}

pub fn minus(count: Int) -> Text {
  if count == 0 { "0" } else { "−{count.with_commas()}" }
}

// A bridge as it's written from left to right, when every length of service is selected.
pub fn Tally.written(self) -> List<Text> {
  [
    @start.with_commas(),
    plus(@hires),
    plus(@transfers_in),
    plus(@redrawn_in),
    minus(@departures),
    minus(@transfers_out),
    minus(@redrawn_out),
    @end.with_commas(),
  ]
}

pub fn Tally.table_row(self, label: Str) -> Text {
  "{label} {@written().join(" ")} {@turnover()} {@apparent()}"
}
