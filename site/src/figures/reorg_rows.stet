// A company's reorganizations, and how many people each one redrew.
import fields
import time
import ../rules/bridge { Bridge }
import ../rules/calendar { Period }
import ../rules/history { History }
import ../rules/person { Person }
import ../rules/scope { Scope }
import ../rules/units { Group }
import ../selection { Run, all_months }

pub data Row { number: Int, title: Text, date: time.Date, teams: Text, people: Int }
pub Row is fields.Fields

pub fn rows(history: History, people: [Person]) -> List<Row> {
  List.filled_by(history.reorgs.size, index => {
    reorg = history.reorgs[index]
    group = loser(history, index)
    lost = history.chart_after(index)
      .teams_in(group)
      .filter(team => not reorg.chart.contains(group, team))
    that_day = Bridge(Scope { history: copy history, group }, people, Period {
      eve: reorg.day - 1,
      last: reorg.day,
    })

    Row {
      number: index + 1,
      title: reorg.change.title(),
      date: calendar.date_of(reorg.day),
      teams: lost.map(team => Text(team.label)).join(", "),
      people: that_day.count(:redrawn_out),
    }
  })
}

// The group that a reorganization took teams from, which is where it looks like an exodus.
pub fn loser(history: History, index: Int) -> Group {
  match history.reorgs[index].change {
    :split(department, _, _) | :merge(department, _) => :department(department)
    :reparent(department, _) => :division(history.chart_after(index).division_of(department))
  }
}

// Returns the six months on each side of a reorganization, as far as the records go.
pub fn year_around(history: History, index: Int) -> Run {
  month = calendar.month_of(history.reorgs[index].day)
  Run { first: max(month - 6, all_months.first), last: min(month + 5, all_months.last) }
}
