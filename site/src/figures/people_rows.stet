// The people behind a bridge, with a row for each time that one of them joined or left.
import csv
import fields
import time
import ../rules/calendar { Day, Period }
import ../rules/crossing { Crossing, Flow }
import ../rules/history { History }
import ../rules/ledger
import ../rules/person { Person, Reason, are_numbered }
import ../rules/scope { Scope }
import ./wording { exit_label, place }

pub type Years = Decimal(1)

// Only an exit's row has a `reason`, and not the other rows of the person who left.
pub data Row {
  person_id: Int,
  name: Text,
  date: time.Date,
  flow: Flow,
  reason: Reason?,
  from: Text,
  to: Text,
  years: Years,
}

pub Row is fields.Fields

pub fn Row.id(self) -> Text { "{@person_id} {@date} {@flow.name}" }

spec fn describes(listed: Row, crossing: Crossing, people: [Person]) -> Bool {
  is_exit = crossing.flow is :departure | :other_exit
  listed.person_id == crossing.person_id
    and listed.date.day_number() == crossing.day
    and listed.flow == crossing.flow
    and any person in people {
      person.id == listed.person_id
        and person.name == listed.name
        and listed.reason == (if is_exit { person.reason_for_leaving } else { none })
    }
}

pub fn rows(scope: Scope, people: [Person], period: Period) -> List<Row> {
  spec found = ledger.crossings(scope, people, period)
  claim result.size == found.size
  claim if are_numbered(people) {
    every at, it in found { describes(result[at], it, people) }
  }

  ledger.crossings(scope, people, period).map(it => row(it, people[it.person_id], scope.history))
}

fn row(crossing: Crossing, person: Person, history: History) -> Row {
  (eve, day) = (crossing.day - 1, crossing.day)

  // Service grows before the chart is redrawn, if both fall on one day.
  to_day = if crossing.flow.is_aging() { eve } else { day }
  years = F64(day - person.hired()) / calendar.days_in_year
  Row {
    person_id: person.id,
    name: person.name,
    date: calendar.date_of(day),
    flow: crossing.flow,
    reason: if crossing.flow.is_exit() { person.reason_for_leaving } else { none },
    from: crossing.from.map(team => place(history, team, eve)) else "New hire",
    to: crossing.to.map(team => place(history, team, to_day)) else exit_label(person),
    years: Years.from_float(years, :half_even) else panic("nobody serves for that long"),
  }
}

pub fn as_csv(listed: [Row]) -> Text {
  var writer = csv.Writer.for_people(',')
  writer.write_row(["Id", "Name", "Date", "Counted under", "From", "To", "Years of service"])
  for it in listed {
    writer.write_row([
      "{it.person_id}",
      it.name,
      "{it.date}",
      it.flow.label,
      it.from,
      it.to,
      "{it.years}",
    ])
  }

  // Excel needs this mark to read the file as UTF-8.
  "\u{feff}{writer.take_text()}"
}
