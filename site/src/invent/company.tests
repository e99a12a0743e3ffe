import ../rules/calendar
import ../rules/person { Reason }

test "an invented company has every kind of event, all inside the records" {
  company = invent(each(0, 1, 999_999))
  changes = company.history.reorgs.map(reorg => reorg.change)
  expect changes.count(change => change is :split(_, _, _)) == 2
  expect changes.count(change => change is :merge(_, _)) == 2
  expect changes.count(change => change is :reparent(_, _)) == 3
  expect Reason.all.all(reason => company.people.any(it => it.reason_for_leaving == reason))
  expect company.people.any(person => person.stints.size > 2)

  records = calendar.months(0, calendar.month_count - 1)
  for position, person in company.people {
    expect person.id == position and person.hired() <= records.last
    expect person.stints.filter_map(stint => stint.until).all(day => records.has(day))
  }
}

test "a seed decides the company" {
  expect invent(3) == invent(3) and invent(3).history != invent(4).history
}
