import ../rules/history { History }

test "the timeline has room for a jump that has gone by the end of its month" {
  day = calendar.first_day_of(3)
  var history = History()
  expect history.reorganize(day, :merge(:brand, :marketing))
  var people = List.filled_by(3, id => Person.hire(id, "Ada", :press, day - 10))
  expect people[0].leave(:resigned, day + 5)
  scope = Scope { history, group: :department(:marketing) }
  months = by_month(scope, people)
  expect line(months, redrawn_months(scope), axis_for(months))[3..6]
    == ["3,100.00", "3,0.00", "4,33.33"]
}
