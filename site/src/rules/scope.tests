test "a team's people are counted wherever the chart of the day puts it" {
  var history = History()
  expect history.reorganize(20, :merge(:brand, :marketing))
  people = [Person.hire(0, "Ada", :events, 10), Person.hire(1, "Ben", :press, 15)]
  scope = Scope { history, group: :department(:marketing) }
  restated = Scope { ..scope, history: history.restated() }
  newcomers = Scope { ..scope, service: Service { below: 10 } }
  days = [9, 10, 19, 20]
  expect days.map(day => scope.headcount(people, day)) == [0, 1, 1, 2]
  expect days.map(day => restated.headcount(people, day)) == [0, 1, 2, 2]
  expect days.map(day => newcomers.headcount(people, day)) == [0, 1, 1, 1]
}
