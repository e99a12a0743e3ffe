import ./units { Division }

fn support_moves_twice() -> History {
  var history = History()
  expect history.reorganize(10, :reparent(:support, :commercial))
  expect history.reorganize(20, :reparent(:support, :operations))
  history
}

fn parents_of_support(history: History) -> List<Division> {
  [9, 10, 19, 20].map(day => history.chart_on(day).division_of(:support))
}

test "a chart is in force from the day of its reorganization" {
  expect parents_of_support(support_moves_twice())
    == [:customers, :commercial, :commercial, :operations]
}

test "backdating a reorganization leaves the later ones on their days" {
  history = support_moves_twice()
  expect parents_of_support(history.backdated(1))
    == [:commercial, :commercial, :commercial, :operations]
  expect parents_of_support(history.restated()).all(parent => parent == :operations)
}

test "a reorganization that's out of order is refused" {
  var history = support_moves_twice()
  expect not history.reorganize(each(5, 20), :merge(:brand, :marketing))
  expect history == support_moves_twice()
}

test "a change that makes no sense on the chart is refused" {
  var history = support_moves_twice()
  changes: List<Change> = [
    :split(:software, :data_science, [:events]),  // Events is in Marketing.
    :split(:software, :sales, [:web]),            // This would drag all of Sales into Technology.
    :split(:software, :data_science, []),
    :merge(:brand, :brand),
    :merge(:brand, :enterprise),
    :merge(:enterprise, :brand),
    :reparent(:enterprise, :corporate),
    :reparent(:support, :operations),
  ]
  for change in changes { expect not history.reorganize(30, change) }
  expect history == support_moves_twice()
}

fn support_passes_through(division: Division, eve: Day, last: Day) -> List<Day> {
  support_moves_twice()
    .comings_and_goings(:department(:support), :division(division), Period { eve, last })
    .map(change => change.day)
}

test "a department's comings and goings are those of the period, at this division's edge" {
  expect support_passes_through(:commercial, 9, 20) == [10, 20]
  expect support_passes_through(:commercial, 10, 19).is_empty()
  expect support_passes_through(:customers, 9, 20) == [10]
  expect support_passes_through(:operations, 9, 20) == [20]
}

// No invented company does this, but the rows wouldn't add up if one did.
test "a department that closes in one division and reopens in another has moved" {
  var history = History()
  expect history.reorganize(10, :merge(:brand, :marketing))
  expect history.reorganize(20, :split(:software, :brand, [:web]))
  (brand, commercial) = (Group.department(:brand), Group.division(:commercial))
  expect history.comings_and_goings(brand, commercial, Period { eve: 0, last: 19 }).is_empty()
  expect history.comings_and_goings(brand, commercial, Period { eve: 0, last: 20 })
    == [ParentChange { day: 20, from: commercial, to: :division(:technology) }]
}
