import ./small_company { support_moves_twice }
import ./units { Division }

fn parents_of_support(history: History) -> List<Division> {
  [9, 10, 19, 20].map(day => history.chart_on(day).division_of(:support))
}

test "a chart is in force from the day of its reorganization" {
  expect parents_of_support(support_moves_twice())
    == [:customers, :commercial, :commercial, :operations]
}

test "backdating a reorganization leaves the later ones on their days" {
  history = support_moves_twice()
  expect parents_of_support(history.backdated(1))
    == [:commercial, :commercial, :commercial, :operations]
  expect parents_of_support(history.restated()).all(parent => parent == :operations)
}

test "a reorganization that's out of order is refused" {
  var history = support_moves_twice()
  expect not history.reorganize(each(5, 20), :merge(:brand, :marketing))
  expect history == support_moves_twice()
}

test "a change that makes no sense on the chart is refused" {
  var history = support_moves_twice()
  changes: List<Change> = [
    :split(:software, :data_science, [:events]),  // Events is in Marketing.
    :split(:software, :sales, [:web]),            // This would drag all of Sales into Technology.
    :split(:software, :data_science, []),
    :merge(:brand, :brand),
    :merge(:brand, :enterprise),
    :merge(:enterprise, :brand),
    :reparent(:enterprise, :corporate),
    :reparent(:support, :operations),
  ]
  for change in changes { expect not history.reorganize(30, change) }
  expect history == support_moves_twice()
}
