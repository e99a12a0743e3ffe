fn labels(groups: [Group]) -> Text { groups.map(group => group.label()).join(", ") }

test "a split opens a department beside its source, wherever that is by then" {
  moved = Chart.first().after(:reparent(:logistics, :customers))
  expect not moved.has(:department(:sourcing))
  chart = moved.after(:split(:logistics, :sourcing, [:buying, :planning]))
  expect labels(chart.path_to(:team(:buying))) == "Company, Customers, Sourcing, Buying"
  expect labels(chart.groups_inside(:department(:logistics))) == "Warehouse, Transport"
}

test "a merger closes a department, and can take its teams to another division" {
  chart = Chart.first().after(:merge(:quality, :hardware))
  expect labels(chart.groups_inside(:division(:operations))) == "Factory, Logistics"
  expect labels(chart.path_to(:team(:test_lab))) == "Company, Technology, Hardware, Test lab"
}

test "a group's teams are shared out among the groups inside it" (changes: List<Change>) {
  var chart = Chart.first()
  for change in changes { chart = chart.after(change) }
  for group in all_groups {
    if group is :team(_) { continue }
    shared = chart.groups_inside(group).flat_map(inner => chart.teams_in(inner))
    expect shared.sorted_by(team => Int(team)) == chart.teams_in(group)
  }
}
