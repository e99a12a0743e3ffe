import ./small_company { support_moves_twice }
import ./units { Division }

fn support_passes_through(division: Division, eve: Day, last: Day) -> List<Day> {
  period = Period { eve, last }
  comings_and_goings(:department(:support), :division(division), support_moves_twice(), period)
    .map(change => change.day)
}

test "a department's comings and goings are those of the period, at this division's edge" {
  expect support_passes_through(:commercial, 9, 20) == [10, 20]
  expect support_passes_through(:commercial, 10, 19).is_empty()
  expect support_passes_through(:customers, 9, 20) == [10]
  expect support_passes_through(:operations, 9, 20) == [20]
}

// No invented company does this, but the rows wouldn't add up if one did.
test "a department that closes in one division and reopens in another has moved" {
  var history = History()
  expect history.reorganize(10, :merge(:brand, :marketing))
  expect history.reorganize(20, :split(:software, :brand, [:web]))
  (brand, commercial) = (Group.department(:brand), Group.division(:commercial))
  expect comings_and_goings(brand, commercial, history, Period { eve: 0, last: 19 }).is_empty()
  expect comings_and_goings(brand, commercial, history, Period { eve: 0, last: 20 })
    == [ParentChange { day: 20, from: commercial, to: :division(:technology) }]
}
