test "a person is in their new team on the day of a move, and gone on the day of their exit" {
  var ada = Person.hire(0, "Ada", :web, 10)
  expect ada.move_to(:cloud, 20) and ada.leave(:resigned, 30)
  teams = [9, 10, 19, 20, 29, 30].map(day => ada.team_on(day)?.label else "-")
  expect teams == ["-", "Web", "Web", "Cloud", "Cloud", "-"]
}

test "a move is refused if it's backdated, a second in one day, or to the same team" {
  var ada = Person.hire(0, "Ada", :web, 10)
  expect not ada.move_to(:cloud, each(9, 10))
  expect not ada.move_to(:web, 11)
  expect ada.move_to(:cloud, 11) and not ada.move_to(:mobile, 11)
}

test "someone who has left can't move or leave again" {
  var ada = Person.hire(0, "Ada", :web, 10)
  expect not ada.leave(:resigned, 10) and ada.leave(:retired, 11)
  expect not ada.move_to(:cloud, 12) and not ada.leave(:resigned, 12)
  expect ada.reason_for_leaving == :retired
}
