// A company that's small enough to count by hand.
import ./history { History }
import ./person { Person }

// Support moves from Customers to Commercial on day 50, and Brand merges into Marketing on day 80.
pub fn history() -> History {
  var made = History()
  expect made.reorganize(50, :reparent(:support, :commercial))
  expect made.reorganize(80, :merge(:brand, :marketing))
  made
}

pub fn people() -> List<Person> {
  // Ada moves inside Sales, then to Marketing, and then out of Commercial.
  var ada = Person.hire(0, "Ada", :retail, -400)
  expect ada.move_to(:telesales, 10) and ada.move_to(:events, 20) and ada.move_to(:web, 31)

  // Ben leaves Support before it changes parents, and Cam stays through that.
  var ben = Person.hire(1, "Ben", :call_center, -10)
  expect ben.leave(:resigned, 41)
  cam = Person.hire(2, "Cam", :live_chat, -100)

  // Dee is hired into Brand, and leaves after the merger.
  var dee = Person.hire(3, "Dee", :press, 60)
  expect dee.leave(:dismissed, 90)
  [ada, ben, cam, dee]
}

// A second history, in which Support goes to Commercial on day 10, and on to Operations on day 20.
pub fn support_moves_twice() -> History {
  var history = History()
  expect history.reorganize(10, :reparent(:support, :commercial))
  expect history.reorganize(20, :reparent(:support, :operations))
  history
}
