import ./reasons { Reasons, all_reasons }
import ./small_company
import ./units { Group }

fn bridge_of(group: Group) -> Bridge {
  scope = Scope { history: small_company.history(), group }
  Bridge(scope, small_company.people(), Period { eve: 0, last: 100 })
}

test "a division's bridge, counted by hand" {
  bridge = bridge_of(:division(:commercial))
  expect (bridge.start, bridge.end) == (1, 1)
  expect Flow.all.map(flow => bridge.count(flow)) == [1, 0, 1, 0, 1, 0, 1, 0, 0]

  // Ada is there on days 1 to 30, Cam on 50 to 100, and Dee on 60 to 89.
  expect bridge.person_days == 30 + 51 + 30
  expect bridge.turnover()?.percent.to_fixed(1) == "329.1"
  expect bridge.apparent_turnover()?.percent.to_fixed(1) == "658.1"
}

test "an exit for an unticked reason is in apparent turnover, but not in turnover" {
  scope = Scope {
    history: small_company.history(),
    group: :division(:commercial),
    reasons: Reasons { ..all_reasons, dismissed: false },
  }

  bridge = Bridge(scope, small_company.people(), Period { eve: 0, last: 100 })
  expect (bridge.count(:departure), bridge.count(:other_exit)) == (0, 1)
  expect bridge.turnover()?.percent == 0.0
  expect bridge.apparent_turnover()?.percent.to_fixed(1) == "658.1"
}

test "a department that's closed by a merger has lost nobody" {
  bridge = bridge_of(:department(:brand))
  expect bridge.turnover()?.percent == 0.0 and bridge.apparent_turnover()?.percent == 1826.25
}

test "a group with nobody in it has no turnover" {
  expect bridge_of(:department(:legal)).turnover() is none
}

test "a day is counted for those who join on it, and not for those who leave" {
  expect bridge_of(:team(:web)).person_days == 70
  expect bridge_of(:team(:call_center)).person_days == 40
}
