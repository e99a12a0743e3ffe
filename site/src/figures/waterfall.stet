// Lays a bridge out as a waterfall, in which each bar begins where the one before it ended.
import ../rules/bridge { Bridge }
import ../rules/crossing { Flow }

pub data Step { key flow: Flow, before: Int, after: Int }

// Nobody ages in or out unless a length of service is selected, so those steps are optional.
pub fn steps(bridge: Bridge, with_aging: Bool) -> List<Step> {
  var made = List<Step>(), level = bridge.start
  for flow in Flow.all {
    if not with_aging and flow is :aged_in | :aged_out { continue }
    after = level + flow.sign * bridge.count(flow)
    made.push(Step { flow, before: level, after })
    level = after
  }

  made
}
