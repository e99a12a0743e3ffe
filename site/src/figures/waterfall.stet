// Lays a bridge out as a waterfall, in which each bar begins where the one before it ended.
import ../rules/bridge { Bridge }
import ../rules/crossing { Flow }

pub data Step { key flow: Flow, before: Int, after: Int }

pub fn steps(bridge: Bridge, flows: [Flow]) -> List<Step> {
  var made = List<Step>(), level = bridge.start
  for flow in flows {
    after = level + flow.sign * bridge.count(flow)
    made.push(Step { flow, before: level, after })
    level = after
  }

  made
}
