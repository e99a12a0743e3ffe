// Lays a bridge out as a waterfall, in which each bar begins where the one before it ended.
import ../rules/bridge { Bridge }
import ../rules/crossing { Flow }

pub data Step { key flow: Flow, before: Int, after: Int }

// Whether each bar is as long as its line of the bridge, and begins where the last one ended.
spec fn are_joined(made: [Step], bridge: Bridge, flows: [Flow]) -> Bool {
  every at, step in made {
    flows.get(at) == step.flow
      and step.after - step.before == step.flow.sign * bridge.count(step.flow)
      and step.before == if at == 0 { bridge.start } else { made[at - 1].after }
  }
}

spec fn covers(flows: [Flow], bridge: Bridge) -> Bool {
  every flow in Flow.all {
    bridge.count(flow) == 0 or flows.count(it => it == flow) == 1
  }
}

pub fn steps(bridge: Bridge, flows: [Flow]) -> List<Step> {
  claim result.size == flows.size and are_joined(result, bridge, flows)

  // The bars come down to the ending headcount, as long as no line that's left out has anyone on
  // it.
  claim if covers(flows, bridge) and result.last() is some(step) { step.after == bridge.end }

  var made = List<Step>(), level = bridge.start
  for flow in flows {
    invariant level == (made.last()?.after else bridge.start)

    after = level + flow.sign * bridge.count(flow)
    made.push(Step { flow, before: level, after })
    level = after
  }

  proof sum_by_flow(bridge, flows)
  prove if covers(flows, bridge) { level == bridge.end } by {
    sum_same(
      Flow.all,
      flow => flow.sign * bridge.count(flow) * flows.count(it => it == flow),
      flow => flow.sign * bridge.count(flow),
    )
  }

  made
}

proof fn sum_by_flow(bridge: Bridge, flows: [Flow]) {
  claim flows.sum(it => it.sign * bridge.count(it))
    == Flow.all.sum(flow => flow.sign * bridge.count(flow) * flows.count(it => it == flow))
}
