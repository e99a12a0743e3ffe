// The groups directly inside the selected one, which the table "Groups inside" lists: which they
// are, when each came or went, and its bridge.
import ./bridge { Bridge, is_bridge_of }
import ./calendar { Day, Period }
import ./chart { closed_groups_take_no_share, shares_out }
import ./group_sums { pooled }
import ./history { History }
import ./person { Person }
import ./promises { groups_that_stay_inside_add_up_to_the_total }
import ./scope { Scope }
import ./units { Group, all_groups }

// `bridge` covers the whole period, including any time that the group spent under another parent.
pub data GroupInside { group: Group, bridge: Bridge, comings_and_goings: List<ParentChange> }

// `to` is a team's or a department's parent from `day` on.
pub data ParentChange { day: Day, from: Group, to: Group }

spec fn are_bridges_of(
  inside: [GroupInside],
  scope: Scope,
  people: [Person],
  period: Period,
) -> Bool {
  every it in inside {
    is_bridge_of(it.bridge, Scope { ..scope, group: it.group }, people, period)
  }
}

spec fn add_up(inside: [GroupInside], total: Bridge) -> Bool {
  inside.sum(it => it.bridge.start) == total.start
    and inside.sum(it => it.bridge.count(:hire)) == total.count(:hire)
    and inside.sum(it => it.bridge.count(:departure)) == total.count(:departure)
    and inside.sum(it => it.bridge.end) == total.end
}

// Returns a bridge for each group that was directly inside this one at some time in the period.
pub fn during(scope: Scope, people: [Person], period: Period) -> List<GroupInside> {
  claim result.map(it => it.group) == ever_inside(scope.group, scope.history, period)
  claim are_bridges_of(result, scope, people, period)
  claim every it in result {
    it.comings_and_goings == comings_and_goings(it.group, scope.group, scope.history, period)
  }

  // If their bridges don't add up to this group's own, one of them came or went.
  claim if scope.group is not :team(_) and result.all(it => it.comings_and_goings.is_empty()) {
    every total: Bridge {
      if is_bridge_of(total, scope, people, period) { add_up(result, total) }
    }
  }

  groups = ever_inside(scope.group, scope.history, period)
  inside = groups.map(group => {
    GroupInside {
      group,
      bridge: Bridge(Scope { ..scope, group }, people, period),
      comings_and_goings: comings_and_goings(group, scope.group, scope.history, period),
    }
  })

  proof {
    if scope.group is not :team(_) and inside.all(it => it.comings_and_goings.is_empty()) {
      prove every day in period.eve..=period.last {
        shares_out(scope.history.chart_on(day), scope.group, groups)
      } by {
        groups_that_keep_their_side_share_it_out(scope.history, scope.group, period, groups, day)
      }

      prove every total: Bridge {
        if is_bridge_of(total, scope, people, period) { add_up(inside, total) }
      } by {
        their_bridges_add_up(inside, total, scope, people, period)
      }
    }
  }

  inside
}

spec fn is_ever_inside(inner: Group, group: Group, history: History, period: Period) -> Bool {
  any count in history.made_by(period.eve)..=history.made_by(period.last) {
    history.chart_after(count).parent_if_open(inner) == group
  }
}

// Returns the groups that were directly under this one on the period's eve, or on any day of it.
fn ever_inside(group: Group, history: History, period: Period) -> List<Group> {
  claim every day in period.eve..=period.last {
    every inner in history.chart_on(day).groups_inside(group) { result.has(inner) }
  }

  claim result == all_groups.filter(inner => is_ever_inside(inner, group, history, period))

  var found = List<Group>()
  for count in history.made_by(period.eve)..history.made_by(period.last) + 1 {
    invariant every done in history.made_by(period.eve)..count {
      every inner in history.chart_after(done).groups_inside(group) { found.has(inner) }
    }

    invariant every inner in all_groups {
      found.has(inner) == any done in history.made_by(period.eve)..count {
        history.chart_after(done).parent_if_open(inner) == group
      }
    }

    found.append(history.chart_after(count).groups_inside(group))
  }

  proof filter_same(
    all_groups,
    inner => found.has(inner),
    inner => is_ever_inside(inner, group, history, period),
  )
  prove every day in period.eve..=period.last {
    every inner in history.chart_on(day).groups_inside(group) {
      found.has(inner) and all_groups.has(inner)
    }
  } by {
    prove history.made_by(period.eve) <= history.made_by(day) <= history.made_by(period.last)
  }

  all_groups.filter(inner => found.has(inner))
}

// Whether `inner` is under `group` on all of the period's charts that have it, or on none.
spec fn keeps_its_side(inner: Group, group: Group, history: History, period: Period) -> Bool {
  every one in history.made_by(period.eve)..=history.made_by(period.last) {
    every other in history.made_by(period.eve)..=history.made_by(period.last) {
      if history.chart_after(one).parent_if_open(inner) == group
          and history.chart_after(other).parent_if_open(inner) is some(parent) {
        parent == group
      }
    }
  }
}

// Whether `inner` had the old parent earlier in the period, and got the new one on that very day.
spec fn really_happened(
  change: ParentChange,
  inner: Group,
  history: History,
  period: Period,
) -> Bool {
  period.has(change.day)
    and history.chart_on(change.day).parent_if_open(inner) == change.to
    and history.chart_on(change.day - 1).parent_if_open(inner) != change.to
    and any count in history.made_by(period.eve)..history.made_by(change.day) {
      history.chart_after(count).parent_if_open(inner) == change.from
    }
}

// Returns each time in the period that `inner` came under `group` from another parent, or left it
// for one. Opening and closing are neither, unless it closes under one and reopens under another.
fn comings_and_goings(
  inner: Group,
  group: Group,
  history: History,
  period: Period,
) -> List<ParentChange> {
  claim every it in result {
    (it.from == group) != (it.to == group) and really_happened(it, inner, history, period)
  }

  claim if result.is_empty() { keeps_its_side(inner, group, history, period) }

  (first, last) = (history.made_by(period.eve), history.made_by(period.last))
  var found = List<ParentChange>(), latest = history.chart_after(first).parent_if_open(inner)
  for at in first..last {
    invariant if history.chart_after(at).parent_if_open(inner) is some(parent) { latest == parent }
    invariant any count in first..=at { history.chart_after(count).parent_if_open(inner) == latest }
    invariant every it in found {
      (it.from == group) != (it.to == group) and really_happened(it, inner, history, period)
    }

    invariant every count in first..=at {
      if found.is_empty() and history.chart_after(count).parent_if_open(inner) is some(parent) {
        latest is not none and (parent == group) == (latest == group)
      }
    }

    to = history.reorgs[at].chart.parent_if_open(inner) else continue
    if latest is some(from) and (from == group) != (to == group) {
      change = ParentChange { day: history.reorgs[at].day, from, to }
      found.push(change)
    }

    latest = to
  }

  found
}

proof fn groups_that_keep_their_side_share_it_out(
  history: History,
  group: Group,
  period: Period,
  groups: [Group],
  day: Day,
) {
  require group is not :team(_) and period.eve <= day <= period.last
  require groups == all_groups.filter(inner => is_ever_inside(inner, group, history, period))
  require every inner in groups { keeps_its_side(inner, group, history, period) }
  claim shares_out(history.chart_on(day), group, groups)

  count = history.made_by(day)
  prove history.made_by(period.eve) <= count <= history.made_by(period.last)
  prove every inner in all_groups {
    if history.chart_after(count).parent_if_open(inner) is some(parent) {
      groups.has(inner) == (parent == group)
    }
  } by {
    prove groups.has(inner) == is_ever_inside(inner, group, history, period)
    if history.chart_after(count).parent_if_open(inner) == group {
      prove is_ever_inside(inner, group, history, period)
    }
  }

  filter_same(
    all_groups,
    inner => groups.has(inner),
    inner => is_ever_inside(inner, group, history, period),
  )
  closed_groups_take_no_share(history.chart_after(count), group, groups)
}

proof fn their_bridges_add_up(
  inside: [GroupInside],
  total: Bridge,
  scope: Scope,
  people: [Person],
  period: Period,
) {
  spec groups = inside.map(it => it.group)

  require are_bridges_of(inside, scope, people, period)
  require every day in period.eve..=period.last {
    shares_out(scope.history.chart_on(day), scope.group, groups)
  }

  claim if is_bridge_of(total, scope, people, period) { add_up(inside, total) }

  (eve, last) = (period.eve, period.last)
  groups_that_stay_inside_add_up_to_the_total(scope, groups, :hire, people, eve, last)
  groups_that_stay_inside_add_up_to_the_total(scope, groups, :departure, people, eve, last)
  prove inside.sum(it => it.bridge.start)
    == groups.sum(group => Scope { ..scope, group }.headcount(people, eve))
  prove inside.sum(it => it.bridge.end)
    == groups.sum(group => Scope { ..scope, group }.headcount(people, last))
  prove inside.sum(it => it.bridge.count(:hire)) == pooled(:hire, scope, groups, people, eve, last)
  prove inside.sum(it => it.bridge.count(:departure))
    == pooled(:departure, scope, groups, people, eve, last)
}
