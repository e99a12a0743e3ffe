// The one thing that's most worth saying about a selection.
import ../rules/bridge { Bridge, is_bridge_of }
import ../rules/calendar { Period }
import ../rules/chart { shares_out }
import ../rules/group_sums { pooled }
import ../rules/history { History, ParentChange, children_that_keep_their_side_share_it_out }
import ../rules/person { Person }
import ../rules/promises { rows_that_stay_inside_add_up_to_the_total }
import ../rules/reasons { Reasons }
import ../rules/scope { Scope }
import ../rules/units { Group }
import ./bridge_rows { read_the_same }
import ./reason_rows
import ./wording { percent, unmarked }

pub data Part { group: Group, bridge: Bridge, comings_and_goings: List<ParentChange> }

spec fn are_bridges_of(rows: [Part], scope: Scope, people: [Person], period: Period) -> Bool {
  every it in rows {
    is_bridge_of(it.bridge, Scope { ..scope, group: it.group }, people, period)
  }
}

spec fn add_up(rows: [Part], total: Bridge) -> Bool {
  rows.sum(it => it.bridge.start) == total.start
    and rows.sum(it => it.bridge.count(:hire)) == total.count(:hire)
    and rows.sum(it => it.bridge.count(:departure)) == total.count(:departure)
    and rows.sum(it => it.bridge.end) == total.end
}

// Returns a bridge for each group that was directly inside this one at some time in the period.
pub fn parts(scope: Scope, people: [Person], period: Period) -> List<Part> {
  claim result.map(it => it.group) == scope.history.children_during(scope.group, period)
  claim are_bridges_of(result, scope, people, period)
  claim every it in result {
    it.comings_and_goings == scope.history.comings_and_goings(it.group, scope.group, period)
  }

  // Rows that don't add up to the group's own bridge always come with a warning.
  claim if scope.group is not :team(_) and result.all(it => it.comings_and_goings.is_empty()) {
    every total: Bridge {
      if is_bridge_of(total, scope, people, period) { add_up(result, total) }
    }
  }

  inside = scope.history.children_during(scope.group, period)
  found = inside.map(group => {
    Part {
      group,
      bridge: Bridge(Scope { ..scope, group }, people, period),
      comings_and_goings: scope.history.comings_and_goings(group, scope.group, period),
    }
  })

  proof {
    if scope.group is not :team(_) and found.all(it => it.comings_and_goings.is_empty()) {
      prove every day in period.eve..=period.last {
        shares_out(scope.history.chart_on(day), scope.group, inside)
      } by {
        children_that_keep_their_side_share_it_out(scope.history, scope.group, period, inside, day)
      }

      prove every total: Bridge {
        if is_bridge_of(total, scope, people, period) { add_up(found, total) }
      } by {
        their_bridges_add_up(found, total, scope, people, period)
      }
    }
  }

  found
}

proof fn their_bridges_add_up(
  rows: [Part],
  total: Bridge,
  scope: Scope,
  people: [Person],
  period: Period,
) {
  spec groups = rows.map(it => it.group)

  require are_bridges_of(rows, scope, people, period)
  require every day in period.eve..=period.last {
    shares_out(scope.history.chart_on(day), scope.group, groups)
  }

  claim if is_bridge_of(total, scope, people, period) { add_up(rows, total) }

  (eve, last) = (period.eve, period.last)
  rows_that_stay_inside_add_up_to_the_total(scope, groups, :hire, people, eve, last)
  rows_that_stay_inside_add_up_to_the_total(scope, groups, :departure, people, eve, last)
  prove rows.sum(it => it.bridge.start)
    == groups.sum(group => Scope { ..scope, group }.headcount(people, eve))
  prove rows.sum(it => it.bridge.end)
    == groups.sum(group => Scope { ..scope, group }.headcount(people, last))
  prove rows.sum(it => it.bridge.count(:hire)) == pooled(:hire, scope, groups, people, eve, last)
  prove rows.sum(it => it.bridge.count(:departure))
    == pooled(:departure, scope, groups, people, eve, last)
}

// Where the reader might look next.
pub type Lead = group(Group) | restatement

pub data Finding { words: Text, lead: Lead? = none }

pub fn about_company(divisions: [Part]) -> Finding {
  if divisions.max_by(it => overstatement(it.bridge)) is some(part)
      and overstatement(part.bridge) > 0 {
    seems = "The {part.group.label()} division seems to lose {percent(part.bridge.apparent_turnover())} of its people a year"
    rest = if part.bridge.count(:redrawn_out) > 0 { "transfer or are redrawn" } else { "transfer" }
    words = "{seems}, but {percent(part.bridge.turnover())} leave the company. The rest {rest}."
    return Finding { words, lead: Lead.group(part.group) }
  }

  Finding { words: "No division’s turnover is inflated by transfers or redrawing here." }
}

// In tenths of a point.
fn overstatement(bridge: Bridge) -> Int {
  (some(apparent), some(real)) = (bridge.apparent_turnover(), bridge.turnover()) else return 0
  (10.0 * (apparent.percent - real.percent)).to_int_clamped()
}

// The company's headline while a reason is unticked, when it's no longer true that the rest
// transfer.
pub fn about_ticked_reasons(divisions: [Part], ticked: Reasons) -> Finding {
  these = if ticked.list().size == 1 { "that reason" } else { "those reasons" }
  if divisions.all(it => it.bridge.count(:departure) == 0) {
    return Finding { words: "Nobody in this selection left for {these}." }
  }

  // Someone who leaves on the first of the selected days adds no person-days.
  part = highest_turnover(divisions)
    else return Finding { words: "No division has a turnover rate for this selection." }
  words = "The {part.group.label()} division has the highest turnover for {these}, at {percent(part.bridge.turnover())}."
  Finding { words, lead: Lead.group(part.group) }
}

fn highest_turnover(divisions: [Part]) -> Part? {
  rated = divisions.filter(it => it.bridge.person_days > 0)
  rated.first_where(part => not rated.any(other => other.is_ahead_of(part)))
}

// The rates are compared as fractions, so nothing is rounded.
fn Part.is_ahead_of(self, other: Part) -> Bool {
  mine = @bridge.count(:departure) * other.bridge.person_days
  theirs = other.bridge.count(:departure) * @bridge.person_days
  mine > theirs or (mine == theirs and @group.label() < other.group.label())
}

pub fn about_group(
  group: Group,
  history: History,
  then: Bridge,
  today: Bridge,
  by_reason: [reason_rows.Row],
) -> Finding {
  name = group.label()
  for reorg in history.reorgs {
    if reorg.change is :merge(closed, into) and group == :department(closed) {
      words = "{name} closed on {calendar.day_label(reorg.day)}. Today’s chart gives all of its past to {into.label}."
      return Finding { words, lead: Lead.group(:department(into)) }
    }
  }

  if read_the_same(then, today) and by_reason.all(row => row.reads_the_same()) {
    return Finding { words: "{name} reads the same on both charts for this selection." }
  }

  (was, now) = (percent(then.turnover()), percent(today.turnover()))
  contrast = match (then.turnover(), today.turnover()) {
    (none, some(_)) =>
      "{name} had nobody to count then, but has turnover of {now} on today’s chart."
    (some(_), none) => "{name} had turnover of {was}, but has nobody to count on today’s chart."
    _ if unmarked(was) == unmarked(now) =>
      "{name} has the same turnover on both charts, but other figures differ."
    else => "Turnover in {name} is {was} as it was, and {now} on today’s chart."
  }

  Finding { words: "{contrast} The difference comes only from redrawing.", lead: Lead.restatement }
}
