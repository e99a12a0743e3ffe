// The one thing that's most worth saying about a selection.
import ../rules/bridge { Bridge }
import ../rules/calendar
import ../rules/groups_inside { GroupInside }
import ../rules/history { History }
import ../rules/reasons { Reasons }
import ../rules/units { Group }
import ./bridge_rows { read_the_same }
import ./reason_rows
import ./wording { percent, unmarked }

// Where the reader might look next.
pub type Lead = group(Group) | restatement

pub data Finding { words: Text, lead: Lead? = none }

pub fn about_company(divisions: [GroupInside]) -> Finding {
  if divisions.max_by(it => overstatement(it.bridge)) is some(division)
      and overstatement(division.bridge) > 0 {
    seems = "The {division.group.label()} division seems to lose {percent(division.bridge.apparent_turnover())} of its people a year"
    rest = if division.bridge.count(:redrawn_out) > 0 {
      "transfer or are redrawn"
    } else {
      "transfer"
    }

    words = "{seems}, but {percent(division.bridge.turnover())} leave the company. The rest {rest}."
    return Finding { words, lead: Lead.group(division.group) }
  }

  Finding { words: "No division’s turnover is inflated by transfers or redrawing here." }
}

// In tenths of a point.
fn overstatement(bridge: Bridge) -> Int {
  (some(apparent), some(real)) = (bridge.apparent_turnover(), bridge.turnover()) else return 0
  (10.0 * (apparent.percent - real.percent)).to_int_clamped()
}

// The company's headline while a reason is unticked, when it's no longer true that the rest
// transfer.
pub fn about_ticked_reasons(divisions: [GroupInside], ticked: Reasons) -> Finding {
  these = if ticked.list().size == 1 { "that reason" } else { "those reasons" }
  if divisions.all(it => it.bridge.count(:departure) == 0) {
    return Finding { words: "Nobody in this selection left for {these}." }
  }

  // Someone who leaves on the first of the selected days adds no person-days.
  division = highest_turnover(divisions)
    else return Finding { words: "No division has a turnover rate for this selection." }
  words = "The {division.group.label()} division has the highest turnover for {these}, at {percent(division.bridge.turnover())}."
  Finding { words, lead: Lead.group(division.group) }
}

fn highest_turnover(divisions: [GroupInside]) -> GroupInside? {
  rated = divisions.filter(it => it.bridge.person_days > 0)
  rated.first_where(division => not rated.any(other => is_ahead_of(other, division)))
}

// The rates are compared as fractions, so nothing is rounded.
fn is_ahead_of(one: GroupInside, other: GroupInside) -> Bool {
  mine = one.bridge.count(:departure) * other.bridge.person_days
  theirs = other.bridge.count(:departure) * one.bridge.person_days
  mine > theirs or (mine == theirs and one.group.label() < other.group.label())
}

pub fn about_group(
  group: Group,
  history: History,
  then: Bridge,
  today: Bridge,
  by_reason: [reason_rows.Row],
) -> Finding {
  name = group.label()
  for reorg in history.reorgs {
    if reorg.change is :merge(closed, into) and group == :department(closed) {
      words = "{name} closed on {calendar.day_label(reorg.day)}. Today’s chart gives all of its past to {into.label}."
      return Finding { words, lead: Lead.group(:department(into)) }
    }
  }

  if read_the_same(then, today) and by_reason.all(row => row.reads_the_same()) {
    return Finding { words: "{name} reads the same on both charts for this selection." }
  }

  (was, now) = (percent(then.turnover()), percent(today.turnover()))
  contrast = match (then.turnover(), today.turnover()) {
    (none, some(_)) =>
      "{name} had nobody to count then, but has turnover of {now} on today’s chart."
    (some(_), none) => "{name} had turnover of {was}, but has nobody to count on today’s chart."
    _ if unmarked(was) == unmarked(now) =>
      "{name} has the same turnover on both charts, but other figures differ."
    else => "Turnover in {name} is {was} as it was, and {now} on today’s chart."
  }

  Finding { words: "{contrast} The difference comes only from redrawing.", lead: Lead.restatement }
}
