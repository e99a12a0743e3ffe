// The one thing that's most worth saying about a selection.
import ../rules/bridge { Bridge }
import ../rules/calendar
import ../rules/crossing { Flow }
import ../rules/groups_inside { GroupInside }
import ../rules/history { History }
import ../rules/reasons { Reasons }
import ../rules/units { Group }
import ./phrase { Phrase }
import ./reason_rows

// Where the reader might look next.
pub type Lead = group(Group) | restatement

pub data Finding { phrases: List<Phrase>, lead: Lead? = none }

fn Finding.saying(words: Str, lead: Lead? = none) -> Finding {
  Finding { phrases: [:words(words)], lead }
}

pub fn about_company(divisions: [GroupInside]) -> Finding {
  if divisions.max_by(it => overstatement(it.bridge)) is some(worst)
      and overstatement(worst.bridge) > 0 {
    rest = if worst.bridge.count(:redrawn_out) > 0 { "transfer or are redrawn" } else { "transfer" }
    phrases: List<Phrase> = [
      :words("The {worst.group.label()} division seems to lose "),
      :rate(worst.bridge.apparent_turnover()),
      :words(" of its people a year, but "),
      :rate(worst.bridge.turnover()),
      :words(" leave the company. The rest {rest}."),
    ]
    return Finding { phrases, lead: Lead.group(worst.group) }
  }

  Finding.saying("No division’s turnover is inflated by transfers or redrawing here.")
}

// In tenths of a point.
fn overstatement(bridge: Bridge) -> Int {
  (some(apparent), some(real)) = (bridge.apparent_turnover(), bridge.turnover()) else return 0
  (10.0 * (apparent.percent - real.percent)).to_int_clamped()
}

// The company's headline while a reason is unticked, when it's no longer true that the rest
// transfer.
pub fn about_ticked_reasons(divisions: [GroupInside], ticked: Reasons) -> Finding {
  these = if ticked.list().size == 1 { "that reason" } else { "those reasons" }
  if divisions.all(it => it.bridge.count(:departure) == 0) {
    return Finding.saying("Nobody in this selection left for {these}.")
  }

  // Someone who leaves on the first of the selected days adds no person-days.
  division = highest_turnover(divisions)
    else return Finding.saying("No division has a turnover rate for this selection.")
  phrases: List<Phrase> = [
    :words("The {division.group.label()} division has the highest turnover for {these}, at "),
    :rate(division.bridge.turnover()),
    :words("."),
  ]
  Finding { phrases, lead: Lead.group(division.group) }
}

fn highest_turnover(divisions: [GroupInside]) -> GroupInside? {
  rated = divisions.filter(it => it.bridge.person_days > 0)
  rated.first_where(division => not rated.any(other => is_ahead_of(other, division)))
}

// The rates are compared as fractions, so nothing is rounded.
fn is_ahead_of(one: GroupInside, other: GroupInside) -> Bool {
  mine = one.bridge.count(:departure) * other.bridge.person_days
  theirs = other.bridge.count(:departure) * one.bridge.person_days
  mine > theirs or (mine == theirs and one.group.label() < other.group.label())
}

pub fn about_group(
  group: Group,
  history: History,
  then: Bridge,
  today: Bridge,
  by_reason: [reason_rows.Row],
) -> Finding {
  name = group.label()
  for reorg in history.reorgs {
    if reorg.change is :merge(closed, into) and group == :department(closed) {
      words = "{name} closed on {calendar.day_label(reorg.day)}. Today’s chart gives all of its past to {into.label}."
      return Finding.saying(words, lead: Lead.group(:department(into)))
    }
  }

  if charts_agree(then, today, by_reason) {
    return Finding.saying("{name} reads the same on both charts for this selection.")
  }

  (was, now) = (Phrase.rate(then.turnover()), Phrase.rate(today.turnover()))
  var phrases: List<Phrase> = match (then.turnover(), today.turnover()) {
    (none, some(_)) => [
      :words("{name} had nobody to count then, but has turnover of "),
      now,
      :words(" on today’s chart."),
    ]
    (some(_), none) => [
      :words("{name} had turnover of "),
      was,
      :words(", but has nobody to count on today’s chart."),
    ]
    _ if was.reads_the_same(now) => [
      :words("{name} has the same turnover on both charts, but other figures differ."),
    ]
    else => [
      :words("Turnover in {name} is "),
      was,
      :words(" as it was, and "),
      now,
      :words(" on today’s chart."),
    ]
  }

  phrases.push(:words(" The difference comes only from redrawing."))
  Finding { phrases, lead: Lead.restatement }
}

// Whether both rows of the table of redrawing have the same figures, and so have both sides of "Why
// people left". Their person-days may still differ, since those only show through rounded rates.
fn charts_agree(then: Bridge, today: Bridge, by_reason: [reason_rows.Row]) -> Bool {
  rates = by_reason.map(row => (row.rate, row.other_rate))
    + [(then.turnover(), today.turnover()), (then.apparent_turnover(), today.apparent_turnover())]
  then.start == today.start
    and then.end == today.end
    and Flow.all.all(flow => then.count(flow) == today.count(flow))
    and by_reason.all(row => row.count == row.other_count)
    and rates.all(((one, other)) => Phrase.rate(one).reads_the_same(:rate(other)))
}
