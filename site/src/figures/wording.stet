// How counts, places and reasons are written. Rates are in phrase.stet.
import ../rules/calendar { Day }
import ../rules/groups_inside { ParentChange }
import ../rules/history { History }
import ../rules/person { Person, Reason }
import ../rules/reasons { Reasons }
import ../rules/units { Group, Team }

pub fn signed(count: Int) -> Text {
  sign = if count > 0 { "+" } else if count < 0 { "−" } else { "" }
  "{sign}{count.abs().with_commas()}"
}

pub fn people(count: Int) -> Text { count.with_noun("person", "people") }

// As in "Commercial › Sales › Retail".
pub fn place(history: History, team: Team, day: Day) -> Text {
  history.chart_on(day).path_to(:team(team))[1..].map(group => group.label()).join(" › ")
}

// Tells a change of parent from the side of `group`, which is the old parent or the new one.
pub fn coming_or_going(change: ParentChange, group: Group) -> Text {
  day = calendar.day_label(change.day)
  if change.to == group {
    "Came from {change.from.label()} on {day}"
  } else {
    "Moved to {change.to.label()} on {day}"
  }
}

pub fn exit_label(leaver: Person) -> Text {
  leaver.reason_for_leaving?.label else panic("everyone who has left has a reason")
}

table verb(reason: Reason) -> Str {
  :resigned  => "resigned"
  :dismissed => "were dismissed"
  :laid_off  => "were laid off"
  :retired   => "retired"
}

// As in "people who resigned or retired".
pub fn people_who(ticked: Reasons) -> Text {
  var verbs = ticked.list().map(reason => Text(verb(reason)))
  last = verbs.pop() else panic("a reason is always ticked")
  if verbs.is_empty() { "people who {last}" } else { "people who {verbs.join(", ")} or {last}" }
}

expect [1200, 0, -3].map(signed) == ["+1,200", "0", "−3"]
expect people(1) == "1 person" and people(1200) == "1,200 people"
