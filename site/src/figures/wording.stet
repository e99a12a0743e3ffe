// How counts and reasons are written. Rates are in phrase.stet.
import ../rules/calendar
import ../rules/groups_inside { ParentChange }
import ../rules/person { Reason }
import ../rules/reasons { Reasons }
import ../rules/units { Group }

pub fn signed(count: Int) -> Text {
  sign = if count > 0 { "+" } else if count < 0 { "−" } else { "" }
  "{sign}{count.abs().with_commas()}"
}

pub fn people(count: Int) -> Text { count.with_noun("person", "people") }

// Tells a change of parent from the side of `group`, which is the old parent or the new one.
pub fn coming_or_going(change: ParentChange, group: Group) -> Text {
  day = calendar.day_label(change.day)
  if change.to == group {
    "Came from {change.from.label()} on {day}"
  } else {
    "Moved to {change.to.label()} on {day}"
  }
}

table verb(reason: Reason) -> Str {
  :resigned  => "resigned"
  :dismissed => "were dismissed"
  :laid_off  => "were laid off"
  :retired   => "retired"
}

// As in "people who resigned or retired".
pub fn people_who(ticked: Reasons) -> Text {
  var verbs = ticked.list().map(reason => Text(verb(reason)))
  last = verbs.pop() else panic("a reason is always ticked")
  if verbs.is_empty() { "people who {last}" } else { "people who {verbs.join(", ")} or {last}" }
}

expect [1200, 0, -3].map(signed) == ["+1,200", "0", "−3"]
expect people(1) == "1 person" and people(1200) == "1,200 people"
