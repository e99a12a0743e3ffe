// How numbers and reasons are written.
import ../rules/calendar
import ../rules/groups_inside { ParentChange }
import ../rules/person { Reason }
import ../rules/rate { Rate }
import ../rules/reasons { Reasons }
import ../rules/units { Group }

pub fn signed(count: Int) -> Text {
  sign = if count > 0 { "+" } else if count < 0 { "−" } else { "" }
  "{sign}{count.abs().with_commas()}"
}

pub const small_base_mark = "†"

// Every rate is written here, so none can be shown without its mark.
pub fn percent(shown: Rate?) -> Text {
  claim result.ends_with(small_base_mark) == (shown is some(it) and it.has_small_base())

  known = shown else return "–"
  number = "{known.percent.to_fixed(1)}%"
  if known.has_small_base() { number + small_base_mark } else { number }
}

pub fn is_marked(text: Str) -> Bool { text.contains(small_base_mark) }

// For a label that only a screen reader gets.
pub fn spoken(text: Str) -> Text { text.replace(small_base_mark, " (small base)") }

// A mark isn't part of its figure, so figures are compared without it.
pub fn unmarked(text: Str) -> Text { text.replace(small_base_mark, "") }

// A difference between two percentages.
pub fn points(difference: F64) -> Text {
  if difference == 0.0 { return "0" }
  "{if difference > 0.0 { "+" } else { "−" }}{difference.abs().to_fixed(1)} pts"
}

pub fn people(count: Int) -> Text { count.with_noun("person", "people") }

// Tells a change of parent from the side of `group`, which is the old parent or the new one.
pub fn coming_or_going(change: ParentChange, group: Group) -> Text {
  day = calendar.day_label(change.day)
  if change.to == group {
    "Came from {change.from.label()} on {day}"
  } else {
    "Moved to {change.to.label()} on {day}"
  }
}

table verb(reason: Reason) -> Str {
  :resigned  => "resigned"
  :dismissed => "were dismissed"
  :laid_off  => "were laid off"
  :retired   => "retired"
}

// As in "people who resigned or retired".
pub fn people_who(ticked: Reasons) -> Text {
  var verbs = ticked.list().map(reason => Text(verb(reason)))
  last = verbs.pop() else panic("a reason is always ticked")
  if verbs.is_empty() { "people who {last}" } else { "people who {verbs.join(", ")} or {last}" }
}

expect [1200, 0, -3].map(signed) == ["+1,200", "0", "−3"]
expect percent(Rate { percent: 12.34, person_days: 3653 }) == "12.3%" and percent(none) == "–"
expect percent(Rate { percent: 12.34, person_days: 3652 }) == "12.3%†"
expect people(1) == "1 person" and people(1200) == "1,200 people"
