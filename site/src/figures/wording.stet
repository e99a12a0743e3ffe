// How numbers are written.
import ../rules/rate { Rate }

pub fn signed(count: Int) -> Text {
  sign = if count > 0 { "+" } else if count < 0 { "−" } else { "" }
  "{sign}{count.abs().with_commas()}"
}

pub fn percent(rate: Rate?) -> Text {
  known = rate else return "–"
  "{known.percent.to_fixed(1)}%"
}

// A difference between two percentages.
pub fn points(difference: F64) -> Text {
  if difference == 0.0 { return "0" }
  "{if difference > 0.0 { "+" } else { "−" }}{difference.abs().to_fixed(1)} pts"
}

pub fn people(count: Int) -> Text { count.with_noun("person", "people") }

expect [1200, 0, -3].map(signed) == ["+1,200", "0", "−3"]
expect percent(Rate { percent: 12.34, person_days: 9000 }) == "12.3%" and percent(none) == "–"
expect people(1) == "1 person" and people(1200) == "1,200 people"
