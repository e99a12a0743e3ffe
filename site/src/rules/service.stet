// Length of service, which is the number of days since someone was hired.

// `below` is none if there's no upper limit.
pub data Service { least: Int = 0, below: Int? = none }

pub fn Service.has(self, days: Int) -> Bool {
  @least <= days and not (@below is some(below) and below <= days)
}

// Each band begins at `least` days, and ends where the next begins.
pub table Band | label: Str | least: Int | start: Str {
  first_months | "<6m"      | 0          | "0"
  first_year   | "6–12m"    | 183        | "6 months"
  second_year  | "1–2y"     | 365        | "1 year"
  third_year   | "2–3y"     | 730        | "2 years"
  established  | "3–5y"     | 1096       | "3 years"
  senior       | "5–10y"    | 1826       | "5 years"
  veteran      | "10y+"     | 3652       | "10 years"
}

// Returns the service that's covered by the bands at these positions, and those between them.
pub fn bands(first: Int, last: Int) -> Service {
  require 0 <= first <= last < Band.all.size

  // A length of service is in the last band that it has reached.
  claim every days: Int {
    result.has(days) == (first < Band.all.count(band => band.least <= days) <= last + 1)
  }

  Service { least: Band.all[first].least, below: Band.all.get(last + 1)?.least }
}

pub fn bands_label(first: Int, last: Int) -> Text {
  start = Band.all[first].start
  next = Band.all.get(last + 1)
    else return if first == 0 { "any length" } else { "{start} or more" }
  if first == 0 { "under {next.start}" } else { "{start} to {next.start}" }
}

expect [182, 183, 729, 730].map(days => bands(1, 2).has(days)) == [false, true, true, false]
expect bands(0, 6) == Service {} and bands_label(0, 6) == "any length"
expect bands_label(0, 1) == "under 1 year" and bands_label(5, 6) == "5 years or more"
expect bands_label(1, 2) == "6 months to 2 years"
