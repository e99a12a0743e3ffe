// A yearly rate, which keeps the base that it was worked out from.
import ./calendar

pub data Rate { percent: F64, person_days: Int }

const largest_small_base = 3652

// Returns a count as a yearly percentage of the average headcount, or none if there was nobody.
pub fn yearly_rate(count: Int, person_days: Int) -> Rate? {
  claim (result is none) == (person_days == 0)
  claim if result is some(rate) { rate.person_days == person_days }

  if person_days == 0 { return none }
  Rate { percent: 100.0 * F64(count) * calendar.days_in_year / F64(person_days), person_days }
}

pub fn Rate.has_small_base(self) -> Bool {
  // That's below ten person-years, of 365.25 days each.
  claim result == (100 * @person_days < 10 * 36_525)

  @person_days <= largest_small_base
}

test "a base is small just when one leaver moves the rate by more than ten points" {
  for person_days in 1..10_000 {
    rate = yearly_rate(1, person_days) else panic("there was someone to count")
    expect rate.has_small_base() == (rate.percent > 10.0)
  }
}
