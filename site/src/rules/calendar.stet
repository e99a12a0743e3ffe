// The five years that the company's records cover, and the days and months in them.
import time

// Days are counted from 1 January 1970.
pub type Day = time.DayNumber

pub const days_in_year = 365.25
const first_year = 2022
pub const month_count = 60

const month_names: List<Text> = [
  "Jan", "Feb", "Mar", "Apr", "May", "Jun", "Jul", "Aug", "Sep", "Oct", "Nov", "Dec",
]

// A run of whole days. `eve` is the day before the first, when the starting headcount is taken.
pub data Period { eve: Day, last: Day } where eve < last

pub fn Period.has(self, day: Day) -> Bool { @eve < day <= @last }

pub fn Period.days(self) -> Int { @last - @eve }

// Months are counted from the first one in the records.
pub fn first_day_of(month: Int) -> Day {
  require 0 <= month <= month_count
  claim never panics
  claim month_of(result) == month and date_of(result).day == 1

  date = time.Date.of(year_of(month), month.floor_mod(12) + 1, 1) else panic("no such month")
  date.day_number()
}

pub fn months(first: Int, last: Int) -> Period {
  require 0 <= first <= last < month_count
  claim never panics
  claim every day: Day { result.has(day) == (first <= month_of(day) <= last) }

  Period { eve: first_day_of(first) - 1, last: first_day_of(last + 1) - 1 }
}

pub fn year_of(month: Int) -> Int { first_year + month.floor_div(12) }

pub fn month_name(month: Int) -> Text { month_names[month.floor_mod(12)] }

pub fn month_label(month: Int) -> Text { "{month_name(month)} {year_of(month)}" }

pub fn date_of(day: Day) -> time.Date { time.Date.from_day_number(day) }

pub fn month_of(day: Day) -> Int {
  claim date_of(day).year == year_of(result) and date_of(day).month == result.floor_mod(12) + 1

  date = date_of(day)
  (date.year - first_year) * 12 + date.month - 1
}

pub fn day_label(day: Day) -> Text {
  date = date_of(day)
  "{date.day} {month_names[date.month - 1]} {date.year}"
}

expect day_label(months(0, month_count - 1).eve) == "31 Dec 2021"
expect day_label(months(0, month_count - 1).last) == "31 Dec 2026"
expect month_label(25) == "Feb 2024" and months(25, 25).days() == 29
