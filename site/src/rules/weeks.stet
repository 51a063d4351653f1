// The nursery works in calendar weeks, from Monday to Sunday. They're numbered from the first week
// of 1970, so a batch keeps its week whatever happens to the season's dates.
import time { Date }

pub const first_year = 2000
pub const last_year = 2200

// This reaches well past both of those years, so a week near any season has a date.
pub type Week = Int where 0 <= it <= 20_000

pub fn is_supported(date: Date) -> Bool { first_year <= date.year <= last_year }

// January 1, 1970 was a Thursday, three days into its week.
pub fn containing(date: Date) -> Int {
  // The date is as many days into its week as it is after Monday.
  claim date.day_number() - (result * 7 - 3) == date.weekday() - 1

  (Int(date.day_number()) + 3).floor_div(7)
}

pub fn monday(week: Int) -> Date { Date.from_day_number(week * 7 - 3) }

test "a week runs from Monday to Sunday" (date: Date) {
  if is_supported(date) { expect monday(containing(date)) == date.monday() }
}

test "each week has its own Monday" (week: Week) {
  expect monday(week).weekday() == 1 and containing(monday(week)) == week
}
