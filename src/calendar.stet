// Days and weeks in Mexico, whose clocks run from UTC-5 in Cancún to UTC-8 in Tijuana's winter.
import time { Date }

// A week runs from Monday to Sunday, and is named by its Monday.
pub type Week = Date where it.weekday() == 1

// Returns whether it's that day, or a later one, anywhere in the country.
pub fn has_begun(day: Date, now: Moment) -> Bool { day <= time.date(now - 5h) }

// Returns whether the week's Sunday is over everywhere in the country.
pub fn has_ended(week: Week, now: Moment) -> Bool {
  time.days_between(week, time.date(now - 8h)) >= 7
}

test "a day begins at midnight in Cancún" {
  day = Date.of(2027, 3, 1) else panic("that's a date")
  expect not has_begun(day, day.start_of_day() + 5h - 1ms)
  expect has_begun(day, day.start_of_day() + 5h)
}

test "a week ends at midnight in Tijuana" {
  week = Week(Date.of(2027, 3, 1) else panic("that's a date"))
  expect not has_ended(week, week.start_of_day() + 24h * 7 + 8h - 1ms)
  expect has_ended(week, week.start_of_day() + 24h * 7 + 8h)
}
