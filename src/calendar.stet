// Days are in UTC, and weeks begin on Monday.
import error
import time { Date }

// A mistyped year would otherwise give a title centuries of history.
pub const earliest = Date { year: 2000, month: 1, day: 3 }

// Weeks are numbered from the earliest.
pub type Week = Int

pub fn today() -> Date { time.date(Clock.now()) }

pub fn week_of(day: Date) -> Week { time.days_between(earliest, day).floor_div(7) }
pub fn this_week() -> Week { week_of(today()) }

pub fn monday_of(week: Week) -> Date {
  earliest.plus_days(7 * week) else panic("weeks are within a few years of today")
}

test "a week runs from Monday to Sunday" {
  day = Date { year: 2027, month: 3, day: each(1..=7) }
  expect monday_of(week_of(day)) == Date { year: 2027, month: 3, day: 1 }
}

pub fn require_past(day: Date) {
  error.check(earliest <= day <= today(), "the day must be from 2000-01-03 to today")
}

pub fn require_finished_week(monday: Date) {
  error.check(monday == monday.monday(), "a week is named by its Monday")
  error.check(earliest <= monday < today().monday(), "the week must be over, and in 2000 or later")
}
