// Days are in UTC, and weeks begin on Monday.
import error
import time { Date }

// A mistyped year would otherwise give a title centuries of history.
const earliest = Date { year: 2000, month: 1, day: 3 }

// Weeks are numbered from the earliest.
pub type Week = Int

pub fn today() -> Date { time.date(Clock.now()) }

pub fn require_past(day: Date) {
  error.check(earliest <= day <= today(), "the day must be from 2000-01-03 to today")
}

pub fn require_finished_week(monday: Date) {
  error.check(monday == monday.monday(), "a week is named by its Monday")
  error.check(earliest <= monday < today().monday(), "the week must be over, and in 2000 or later")
}
