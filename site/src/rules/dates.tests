import time { Date }

pub fn day(text: Str) -> Date { Date.parse(text) else panic("a test's dates are valid") }

pub fn shifted(date: Date, days: Int) -> Date {
  date.plus_days(days) else panic("a test's dates are far from the calendar's ends")
}
