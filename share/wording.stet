// How dates and driving times are written, on the page and in what the server says.
import time { Date }
import zone

// As in "Mon 8 Mar".
pub fn day(date: Date) -> Text { zone.format("%a %-d %b", date.start_of_day()) }

// As in "Monday 8 March 2027".
pub fn full_day(date: Date) -> Text { zone.format("%A %-d %B %Y", date.start_of_day()) }

pub fn month(date: Date) -> Text { zone.format("%b", date.start_of_day()) }

pub fn span(first: Date, last: Date) -> Text { "{day(first)} to {day(last)} {last.year}" }

pub fn duration(minutes: Int) -> Text {
  match (minutes / 60, minutes % 60) {
    (0, rest) => "{rest}m"
    (hours, 0) => "{hours}h"
    (hours, rest) => "{hours}h {rest}m"
  }
}

expect duration(45) == "45m" and duration(120) == "2h" and duration(135) == "2h 15m"
expect day(Date { year: 2027, month: 3, day: 8 }) == "Mon 8 Mar"
expect full_day(Date { year: 2027, month: 3, day: 8 }) == "Monday 8 March 2027"
