// What the performer sets, and every booking has to fit.
import time { Date }

// Nights are numbered, so that the days between two shows are a subtraction.
pub type Night = time.DayNumber

pub type DailyMinutes = Int
  where 30 <= it <= 720 and it % 30 == 0, "Choose from half an hour to 12 hours, in half hours."

pub type RunLimit = Int where 1 <= it <= 30, "Choose from 1 to 30 shows."

pub const max_nights = 366

// She sets off on the morning of `leaves`, and sleeps at home again on `returns`.
pub data Terms {
  leaves: Night,
  returns: Night,
  daily_minutes: DailyMinutes,
  shows_in_a_row: RunLimit,
} where leaves < returns <= leaves + max_nights

pub fn date_of(night: Night) -> Date { Date.from_day_number(night) }
