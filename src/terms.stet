// What the performer sets, and every booking has to fit.
import time { Date }

// Nights are numbered, so that the days between two shows are a subtraction.
pub type Night = Int

// A place is home, or else a hall's number within its tour.
pub type Place = Int

pub const home: Place = 0

pub type Minutes = Int where 1 <= it <= 6_000, "Enter the minutes, from 1 to 6,000."

pub type DailyMinutes = Int
  where 30 <= it <= 720 and it % 10 == 0,
    "Choose from half an hour to 12 hours, in tens of minutes."

pub type RunLimit = Int where 1 <= it <= 30, "Choose from 1 to 30 shows."

pub const max_nights = 366

// She sets off on the morning of `leaves`, and sleeps at home again on `returns`.
pub data Terms {
  leaves: time.DayNumber,
  returns: time.DayNumber,
  daily_minutes: DailyMinutes,
  shows_in_a_row: RunLimit,
  nights_off: Set<Night> = Set(),
  drives: Map<(Place, Place), Minutes> = Map(),  // by `road`
} where leaves < returns <= leaves + max_nights

pub fn date_of(night: Night) -> Date { Date.from_day_number(night) }

// Each night that could have a show.
pub fn Terms.nights(self) -> List<Night> { List.filled_by(@returns - @leaves, i => @leaves + i) }

// A drive takes as long in both directions, so they share a key.
fn road(a: Place, b: Place) -> (Place, Place) { (min(a, b), max(a, b)) }

// Returns none if the performer hasn't said how long it takes.
pub fn Terms.drive(self, from: Place, to: Place) -> Minutes? { @drives.get(road(from, to)) }

pub fn Terms.set_drive(edit self, from: Place, to: Place, minutes: Minutes?) {
  claim @drive(from, to) == minutes and @drive(to, from) == minutes
  claim every a: Place {
    every b: Place {
      (a, b) == (from, to) or (a, b) == (to, from) or @drive(a, b) == (old self).drive(a, b)
    }
  }

  match minutes {
    some(known) => @drives[road(from, to)] = known
    none => _ = @drives.swap_remove(road(from, to))
  }
}
