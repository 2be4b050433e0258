// The halls, dates and limits that most tests use, as plain values. scenery.tests puts them on a
// server.
import time { Date }
import ./route { Shows }
import ./terms { Night, Place, Terms, home }
import ./tours { Details }

pub const ash: Place = 1
pub const birch: Place = 2
pub const cove: Place = 3
pub const dale: Place = 4

// She leaves on the 8th and is back on the 18th, with two hours a day and two shows in a row. Cove
// is a long way from everywhere, and nobody has said how far it is from Dale.
pub fn valley() -> Terms {
  var terms = Terms { leaves: 8, returns: 18, daily_minutes: 120, shows_in_a_row: 2 }
  terms.set_drive(home, ash, 60)
  terms.set_drive(home, birch, 120)
  terms.set_drive(home, cove, 300)
  terms.set_drive(home, dale, 90)
  terms.set_drive(ash, birch, 120)
  terms.set_drive(ash, cove, 241)
  terms.set_drive(ash, dale, 30)
  terms.set_drive(birch, cove, 100)
  terms.set_drive(birch, dale, 45)
  terms
}

pub fn shows_of(pairs: [(Night, Place)]) -> Shows { Map.of(pairs, pair => pair) }

// A scene starts on Monday 1 March.
pub fn march(day: Int) -> Date { Date.of(2027, 3, day) else panic("March has no such day") }

pub fn spring() -> Details {
  Details {
    title: "Spring",
    leaves: march(8),
    returns: march(18),
    time_zone: "Europe/London",
    daily_minutes: 120,
    shows_in_a_row: 2,
  }
}
