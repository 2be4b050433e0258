// A made-up tour, for a performer who wants to look around before she enters her own.
import time
import server/backend { Tx, User }
import server/private_rows { Private }
import ./access
import ./halls
import ./state { State, Title, sample_title }
import ./terms { Minutes, Terms, date_of }
import ./tours { Details }
import ./zones { ZoneName }

// `east` and `north` are minutes from home, on roads that run along a grid.
table Village | title: Title             | east: Int | north: Int {
  aldbeck     | "Aldbeck Institute"      | 35        | 20
  birkrigg    | "Birkrigg Memorial Hall" | 60        | 65
  coldwath    | "Coldwath Reading Room"  | 20        | 110
  dunnerby    | "Dunnerby Village Hall"  | 110       | 95
  ellerfoot   | "Ellerfoot Old School"   | 95        | 170
  fellgarth   | "Fellgarth Jubilee Hall" | 150       | 215
  gullhaven   | "Gullhaven Boathouse"    | 190       | 280
  hazelmoor   | "Hazelmoor Parish Room"  | 75        | 130
}

const notes = """
  An hour of sea stories and songs, for ages eight and up.

  I need a space of four metres by three, and one socket. I'll arrive by five for a half past seven start.
  """

export mutation load(user: User, edit db: State, edit tx: Tx, time_zone: ZoneName) -> Text {
  leaves = time.date(tx.now).monday().day_number() + 28
  details = Details {
    title: sample_title,
    leaves: date_of(leaves),
    returns: date_of(leaves + 21),
    time_zone,
    daily_minutes: 120,
    notes,
  }

  tour_id = tours.create(user, edit db, edit tx, details)
  var tour = access.own_tour(db, user, tour_id)
  for village in Village.all {
    hall = halls.add_to(edit tour, village.title)
    db.link_codes.put((tour_id, hall), Private(user.id, tx.new_id()))
  }

  add_drives(edit tour.terms)
  db.tours.put(tour_id, tour)
  tour_id
}

// Home is place 0, and the halls are numbered from 1 in the order that they were added.
fn add_drives(edit terms: Terms) {
  spots = [(0, 0)] + Village.all.map(village => (village.east, village.north))
  for from, here in spots {
    for to, there in spots[..from] {
      terms.set_drive(from, to, Minutes.of((here.0 - there.0).abs() + (here.1 - there.1).abs()))
    }
  }
}
