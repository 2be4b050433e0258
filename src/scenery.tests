// The tour that most scenes start from. It has the dates, limits and drives of `fixtures.valley`.
import calls { Edit, ExportCall }
import time { Date }
import server/scenarios { TestClient, checkpoint, move_clock }
import ./account { joined }
import ./asks
import ./choices
import ./drives { Drive }
import ./fixtures { cove, dale, march, spring, valley }
import ./halls
import ./history
import ./holds
import ./shows
import ./tours { Details }
import ./volunteers

pub data Valley { mara: TestClient, id: Text }

pub fn plan_valley(performer: Str = "mara", time_zone: Str = "Europe/London") -> Valley {
  plan_valley_as(joined(performer), time_zone: time_zone)
}

// The same, with the one driving time that the valley leaves out.
pub fn plan_whole_valley(time_zone: Str = "Europe/London") -> Valley {
  tour = plan_valley(time_zone: time_zone)
  tour.set_drive(cove, dale, 250)
  tour
}

pub fn plan_valley_as(mara: TestClient, time_zone: Str = "Europe/London") -> Valley {
  tour = plan_halls(mara, time_zone: time_zone)
  tour.enter_drives()
  tour
}

pub fn plan_halls(mara: TestClient, time_zone: Str = "Europe/London") -> Valley {
  id = mara.send(Server.tours.create(Details { ..spring(), time_zone }))
  for name in ["Ash", "Birch", "Cove", "Dale"] { _ = mara.send(Server.halls.add(id, name)) }
  Valley { mara, id }
}

pub fn Valley.enter_drives(self) {
  for road, minutes in valley().drives { @set_drive(road.0, road.1, minutes) }
}

pub fn Valley.set_drive(self, from: Int, to: Int, minutes: Int) {
  saved = copy @mara.send(Server.drives.signposts(@id))[from].drives
  typed = saved.map(drive => if drive.to == to { Drive { to, minutes } } else { drive })
  _ = @mara.send(Server.drives.save(@id, from, Edit.of(saved, typed)))
}

pub fn Valley.listed(self, hall: Int) -> halls.ListedHall {
  listed = @mara.send(Server.halls.list(@id))
  listed.first_where(it => it.number == hall) else panic("it's on the tour")
}

pub fn Valley.rename(self, hall: Int, name: Str) {
  _ = @mara.send(Server.halls.rename(@id, hall, Edit.of(@listed(hall).name, name)))
}

// The days in March that the hall's calendar shows as open.
pub fn Valley.open_days(self, hall: Int) -> List<Int> {
  nights = @mara.send(Server.choices.for_hall(@id, hall)).nights
  nights.filter(night => night.availability is :open(_)).map(night => Int(night.date.day))
}

// The first page of her history, which has the newest line first.
pub fn Valley.history(self) -> List<history.Line> {
  @mara.send(Server.history.recent(@id, none)).lines
}

// What those lines say, in the same order.
pub fn Valley.summaries(self) -> List<Text> { @history().map(line => line.summary) }

pub fn Valley.join(self, person: TestClient, hall: Int) {
  person.send(Server.volunteers.join(@id, hall, @listed(hall).link_code))
}

// Someone makes an account, and joins the hall by its link.
pub fn Valley.volunteer(self, name: Str, hall: Int) -> TestClient {
  person = joined(name)
  @join(person, hall)
  person
}

pub fn Valley.remove_volunteer(self, hall: Int, name: Str) {
  person = @listed(hall).volunteers.first_where(it => it.name == name)?.user_id
  @mara.send(Server.volunteers.remove(@id, hall, person else panic("they've joined")))
}

// With `from`, it's a move from that day.
pub fn Valley.reserve(self, hall: Int, day: Int, from: Int? = none) -> ExportCall<()> {
  Server.shows.reserve(@id, hall, march(day), from.map(march))
}

// The performer books each hall for its day in March.
pub fn Valley.book(self, bookings: [(Int, Int)]) {
  for (hall, day) in bookings { @mara.send(@reserve(hall, day)) }
}

pub fn Valley.cancel(self, hall: Int, day: Int, reason: Str = "") -> ExportCall<()> {
  Server.shows.cancel(@id, hall, march(day), reason)
}

pub fn Valley.hold(self, hall: Int, day: Int, until: Int? = none) -> ExportCall<Date> {
  Server.holds.make(@id, hall, march(day), until.map(march))
}

pub fn Valley.set_last_day(self, hall: Int, day: Int, from: Int, to: Int) -> ExportCall<Date> {
  Server.holds.set_last_day(@id, hall, march(day), Edit.of(march(from), march(to)))
}

pub fn Valley.confirm(self, hall: Int, day: Int) -> ExportCall<()> {
  Server.holds.confirm(@id, hall, march(day))
}

pub fn Valley.release(self, hall: Int, day: Int) -> ExportCall<()> {
  Server.holds.release(@id, hall, march(day))
}

pub fn Valley.ask(self, hall: Int, day: Int) -> ExportCall<()> {
  Server.asks.ask(@id, hall, march(day))
}

// The performer saves new dates or limits.
pub fn Valley.change(self, wanted: fn(Details) -> Details) {
  saved = @mara.send(Server.tours.one(@id))
  _ = @mara.send(Server.tours.update(@id, Edit.of(saved, wanted(saved))))
}

pub fn Valley.allow_in_a_row(self, shows_in_a_row: Int) {
  @change(it => Details { ..it, shows_in_a_row })
}

// Moves the scene's clock to this time, or `by` after it.
pub fn set_clock(at: Str, by: Duration = 0s) {
  wanted = (time.parse(at) else panic("that isn't a time")) + by
  move_clock(Duration.from_ms(wanted.ms() - checkpoint().at))
}
