// Booking, moving and cancelling on either side of the performer's midnight.
import server/scenarios
import ./choices
import ./fixtures { ash, birch, dale }
import ./main { play }
import ./scenery { plan_valley, set_clock }

with scenarios

// When Sunday 14 March ends. Los Angeles has put its clocks forward that morning.
const midnights: List<(Text, Text)> = [
  ("Pacific/Auckland", "2027-03-14T11:00:00Z"),
  ("Asia/Kathmandu", "2027-03-14T18:15:00Z"),
  ("America/Los_Angeles", "2027-03-15T07:00:00Z"),
  ("Not/A_Zone", "2027-03-15T00:00:00Z"),
]

test "a second before her midnight, tomorrow can be booked, and tonight moved or cancelled" {
  (zone, midnight) = midnights[each(0..4)]
  play(() => {
    tour = plan_valley(time_zone: zone)
    tour.book([(ash, 14), (dale, 17)])
    set_clock(midnight, by: -1s)
    offered = tour.mara.send(Server.choices.for_hall(tour.id, ash))
    expect offered.may_cancel and offered.nights[15 - 8].availability is :open(_)

    tour.mara.send(
      each(
        tour.reserve(birch, 15),
        tour.reserve(dale, 15, from: 17),
        tour.reserve(ash, 16, from: 14),
        tour.cancel(ash, 14),
      )
    )
  })
}

test "from her midnight on, today can't be booked, nor last night moved or cancelled" {
  (zone, midnight) = midnights[each(0..4)]
  play(() => {
    tour = plan_valley(time_zone: zone)
    tour.book([(ash, 14), (dale, 17)])
    set_clock(midnight)
    offered = tour.mara.send(Server.choices.for_hall(tour.id, ash))
    expect not offered.may_cancel and offered.nights[15 - 8].availability is :closed("Too late", _)

    for (request, refusal) in [
      (tour.reserve(birch, 15), "It's too late to book that night."),
      (tour.reserve(dale, 15, from: 17), "It's too late to book that night."),
      (tour.reserve(ash, 16, from: 14), "This hall has already had its show."),
      (tour.cancel(ash, 14), "That show has already taken place."),
    ] {
      expect tour.mara.send(request) fails e and e.message == refusal
    }

    tour.mara.send(tour.reserve(birch, 16))
  })
}

test "a travel day is lost at her midnight, and not at anyone else's" {
  (zone, midnight) = midnights[each(0..4)]
  play(() => {
    tour = plan_valley(time_zone: zone)
    tour.book([(dale, 8)])
    tour.set_drive(dale, birch, 200)
    set_clock(midnight, by: -1s)
    tour.mara.send(tour.reserve(birch, 16))
    tour.mara.send(tour.cancel(birch, 16))
    set_clock(midnight)
    expect tour.mara.send(tour.reserve(birch, 16)) fails e
      and e.message == "Dale to Birch takes 3h 20m, and the limit for 1 day is 2h."
  })
}
