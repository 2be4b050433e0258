// The first screen, which lists a person's halls and tours.
import icons { Icon }
import router
import ../../share/wording
import ../../src/choices { OwnHall }
import ../../src/sample
import ../../src/tours { ListedTour }
import ./layout { Shell }
import ./tour_forms { time_zone }

view HomeScreen() at "/" in Shell {
  live my_tours = await Server.tours.mine()
  live my_halls = await Server.choices.my_halls()

  if not @my_halls.is_empty() {
    <h1>"Your halls"</h1>
    <div class="tickets">
      for hall in @my_halls key "{hall.tour_id}/{hall.number}" { <HallTicket hall={hall}/> }
    </div>
  }
  <header>
    <h1>"Your tours"</h1>
    <a class="button" class.primary={@my_halls.is_empty()} href="/new-tour">
      <Icon name={icons.plus}/>"Plan a tour"
    </a>
  </header>
  if @my_tours.is_empty() {
    <div class="empty">
      <p>"Taking a show on the road? Plan a tour, and let the halls choose their nights."</p>
      <button
        on.click={
          tour_id = await Server.sample.load(time_zone())
          router.push("/tours/{tour_id}/dates")
        }
      >
        "Try a sample tour"
      </button>
      if @my_halls.is_empty() {
        <p>"Booking for a hall? Ask the performer for your hall's link."</p>
      }
    </div>
  }
  <div class="tickets">
    for tour in @my_tours { <TourTicket tour={tour}/> }
  </div>
}

view TourTicket(tour: ListedTour) {
  <a class="card ticket" href="/tours/{tour.id}/dates">
    <h3>{tour.details.title}</h3>
    <p class="muted">{wording.span(tour.details.leaves, tour.details.returns)}</p>
  </a>
}

view HallTicket(hall: OwnHall) {
  <a class="card ticket" href="/book/{hall.tour_id}/{hall.number}">
    <h3>{hall.name}</h3>
    <p class="muted">{hall.tour.title}</p>
    if hall.booked is some(date) {
      <span class="badge success">{wording.full_day(date)}</span>
    } else if hall.on_hold is some(date) {
      <span class="badge">"Holding {wording.full_day(date)}"</span>
      if hall.is_at_risk { <span class="badge danger">"At risk"</span> }
    } else {
      <span class="badge warning">"No night yet"</span>
    }
  </a>
}
