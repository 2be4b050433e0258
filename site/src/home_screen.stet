// The first screen, which lists a person's tours.
import icons { Icon }
import ../../share/wording
import ../../src/tours { ListedTour }
import ./layout { Shell }

view HomeScreen() at "/" in Shell {
  live my_tours = await Server.tours.mine()

  <header>
    <h1>"Your tours"</h1>
    <a class="button primary" href="/new-tour"><Icon name={icons.plus}/>"Plan a tour"</a>
  </header>
  if @my_tours.is_empty() {
    <div class="empty">
      <p>"Taking a show on the road? Plan a tour, and let the halls choose their nights."</p>
    </div>
  }
  <div class="tickets">
    for tour in @my_tours { <TourTicket tour={tour}/> }
  </div>
}

view TourTicket(tour: ListedTour) {
  <a class="card ticket" href="/tours/{tour.id}">
    <h3>{tour.details.title}</h3>
    <p class="muted">{wording.span(tour.details.leaves, tour.details.returns)}</p>
  </a>
}
