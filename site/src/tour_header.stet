// The top of each of the performer's screens for a tour.
import router
import ../../share/wording
import ../../src/tours { Details }

pub view TourHeader(tour_id: Text, tour: Details) {
  <title>{tour.title}</title>
  <hgroup>
    <h1>{tour.title}</h1>
    <p>
      {wording.span(tour.leaves, tour.returns)}
      " · up to {wording.duration(tour.daily_minutes)} of driving a day"
      " and {tour.shows_in_a_row.with_noun("show", "shows")} in a row"
    </p>
  </hgroup>
  <nav class="sections" aria-label="This tour">
    <SectionLink tour_id={tour_id} section="dates" label="Date book"/>
    <SectionLink tour_id={tour_id} section="route" label="Route"/>
    <SectionLink tour_id={tour_id} section="halls" label="Halls"/>
    <SectionLink tour_id={tour_id} section="drives" label="Driving times"/>
    <SectionLink tour_id={tour_id} section="settings" label="Dates and limits"/>
    <SectionLink tour_id={tour_id} section="history" label="History"/>
  </nav>
}

view SectionLink(tour_id: Str, section: Str, label: Str) {
  <a
    href="/tours/{tour_id}/{section}"
    aria-current={if router.segments().last() == section { "page" }}
  >
    {label}
  </a>
}
