// Who booked, moved, cancelled, held and asked on a tour.
import widgets/relative_time { RelativeTime }
import ../../src/history
import ../../src/tours
import ./layout { Shell }
import ./tour_header { TourHeader }

view HistoryScreen(tour_id: Text, before: Text? = none) at "/tours/{tour_id}/history" in Shell {
  live tour = await Server.tours.one(tour_id)
  live page = await Server.history.recent(tour_id, before)

  <TourHeader tour_id={tour_id} tour={@tour}/>
  if @page.lines.is_empty() {
    <p class="empty">"Each booking, move, cancellation, hold and ask will be listed here."</p>
  }
  <ul class="list">
    for line in @page.lines {
      <li>
        <div>
          <b>{line.summary}</b>
          if not line.reason.is_blank() { <p class="notes">"“{line.reason}”"</p> }
          <small>
            if not line.person.is_empty() { "{line.person}, " }
            <RelativeTime at={line.at} is_past={true}/>
          </small>
        </div>
      </li>
    }
  </ul>
  if @page.next is some(next) {
    <a href="/tours/{tour_id}/history?before={next}">"Earlier"</a>
  }
}
