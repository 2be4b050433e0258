// The controls that book and cancel a night, for a volunteer or the performer.
import time { Date }
import widgets/toasts
import ../../share/wording
import ../../src/shows

pub view ReserveButton(
  tour_id: Text,
  hall: Int,
  date: Date,
  booked: Date?,
  on.done,
  children: view(),
  ...button,
) {
  <button
    on.click={
      await Server.shows.reserve(tour_id, hall, date, booked)
      toasts.show("{wording.day(date)} is booked.", kind: :success)
      await on.done()
    }
    ...
  >
    children()
  </button>
}

pub view CancelForm(tour_id: Text, hall: Int, date: Date, on.done) {
  <form
    on.submit={
      await Server.shows.cancel(tour_id, hall, date, form)
      toasts.show("The show on {wording.day(date)} is cancelled.")
      await on.done()
    }
  >
    <div>
      <label>"Reason, if you'd like to give one" <textarea name="reason"></textarea></label>
      <small class="muted">"The other halls won't see it."</small>
    </div>
    <footer>
      <button type="button" autofocus on.click={on.done()}>"Keep the show"</button>
      <button class="danger">"Cancel the show"</button>
    </footer>
  </form>
}
