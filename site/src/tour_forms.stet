// The forms for a tour's name, dates and limits.
import editing { Draft }
import locale
import router
import widgets/toasts
import ../../share/wording
import ../../src/tours { Details }
import ./layout { AskBeforeLeaving, Field, Shell }
import ./tour_header { TourHeader }

pub fn time_zone() -> Text { locale.zone_name() else "UTC" }

view NewTourScreen() at "/new-tour" in Shell {
  var draft = Draft<Details>.blank()

  <title>"Plan a tour"</title>
  <h1>"Plan a tour"</h1>
  <form
    class="card tour-form"
    edits={edit @draft}
    key={1}
    on.submit={
      tour_id = await Server.tours.create(time_zone(), form)
      router.push("/tours/{tour_id}/halls")
    }
  >
    <TourFields details={edit @draft}/>
    <footer><button class="primary">"Start the date book"</button></footer>
  </form>
}

view SettingsScreen(tour_id: Text) at "/tours/{tour_id}/settings" in Shell {
  live tour = await Server.tours.one(tour_id)
  var draft = Draft.of(@tour)

  <TourHeader tour_id={tour_id} tour={@tour}/>
  <AskBeforeLeaving form_id="settings"/>
  <form
    id="settings"
    class="card tour-form"
    edits={edit @draft}
    key={tour_id}
    on.submit={
      await Server.tours.update(tour_id, form)
      toasts.show("Your changes are saved.", kind: :success)
    }
  >
    <TourFields details={edit @draft}/>
    <footer><button class="primary">"Save changes"</button></footer>
  </form>
}

view TourFields(edit details: Draft<Details>) {
  <Field label="Name of the show or tour" value={edit @details.title} required/>
  <div class="pair">
    <Field label="Leave home on" type="date" value={edit @details.leaves} required/>
    <Field label="Back home on" type="date" value={edit @details.returns} required/>
    <small class="muted">
      "You can perform on the day you leave, but not on the day you're back."
    </small>
  </div>
  <div class="pair">
    <div>
      <label>
        "Most driving in a day"
        <select value={edit @details.daily_minutes}>
          for tens in 3..=72 {
            <option value="{tens * 10}">{wording.duration(tens * 10)}</option>
          }
        </select>
      </label>
    </div>
    <Field label="Most shows in a row" type="number" value={edit @details.shows_in_a_row} required/>
    <small class="muted">
      "The day of a show counts as a driving day, and so does every free day."
    </small>
  </div>
  <div>
    <label>
      "Notes for the halls"
      <textarea
        value={edit @details.notes}
        placeholder="What the show is, the space you need, and how to reach you"
      ></textarea>
    </label>
  </div>
}
