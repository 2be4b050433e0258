// The forms for a tour's name, dates, time zone and limits.
import editing { Draft }
import locale
import router
import text_search
import widgets/combobox { Option }
import widgets/toasts
import ../../share/wording
import ../../src/tours { Details }
import ./layout { AskBeforeLeaving, Field, Shell }
import ./tour_header { TourHeader }

pub fn time_zone() -> Text { locale.zone_name() else "UTC" }

view NewTourScreen() at "/new-tour" in Shell {
  live zones = await Server.tours.zone_names()
  var browser_zone = time_zone()
  live offered = if @zones.has(@browser_zone) { @browser_zone } else { "UTC" }
  var draft = Draft<Details>.blank().preset((edit new) => new.time_zone.set(@offered))

  <title>"Plan a tour"</title>
  <h1>"Plan a tour"</h1>
  <form
    class="card tour-form"
    edits={edit @draft}
    key={1}
    on.submit={
      tour_id = await Server.tours.create(form)
      router.push("/tours/{tour_id}/halls")
    }
  >
    <TourFields details={edit @draft} zones={@zones}/>
    <footer><button class="primary">"Start the date book"</button></footer>
  </form>
}

view SettingsScreen(tour_id: Text) at "/tours/{tour_id}/settings" in Shell {
  live tour = await Server.tours.one(tour_id)
  live zones = await Server.tours.zone_names()
  var draft = Draft.of(@tour)

  <TourHeader tour_id={tour_id} tour={@tour}/>
  <AskBeforeLeaving form_id="settings"/>
  <form
    id="settings"
    class="card tour-form"
    edits={edit @draft}
    key={tour_id}
    on.submit={
      await Server.tours.update(tour_id, form)
      toasts.show("Your changes are saved.", kind: :success)
    }
  >
    <TourFields details={edit @draft} zones={@zones}/>
    <footer><button class="primary">"Save changes"</button></footer>
  </form>
}

view TourFields(edit details: Draft<Details>, zones: [Text]) {
  <Field label="Name of the show or tour" value={edit @details.title} required/>
  <div class="pair">
    <Field label="Leave home on" type="date" value={edit @details.leaves} required/>
    <Field label="Back home on" type="date" value={edit @details.returns} required/>
    <small class="muted">
      "You can perform on the day you leave, but not on the day you're back."
    </small>
  </div>
  <ZoneField zone={edit @details.time_zone} zones={zones}/>
  <div class="pair">
    <div>
      <label>
        "Most driving in a day"
        <select value={edit @details.daily_minutes}>
          for tens in 3..=72 {
            <option value="{tens * 10}">{wording.duration(tens * 10)}</option>
          }
        </select>
      </label>
    </div>
    <Field label="Most shows in a row" type="number" value={edit @details.shows_in_a_row} required/>
    <small class="muted">
      "The day of a show counts as a driving day, and so does every free day."
    </small>
  </div>
  <div>
    <label>
      "Notes for the halls"
      <textarea
        value={edit @details.notes}
        placeholder="What the show is, the space you need, and how to reach you"
      ></textarea>
    </label>
  </div>
}

view ZoneField(edit zone: Draft<Text?>, zones: [Text]) {
  var typed = ""
  live matches = zones.filter(name => text_search.contains(name, @typed.replace(" ", "_")))

  <div>
    <label>
      "Time zone"
      <combobox.SelectField
        value={edit @zone}
        options={@matches.map(name => as_option(name))}
        saved={as_option(@zone.text())}
        no_options="No zone has that name. Try a large city nearby."
        on.search={@typed = value}
        required
      />
    </label>
    <small class="muted">
      "Choose the halls' zone, since each day ends at its midnight. It's fixed once the tour begins."
    </small>
  </div>
}

fn as_option(zone: Text) -> Option { Option { value: zone, label: zone } }
