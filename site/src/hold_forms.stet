// The performer's list of holds, and her forms for choosing a last day.
import editing { Draft }
import time { Date }
import widgets/toasts
import ../../share/wording
import ../../src/held_nights { CheckedHold, HeldNight }
import ../../src/holds
import ./hold_actions { HoldButtons, HoldRisk }
import ./layout { Field }

pub view HoldList(tour_id: Text, listed: [CheckedHold], on.open: Date) {
  <div class="card stack holds">
    <h2>"Held nights"</h2>
    for hold in listed key hold.held.date {
      <div class="stack hold">
        <hgroup>
          <h3>"{hold.held.name}, {wording.day(hold.held.date)}"</h3>
          <p>
            "Until {wording.day(hold.held.last_day)} · "
            <button
              class="link"
              aria-label="Change the last day of {hold.held.name}'s hold"
              on.click={on.open(hold.held.date)}
            >
              "Change"
            </button>
          </p>
        </hgroup>
        <HoldRisk hold={hold}/>
        <HoldButtons tour_id={tour_id} held={hold.held}/>
      </div>
    }
  </div>
}

pub view NewHoldForm(tour_id: Text, hall: Int, date: Date, offered: Date, on.cancel) {
  fn make(last_day: Date) {
    _ = await Server.holds.make(tour_id, hall, date, last_day)
    toasts.show("{wording.day(date)} is held until {wording.day(last_day)}.")
  }

  // allow(unchecked-edit): it makes a new hold, and only suggests a last day
  <form class="new-hold" on.submit={await make(form)}>
    <Field label="Last day of the hold" name="last_day" type="date" value={offered} required/>
    <footer>
      <button class="small" type="button" on.click={on.cancel()}>"Cancel"</button>
      <button class="small primary">"Hold the night"</button>
    </footer>
  </form>
}

pub view LastDayForm(tour_id: Text, held: HeldNight) {
  var draft = Draft.of(held.last_day)

  <form
    edits={edit @draft}
    key={held.hall}
    on.submit={
      await Server.holds.set_last_day(tour_id, held.hall, held.date, form)
      toasts.show("The last day is saved.", kind: :success)
    }
  >
    <Field label="Last day of the hold" type="date" value={edit @draft} required/>
    <footer><button class="small">"Save the last day"</button></footer>
  </form>
}
