// What a volunteer and the performer both see of a hold, and can do about it.
import widgets/dialog
import widgets/toasts
import ../../share/wording
import ../../src/held_nights { CheckedHold, HeldNight }
import ../../src/holds

// For a square on the calendar.
pub fn held_label(held: HeldNight) -> Text {
  "{held.name} holds until {wording.day(held.last_day)}"
}

pub view HoldRisk(hold: CheckedHold) {
  if hold.risk is some(why) {
    <p class="alert warning risk"><span><b>"This hold is at risk."</b>" {why}"</span></p>
  }
}

pub view HoldButtons(tour_id: Text, held: HeldNight) {
  live day = wording.day(held.date)

  <div class="row">
    <button
      class="small"
      aria-label="Confirm {held.name} for {@day}"
      on.click={
        await Server.holds.confirm(tour_id, held.hall, held.date)
        toasts.show("{wording.day(held.date)} is booked.", kind: :success)
      }
    >
      "Confirm"
    </button>
    <button
      class="small ghost"
      aria-label="Release {held.name}'s hold"
      on.click={
        detail = "Another hall can take the night straight away."
        if await dialog.confirm("Release {wording.day(held.date)}?", detail, accept: "Release it") {
          await Server.holds.release(tour_id, held.hall, held.date)
          toasts.show("The hold on {wording.day(held.date)} is released.")
        }
      }
    >
      "Release"
    </button>
  </div>
}
