// Where a volunteer chooses a night for their hall.
import router
import time { Date }
import widgets/dialog
import widgets/toasts
import ../../share/wording
import ../../src/choices { Choice, HallChoices }
import ../../src/holds
import ../../src/volunteers
import ./calendar { Calendar, NightTile, Tone }
import ./hold_actions { HoldButtons, HoldRisk, held_label }
import ./layout { Shell }
import ./leg_bar { LegBar }
import ./show_actions { CancelForm, ReserveButton }

view ChoicesScreen(tour_id: Text, hall: Int) at "/book/{tour_id}/{hall}" in Shell {
  live found = await Server.choices.for_hall(tour_id, hall)
  var opened: Date? = none

  <title>{@found.hall}</title>
  <hgroup>
    <h1>{@found.hall}</h1>
    <p>
      "{@found.tour.title}, with {@found.performer} · "
      {wording.span(@found.tour.leaves, @found.tour.returns)}
    </p>
  </hgroup>
  <div class="with-aside">
    <aside class="stack">
      <Standing tour_id={tour_id} hall={hall} found={@found}/>
      if not @found.tour.notes.is_blank() {
        <div class="card stack">
          <h2>"From {@found.performer}"</h2><p class="notes">{@found.tour.notes}</p>
        </div>
      }
      if @found.may_leave {
        <LeaveButton tour_id={tour_id} hall={hall} name={@found.hall}/>
      }
    </aside>
    <Calendar first={@found.tour.leaves}>
      for choice in @found.nights {
        (tone, label) = look_of(choice)
        <NightTile date={choice.date} tone={tone} label={label} on.open={@opened = choice.date}/>
      }
    </Calendar>
  </div>
  for choice in @found.nights if choice.date == @opened {
    <ChoiceDialog
      tour_id={tour_id}
      hall={hall}
      choice={choice}
      found={@found}
      on.close={@opened = none}
      on.reserve={@opened = none}
    />
  }
}

pub fn look_of(choice: Choice) -> (Tone, Text) {
  match choice.availability {
    :open(_) => (:open, "Open")
    :ours => (:booked, "Your night")
    :taken(hall) => (:taken, hall)
    :held(held) => (:held, held_label(held))
    :closed(label, _) => (:closed, label)
  }
}

// The hall's night or hold if it has one, and how many it can choose from.
view Standing(tour_id: Text, hall: Int, found: HallChoices) {
  live open = found.nights.count(choice => choice.availability is :open(_))
  var cancelling: Date? = none

  <div class="card stack standing">
    if found.booked is some(date) {
      <p class="status success">"Your night"</p>
      <h2>{wording.full_day(date)}</h2>
      if @open > 0 {
        <p>"To move it, choose one that's open. You keep this night until then."</p>
      }
      if found.may_cancel {
        <button on.click={@cancelling = date}>"Give up this night"</button>
      }
    } else if found.hold is some(hold) {
      <p class="status warning">"Held for you"</p>
      <h2>{wording.full_day(hold.held.date)}</h2>
      <p>"Confirm it by the end of {wording.day(hold.held.last_day)}, or the hold lapses."</p>
      <HoldRisk hold={hold}/>
      <HoldButtons tour_id={tour_id} held={hold.held}/>
    } else if @open > 0 {
      <h2>"{@open.with_noun("night fits", "nights fit")} the drive"</h2>
      <p>"Choose one that's open. It's yours as soon as you reserve it."</p>
      if found.hold_until is some(last_day) {
        <p>"If you need to ask first, you can hold it until {wording.day(last_day)}."</p>
      }
    } else {
      <h2>"No night fits just now"</h2>
      <p>"Pick any night to see why. One may open up if another hall moves or cancels."</p>
    }
  </div>
  if @cancelling is some(date) {
    <dialog.Dialog aria-label="Give up your night?" on.close={@cancelling = none}>
      <div class="stack">
        <h2>"Give up {wording.day(date)}?"</h2>
        <p>"Another hall can take it straight away, so you may not get it back."</p>
        <CancelForm tour_id={tour_id} hall={hall} date={date} on.done={@cancelling = none}/>
      </div>
    </dialog.Dialog>
  }
}

view LeaveButton(tour_id: Text, hall: Int, name: Text) {
  <button
    class="small"
    on.click={
      detail = "You'll get no more emails about it, and will need its link to join again. "
        + "The hall keeps any night that it has booked or holds."
      if await dialog.confirm("Leave {name}?", detail, accept: "Leave", is_destructive: true) {
        await Server.volunteers.leave(tour_id, hall)
        router.replace("/")
      }
    }
  >
    "Leave this hall"
  </button>
}

pub view ChoiceDialog(
  tour_id: Text,
  hall: Int,
  choice: Choice,
  found: HallChoices,
  on.close,
  on.reserve,
) {
  <dialog.Dialog aria-label={wording.full_day(choice.date)} on.close={on.close()}>
    <div class="stack">
      <h2>{wording.full_day(choice.date)}</h2>
      match choice.availability {
        :open(legs) => {
          <p class="status success">"Both drives fit"</p>
          <LegBar leg={legs.arrival}/>
          <LegBar leg={legs.onward}/>
          if found.hold is some(hold) {
            <p>"Reserving this night ends your hold on {wording.day(hold.held.date)}."</p>
          }
          if found.hold_until is some(last_day) {
            <div class="row">
              "Need to ask first?"
              <button
                class="small"
                on.click={
                  until = await Server.holds.make(tour_id, hall, choice.date, none)
                  toasts.show("{wording.day(choice.date)} is held until {wording.day(until)}.")
                  await on.close()
                }
              >
                "Hold until {wording.day(last_day)}"
              </button>
            </div>
          }
        }
        :ours => <p>"This is your night. No other hall can move it."</p>
        :taken(name) => <p>"{name} has this night."</p>
        :held(held) => <p>"{held.name} holds this night until {wording.day(held.last_day)}."</p>
        :closed(_, reason) => <p>{reason}</p>
      }
      <footer class="row">
        <button class="end" on.click={on.close()}>"Close"</button>
        if choice.availability is :held(held) and held.hall == hall {
          <HoldButtons tour_id={tour_id} held={held}/>
        }
        if choice.availability is :open(_) {
          <ReserveButton
            class="primary"
            tour_id={tour_id}
            hall={hall}
            date={choice.date}
            booked={found.booked}
            on.done={on.reserve()}
          >
            if found.booked is some(date) {
              "Move here from {wording.day(date)}"
            } else {
              "Reserve this night"
            }
          </ReserveButton>
        }
      </footer>
    </div>
  </dialog.Dialog>
}
