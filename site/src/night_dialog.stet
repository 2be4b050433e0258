// What the performer can see and do about one night.
import time { Date }
import widgets/dialog
import ../../share/wording
import ../../src/date_book { Candidate, Entry, Show }
import ./hold_actions { HoldButtons, HoldRisk }
import ./hold_forms { LastDayForm, NewHoldForm }
import ./leg_bar { LegBar, driving_time }
import ./show_actions { CancelForm, ReserveButton }

pub view NightDialog(tour_id: Text, entry: Entry, on.close) {
  // This keeps the show that she chose to cancel, in case another hall has the night by then.
  var cancelling: Show? = none

  fn set_off(is_off: Bool) {
    await Server.date_book.set_night_off(tour_id, entry.date, is_off)
    await on.close()
  }

  <dialog.Dialog aria-label={wording.full_day(entry.date)} on.close={on.close()}>
    <div class="stack">
      <h2>{wording.full_day(entry.date)}</h2>
      if @cancelling is some(show) {
        <p>"Cancel the show at {show.name}? Another hall could then take the night."</p>
        <CancelForm tour_id={tour_id} hall={show.hall} date={entry.date} on.done={on.close()}/>
      } else {
        <NightDetails tour_id={tour_id} entry={entry}/>
        <footer class="row">
          match entry.use {
            :show(show) if show.may_cancel => {
              <a class="button" href="/tours/{tour_id}/move/{show.hall}">"Move this show"</a>
              <button on.click={@cancelling = show}>"Cancel this show"</button>
            }
            :held(hold) => <HoldButtons tour_id={tour_id} held={hold.held}/>
            :night_off => <button on.click={await set_off(false)}>"Offer this night again"</button>
            :free(_) => <button on.click={await set_off(true)}>"Take this night off"</button>
            else => {}
          }
          <button class="end" autofocus on.click={on.close()}>"Close"</button>
        </footer>
      }
    </div>
  </dialog.Dialog>
}

view NightDetails(tour_id: Text, entry: Entry) {
  match entry.use {
    :show(show) => {
      <p class="status primary">"Show at {show.name}"</p>
      <LegBar leg={show.legs.arrival}/>
      <LegBar leg={show.legs.onward}/>
    }
    :held(hold) => {
      <p class="status warning">"Held for {hold.held.name}"</p>
      <HoldRisk hold={hold}/>
      <LastDayForm tour_id={tour_id} held={hold.held}/>
    }
    :night_off => <p>"No hall can book this night. The day still counts for driving."</p>
    :passed => <p>"It's too late to book this night."</p>
    :free(_) => <FreeNight tour_id={tour_id} date={entry.date}/>
  }
}

view FreeNight(tour_id: Text, date: Date) {
  live found = Server.date_book.candidates(tour_id, date)

  if @found is some(candidates) {
    if candidates.is_empty() { <p>"No hall is waiting for a night."</p> }
    <Candidates
      tour_id={tour_id}
      date={date}
      candidates={candidates.sorted_by(it => it.availability is not :open(_))}
    />
  }
}

// `more` is drawn at the end of each open hall's row.
pub view Candidates(tour_id: Text, date: Date, candidates: [Candidate], more: view(Candidate)) {
  // The hall that she's choosing a hold's last day for.
  var holding: Int? = none

  <ul class="list candidates">
    for candidate in candidates {
      <li>
        match candidate.availability {
          :open(legs) => {
            <div>
              <b>{candidate.name}</b>
              <small>
                "{driving_time(legs.arrival)} from {legs.arrival.from}, " "then {driving_time(legs.onward)} to {legs.onward.to}"
              </small>
            </div>
            if candidate.hold_until is not none {
              <button
                class="small ghost"
                aria-label="Hold {wording.day(date)} for {candidate.name}"
                on.click={@holding = candidate.hall}
              >
                "Hold"
              </button>
            }
            <ReserveButton
              class="small"
              aria-label="Book {candidate.name} for {wording.day(date)}"
              tour_id={tour_id}
              hall={candidate.hall}
              date={date}
              booked={none}
              on.done={}
            >
              "Book"
            </ReserveButton>
            more(candidate)
          }
          :closed(_, reason) => <div class="muted">{candidate.name}<small>{reason}</small></div>
          else => {}
        }
      </li>
      if @holding == candidate.hall
          and candidate.availability is :open(_)
          and candidate.hold_until is some(offered) {
        <li>
          <NewHoldForm
            tour_id={tour_id}
            hall={candidate.hall}
            date={date}
            offered={offered}
            on.cancel={@holding = none}
          />
        </li>
      }
    }
  </ul>
}
