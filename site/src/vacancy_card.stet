// A night that a cancellation has left empty, and what the performer can do about it.
import widgets/toasts
import ../../share/wording
import ../../src/asks
import ../../src/date_book { Candidate }
import ../../src/vacancies { Vacancy }
import ./leg_bar { LegBar }
import ./night_dialog { Candidates }

pub view VacancyCard(tour_id: Text, vacancy: Vacancy) {
  live fillers = vacancy.others.filter(other => other.availability is :open(_))
  live the_rest = vacancy.others.filter(other => other.availability is not :open(_))

  <div class="card stack vacancy">
    <hgroup>
      <h2>
        "{wording.day(vacancy.date)} is {if vacancy.hold is none { "free again" } else { "held" }}"
      </h2>
      <p>"The show at {vacancy.hall_name} was cancelled."</p>
    </hgroup>
    if not vacancy.reason.is_blank() { <p class="notes">"“{vacancy.reason}”"</p> }
    if vacancy.new_journey is some(leg) {
      if leg.fits {
        <p class="status success">"The new journey fits"</p>
      } else if leg.minutes is none {
        <p class="status warning">"The new journey needs a driving time"</p>
      } else {
        <p class="status danger">"The new journey is too long"</p>
      }
      <LegBar leg={leg}/>
    }
    if vacancy.hold is some(held) {
      <p>"{held.name} holds this night until {wording.day(held.last_day)}."</p>
    } else if @fillers.is_empty() {
      <p class="muted">"No other hall that's waiting for a night could fill this one."</p>
    } else {
      <h3>"Could fill the night"</h3>
      <Candidates tour_id={tour_id} date={vacancy.date} candidates={@fillers}>
        view more(hall) {
          <Ask tour_id={tour_id} vacancy={vacancy} candidate={hall}/>
        }
      </Candidates>
      if not @the_rest.is_empty() {
        <p class="muted">"Couldn't fill it: {@the_rest.map(other => other.name).join(", ")}"</p>
      }
    }
  </div>
}

view Ask(tour_id: Text, vacancy: Vacancy, candidate: Candidate) {
  status = vacancy.asks.get(candidate.hall) else return

  match status {
    :offered => <button
      class="small"
      aria-label="Ask {candidate.name} to fill {wording.day(vacancy.date)}"
      on.click={
        await Server.asks.ask(tour_id, candidate.hall, vacancy.date)
        toasts.show("{candidate.name}'s volunteers will be emailed.", kind: :success)
      }
    >
      "Ask"
    </button>
    :asked => <small class="muted ask-note">"{candidate.name} has been asked."</small>
    :no_volunteer => <small class="muted ask-note">
      "{candidate.name} has no volunteer to ask."
    </small>
  }
}
