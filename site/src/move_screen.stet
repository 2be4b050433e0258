// Where the performer moves a hall's show. She has the same choices as its volunteers.
import router
import time { Date }
import ../../share/wording
import ../../src/choices { Choice }
import ../../src/tours
import ./calendar { Calendar, NightTile, Tone }
import ./choices_screen { ChoiceDialog, look_of }
import ./layout { Shell }
import ./tour_header { TourHeader }

view MoveScreen(tour_id: Text, hall: Int) at "/tours/{tour_id}/move/{hall}" in Shell {
  live found = await Server.choices.for_hall(tour_id, hall)
  live tour = await Server.tours.one(tour_id)
  live nights = @found.nights.map(choice => as_she_sees_it(choice, @found.hall))
  var opened: Date? = none

  <TourHeader tour_id={tour_id} tour={@tour}/>
  <header>
    <h2>"Move the show at {@found.hall}"</h2>
    <a class="button" href="/tours/{tour_id}/dates">"Back to the date book"</a>
  </header>
  if @found.booked is some(date) {
    <p>
      "{@found.hall} keeps {wording.day(date)} until you choose a night that's open. "
      "Pick any other to see why it can't have that one."
    </p>
    <Calendar first={@found.tour.leaves}>
      for choice in @nights {
        (tone, label) = look_of(choice)
        <NightTile
          date={choice.date}
          tone={if choice.date == date { Tone.booked } else { tone }}
          label={label}
          on.open={@opened = choice.date}
        />
      }
    </Calendar>
    for choice in @nights if choice.date == @opened {
      <ChoiceDialog
        tour_id={tour_id}
        hall={hall}
        choice={choice}
        found={@found}
        on.close={@opened = none}
        on.reserve={router.replace("/tours/{tour_id}/dates")}
      />
    }
  } else {
    <p class="alert">"{@found.hall} has no show to move."</p>
  }
}

// The hall's own night has its name, since it isn't "your night" to her.
fn as_she_sees_it(choice: Choice, hall: Text) -> Choice {
  if choice.availability is :ours {
    Choice { ..choice, availability: :taken(hall) }
  } else {
    choice
  }
}
