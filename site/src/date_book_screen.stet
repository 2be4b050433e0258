// The performer's main screen for a tour.
import time { Date }
import ../../src/date_book { DateBook, Entry }
import ../../src/itinerary
import ../../src/tours
import ../../src/vacancies
import ./calendar { Calendar, NightTile, Tone }
import ./hold_actions { held_label }
import ./hold_forms { HoldList }
import ./layout { Shell }
import ./night_dialog { NightDialog }
import ./route_screen { Problems }
import ./tour_header { TourHeader }
import ./vacancy_card { VacancyCard }

view DateBookScreen(tour_id: Text) at "/tours/{tour_id}/dates" in Shell {
  live tour = await Server.tours.one(tour_id)
  live book = await Server.date_book.calendar(tour_id)
  live stages = await Server.itinerary.stages(tour_id)
  live cancelled = await Server.vacancies.list(tour_id)
  live holds = @book.entries
    .filter_map(entry => if entry.use is :held(hold) { some(hold) } else { none })
    .sorted_by(hold => hold.held.last_day)
  live has_aside = not @cancelled.is_empty() or not @holds.is_empty()
  var opened: Date? = none

  <TourHeader tour_id={tour_id} tour={@tour}/>
  if @book.hall_count == 0 {
    <p class="alert">
      <span>
        "Begin by "
        <a href="/tours/{tour_id}/halls">"adding the halls"</a>
        " that you hope to visit."
      </span>
    </p>
  } else {
    <Totals book={@book}/>
  }
  <Problems tour_id={tour_id} stages={@stages}/>
  <div class.with-aside={@has_aside}>
    if @has_aside {
      <aside class="stack">
        for vacancy in @cancelled { <VacancyCard tour_id={tour_id} vacancy={vacancy}/> }
        if not @holds.is_empty() {
          <HoldList tour_id={tour_id} listed={@holds} on.open={@opened = value}/>
        }
      </aside>
    }
    <Calendar first={@tour.leaves}>
      for entry in @book.entries {
        (tone, label) = look_of(entry)
        <NightTile date={entry.date} tone={tone} label={label} on.open={@opened = entry.date}/>
      }
    </Calendar>
  </div>
  for entry in @book.entries if entry.date == @opened {
    <NightDialog tour_id={tour_id} entry={entry} on.close={@opened = none}/>
  }
}

fn look_of(entry: Entry) -> (Tone, Text) {
  match entry.use {
    :show(show) if show.is_flagged => (:trouble, "{show.name} (check the drive)")
    :show(show) => (:booked, show.name)
    :held(hold) if hold.risk is not none => (:held, "{held_label(hold.held)} (at risk)")
    :held(hold) => (:held, held_label(hold.held))
    :night_off => (:night_off, "Night off")
    :passed => (:closed, "No show")
    :free(0) => (:closed, "Free day")
    :free(takers) => (:open, takers.with_noun("hall fits", "halls fit"))
  }
}

view Totals(book: DateBook) {
  live shows = book.entries.count(entry => entry.use is :show(_))
  live holds = book.entries.count(entry => entry.use is :held(_))
  live open = book.entries.count(entry => entry.use is :free(takers) and takers > 0)

  <dl class="stats">
    <div><dt>"Shows booked"</dt><dd>{@shows}</dd></div>
    if @holds > 0 { <div><dt>"Nights held"</dt><dd>{@holds}</dd></div> }
    <div><dt>"Halls with no night"</dt><dd>{book.hall_count - @shows - @holds}</dd></div>
    <div><dt>"Nights they could take"</dt><dd>{@open}</dd></div>
  </dl>
}
