// Where the performer enters her driving times.
import editing { Draft }
import icons { Icon }
import widgets/toasts
import ../../share/wording
import ../../src/drives { Signpost }
import ../../src/tours
import ./layout { AskBeforeLeaving, Shell }
import ./tour_header { TourHeader }

view DrivesScreen(tour_id: Text, place: Int = 0) at "/tours/{tour_id}/drives" in Shell {
  live tour = await Server.tours.one(tour_id)
  live signposts = await Server.drives.signposts(tour_id)

  <TourHeader tour_id={tour_id} tour={@tour}/>
  if @signposts.size == 1 {
    <p class="empty">"Add some halls first, and then say how long it takes to drive to each."</p>
  } else {
    <div class="drives">
      <nav aria-label="Places">
        for signpost in @signposts {
          <PlaceLink tour_id={tour_id} signpost={signpost} is_open={signpost.place == place}/>
        }
      </nav>
      for signpost in @signposts if signpost.place == place {
        <DrivesForm tour_id={tour_id} signpost={signpost} places={@signposts}/>
      }
    </div>
  }
}

view PlaceLink(tour_id: Str, signpost: Signpost, is_open: Bool) {
  live missing = signpost.drives.count(drive => drive.minutes is none)

  <a href="/tours/{tour_id}/drives?place={signpost.place}" aria-current={if is_open { "true" }}>
    <span>{signpost.name}</span>
    if @missing > 0 {
      <span class="badge warning">"{@missing} to enter"</span>
    } else {
      <Icon name={icons.check} class="success"/>
    }
  </a>
}

view DrivesForm(tour_id: Text, signpost: Signpost, places: [Signpost]) {
  var draft = Draft.of(signpost.drives)

  <AskBeforeLeaving form_id="drives"/>
  <form
    id="drives"
    class="card"
    edits={edit @draft}
    key={signpost.place}
    on.submit={
      await Server.drives.save(tour_id, signpost.place, form)
      toasts.show("The driving times are saved.", kind: :success)
    }
  >
    <hgroup>
      <h2>"From {signpost.name}"</h2>
      <p>"Each time counts both ways. No hall can book a journey that's left blank."</p>
    </hgroup>
    for i, drive in @draft {
      name = places.first_where(other => other.place == drive.to.value())?.name else ""
      <div class="drive">
        <span>"to {name}"</span>
        <span class="input">
          <input aria-label="Minutes to {name}" inputmode="numeric" value={edit @draft[i].minutes}/>
          <span>"min"</span>
        </span>
        <output class="muted">{drive.minutes.text().to_int().map(wording.duration) else ""}</output>
      </div>
    }
    <footer><button class="primary">"Save driving times"</button></footer>
  </form>
}
