// What the performer can do about one hall.
import browser
import editing { Draft }
import icons { Icon }
import widgets/dialog
import widgets/toasts
import ../../src/halls { ListedHall }
import ../../src/volunteers { Contact }

pub view HallDialog(tour_id: Text, hall: ListedHall, on.close) {
  <dialog.Dialog aria-label={hall.name} on.close={on.close()}>
    <div class="stack">
      <h2>{hall.name}</h2>
      <RenameForm tour_id={tour_id} hall={hall}/>
      <h3>"Volunteers"</h3>
      <p class="muted">
        "Anyone who has this link can join, and then book, hold or cancel for this hall."
      </p>
      <input aria-label="Link for volunteers" readonly value={link_to(tour_id, hall)}/>
      <div class="row">
        <CopyLinkButton tour_id={tour_id} hall={hall}/>
        <button
          class="small ghost"
          on.click={await Server.volunteers.replace_link(tour_id, hall.number)}
        >
          "Replace the link"
        </button>
      </div>
      <ul class="list">
        for person in hall.volunteers {
          <VolunteerRow tour_id={tour_id} hall={hall.number} person={person}/>
        }
      </ul>
      <footer class="row">
        if hall.night is none and hall.on_hold is none {
          <RemoveHallButton tour_id={tour_id} hall={hall}/>
        }
        <button class="end" on.click={on.close()}>"Done"</button>
      </footer>
    </div>
  </dialog.Dialog>
}

view RemoveHallButton(tour_id: Text, hall: ListedHall) {
  <button
    on.click={
      detail = "Its driving times, its volunteers and its link go with it."
      if await dialog.confirm(
        "Remove {hall.name}?",
        detail,
        accept: "Remove it",
        is_destructive: true,
      ) {
        await Server.halls.remove(tour_id, hall.number)
      }
    }
  >
    "Remove this hall"
  </button>
}

view RenameForm(tour_id: Text, hall: ListedHall) {
  var draft = Draft.of(hall.name)

  <form
    class="row"
    edits={edit @draft}
    key={hall.number}
    on.submit={await Server.halls.rename(tour_id, hall.number, form)}
  >
    <div><input aria-label="Hall's name" value={edit @draft} required/></div>
    <button>"Rename"</button>
  </form>
}

view VolunteerRow(tour_id: Text, hall: Int, person: Contact) {
  <li>
    <div>{person.name}<small><a href="mailto:{person.email}">{person.email}</a></small></div>
    <button
      class="small"
      aria-label="Remove {person.name}"
      on.click={
        detail = "The hall keeps its night, and gets a new link."
        if await dialog.confirm("Remove {person.name}?", detail, accept: "Remove") {
          await Server.volunteers.remove(tour_id, hall, person.user_id)
        }
      }
    >
      "Remove"
    </button>
  </li>
}

var origin = ""

fn link_to(tour_id: Str, hall: ListedHall) -> Text {
  "{@origin}/join/{tour_id}/{hall.number}/{hall.link_code}"
}

pub view CopyLinkButton(tour_id: Text, hall: ListedHall) {
  task find_origin { @origin = browser.window.origin }

  <button
    class="small"
    aria-label="Copy link for {hall.name}"
    on.click={
      if await Clipboard.write(link_to(tour_id, hall)) {
        toasts.show("Copied. Send it to the volunteers at {hall.name}.", kind: :success)
      } else {
        toasts.show("The link couldn't be copied. You'll find it under Manage.", kind: :error)
      }
    }
  >
    <Icon name={icons.link}/>"Copy link"
  </button>
}
