// What the performer can do about one hall.
import editing { Draft }
import widgets/dialog
import ../../src/halls { ListedHall }

pub view HallDialog(tour_id: Text, hall: ListedHall, on.close) {
  <dialog.Dialog aria-label={hall.name} on.close={on.close()}>
    <div class="stack">
      <h2>{hall.name}</h2>
      <RenameForm tour_id={tour_id} hall={hall}/>
      <footer class="row">
        <button class="end" on.click={on.close()}>"Done"</button>
      </footer>
    </div>
  </dialog.Dialog>
}

view RenameForm(tour_id: Text, hall: ListedHall) {
  var draft = Draft.of(hall.name)

  <form
    class="row"
    edits={edit @draft}
    key={hall.number}
    on.submit={await Server.halls.rename(tour_id, hall.number, form)}
  >
    <div><input aria-label="Hall's name" value={edit @draft} required/></div>
    <button>"Rename"</button>
  </form>
}
