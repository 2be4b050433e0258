// The performer's list of halls.
import extra/data_table
import ../../share/wording
import ../../src/halls
import ../../src/tours
import ./hall_dialog { CopyLinkButton, HallDialog }
import ./layout { Shell }
import ./tour_header { TourHeader }

view HallsScreen(tour_id: Text) at "/tours/{tour_id}/halls" in Shell {
  live tour = await Server.tours.one(tour_id)
  live listed = await Server.halls.list(tour_id)
  live columns = [
    data_table.column("name", "Hall"),
    data_table.column("night", "Night"),
    data_table.column("missing_times", "Driving times"),
    data_table.column("volunteers", "Volunteers", sortable: false),
    data_table.actions_column("Actions", width: 220),
  ]
  live table = data_table.table(@listed, hall => "{hall.number}", @columns, is_paged: false)
  var managed: Int? = none

  <TourHeader tour_id={tour_id} tour={@tour}/>
  <form
    class="row add-hall"
    on.submit={
      _ = await Server.halls.add(tour_id, form)
      form.reset()
    }
  >
    <div>
      <input name="name" aria-label="Name of a hall" placeholder="Name of a hall" required/>
    </div>
    <button class="primary">"Add hall"</button>
  </form>
  <data_table.Table
    table={@table}
    label="Halls"
    empty="Add each hall that might have the show. Then enter the driving times between them."
  >
    view cell(hall, field) {
      match field {
        "name" => <b class="hall-name">{hall.name}</b>
        "night" => if hall.night is some(date) {
          <span class="badge primary">{wording.day(date)}</span>
        } else if hall.on_hold is some(date) {
          <span class="badge warning">"Holds {wording.day(date)}"</span>
        } else {
          <span class="muted">"No night yet"</span>
        }
        "missing_times" => <a
          href="/tours/{tour_id}/drives?place={hall.number}"
          class.warning={hall.missing_times > 0}
          class.muted={hall.missing_times == 0}
        >
          if hall.missing_times > 0 { "{hall.missing_times} to enter" } else { "All entered" }
        </a>
        "volunteers" => if hall.volunteers.is_empty() {
          <span class="muted">"Nobody yet"</span>
        } else {
          {hall.volunteers.map(person => person.name).join(", ")}
        }
        else => <div class="row">
          <CopyLinkButton tour_id={tour_id} hall={hall}/>
          <button class="small" aria-label="Manage {hall.name}" on.click={@managed = hall.number}>
            "Manage"
          </button>
        </div>
      }
    }
  </data_table.Table>
  if not @listed.is_empty() {
    <p class="muted">"Send each hall its link. Its volunteers join by that, and choose a night."</p>
  }
  if @listed.first_where(hall => hall.number == @managed) is some(hall) {
    <HallDialog tour_id={tour_id} hall={hall} on.close={@managed = none}/>
  }
}
