// What a new release finds waiting. Both builds here run the same code, so it's `stet check` that
// compares the saved types with those of earlier releases, which are in saved/.
import server/scenarios { checkpoint, kill, set_peer, start_build, wait }
import ./date_book
import ./fixtures { ash, birch, cove, dale }
import ./halls
import ./inbox { mail_to, recipients, subjects_to }
import ./itinerary
import ./main { play }
import ./scenery { Valley, plan_whole_valley }
import ./history

with scenarios

data Screens {
  book: date_book.DateBook,
  stages: List<itinerary.Stage>,
  listed: List<halls.ListedHall>,
  lines: List<history.Line>,
}

fn her_screens(tour: Valley) -> Screens {
  Screens {
    book: tour.mara.send(Server.date_book.calendar(tour.id)),
    stages: tour.mara.send(Server.itinerary.stages(tour.id)),
    listed: tour.mara.send(Server.halls.list(tour.id)),
    lines: tour.history(),
  }
}

test "a new release opens the same tour, and sends each kind of waiting email once" {
  play(() => {
    tour = plan_whole_valley()
    tour.allow_in_a_row(3)
    (_, bea) = (tour.volunteer("ann", ash), tour.volunteer("bea", birch))
    _ = (tour.volunteer("cal", cove), tour.volunteer("dee", dale))
    tour.book([(ash, 8), (birch, 9), (dale, 16)])
    _ = tour.mara.send(tour.hold(cove, 10))
    wait(1m)
    since = checkpoint()
    set_peer("smtp", :down)
    bea.send(tour.cancel(birch, 9, reason: "Flooded"))
    tour.mara.send(tour.cancel(dale, 16))
    wait(each(0s, 1m))  // With no wait, not all of the letters have been queued.

    (before, removal) = (her_screens(tour), Server.halls.remove(tour.id, dale))
    kill()
    start_build(1, [])
    expect her_screens(tour) == before
    expect tour.mara.send(removal) fails e and e.message.starts_with("An email about Dale")

    wait(1m)
    set_peer("smtp", :ok)
    wait(15m)
    expect recipients(since) == ["cal", "dee", "mara"]
    expect subjects_to(since, "mara") == ["Spring: Birch on Tue 9 Mar is cancelled"]
    expect subjects_to(since, "cal") == ["Spring: Cove's hold on Wed 10 Mar is at risk"]
    expect subjects_to(since, "dee") == ["Spring: Dale on Tue 16 Mar is cancelled"]
    hers = copy mail_to(since, "mara")[0].body
    expect hers.contains("That leaves Ash to Dale") and hers.ends_with("\nFlooded\n")
    expect since.places_reached("Flooded") == [:mail("mara@example.com")]
    tour.mara.send(removal)
  })
}
