// Who is told that a cancellation has put a hold at risk.
import calls { Edit }
import test_tabs { css }
import server/scenarios { TestClient, becomes_true, checkpoint, kill, set_peer, start, wait }
import ./fixtures { ash, birch, cove, dale }
import ./halls
import ./inbox { mail_to, recipients, subjects_to }
import ./main { play }
import ./scenery { Valley, plan_valley, plan_whole_valley }

with scenarios

const warning = "Spring: Cove's hold on Wed 10 Mar is at risk"
const cancelled = "Spring: Birch on Tue 9 Mar is cancelled"

// Cove can only be reached by way of Birch. Returns the volunteers of those two.
fn hold_beyond_birch(tour: Valley) -> (TestClient, TestClient) {
  tour.allow_in_a_row(3)
  _ = tour.volunteer("ann", ash)
  (bea, cal) = (tour.volunteer("bea", birch), tour.volunteer("cal", cove))
  tour.book([(ash, 8), (birch, 9)])
  _ = cal.send(tour.hold(cove, 10))
  wait(1m)
  (bea, cal)
}

test "a hold that's put at risk is emailed once to her and its hall, and marked in the hall's list"
    with test_tabs {
  play(() => {
    tour = plan_whole_valley()
    (dee, _) = (tour.volunteer("dee", dale), tour.volunteer("don", dale))
    tour.book([(dale, 16)])
    (bea, cal) = hold_beyond_birch(tour)
    since = checkpoint()
    bea.send(tour.cancel(birch, 9, reason: "Flooded"))
    wait(15m)

    expect mail_to(since, "mara").map(it => it.body.lines()) == [
      [
        "Birch on Tue 9 Mar is cancelled.",
        "bea made this change at 09:01 on Mon 1 Mar.",
        "",
        "That leaves Ash to Dale, arriving on Tue 16 Mar, which fits.",
        "",
        "Cove's hold on Wed 10 Mar is at risk.",
        "Ash to Cove takes 4h 1m, and the limit for 2 days is 4h.",
        "",
        "Your date book: https://app.example/tours/{tour.id}/dates",
        "",
        "The reason that they gave:",
        "Flooded",
      ],
    ]
    expect subjects_to(since, "cal") == [warning]
    expect mail_to(since, "cal")[0].body.lines() == [
      "Cove's hold on Wed 10 Mar is at risk.",
      "Ash to Cove takes 4h 1m, and the limit for 2 days is 4h.",
      "Another hall's show was cancelled at 09:01 on Mon 1 Mar.",
      "",
      "Your hall's calendar: https://app.example/book/{tour.id}/{cove}",
    ]
    expect recipients(since).size == 2
    expect since.places_reached("Flooded") == [:mail("mara@example.com")]
    expect tour.history().size == 5

    dee.send(tour.cancel(dale, 16))
    wait(15m)
    expect mail_to(since, "cal").size == 1
    expect not mail_to(since, "mara")[1].body.contains("at risk")

    (later, tab) = (checkpoint(), cal.open_tab("/"))
    holding = "Holding Wednesday 10 March 2027"
    expect tab.texts(css(".badge")) == [holding, "At risk"]
    tour.set_drive(ash, cove, 240)
    expect becomes_true(15s, () => tab.texts(css(".badge")) == [holding])
    tour.set_drive(ash, cove, 241)
    expect becomes_true(15s, () => tab.texts(css(".badge")) == [holding, "At risk"])
    tab.close()
    wait(15m)
    expect recipients(later).is_empty()
  })
}

test "her own cancellation warns a hold's hall, through an outage and a restart" {
  play(() => {
    tour = plan_whole_valley()
    _ = hold_beyond_birch(tour)
    since = checkpoint()
    set_peer("smtp", :down)
    tour.mara.send(tour.cancel(birch, 9))
    wait(each(0s, 1m))
    kill()
    start([])
    wait(1m)
    set_peer("smtp", :ok)
    wait(15m)
    expect subjects_to(since, "bea") == [cancelled] and subjects_to(since, "cal") == [warning]
    expect recipients(since).size == 2
  })
}

test "whoever cancels isn't warned, even of a hold that now has no driving time" with test_tabs {
  play(() => {
    tour = plan_valley()
    tour.allow_in_a_row(3)
    (bea, _) = (tour.volunteer("bea", birch), tour.volunteer("cal", cove))
    tour.join(bea, cove)
    tour.book([(dale, 8), (birch, 9)])
    _ = tour.mara.send(tour.hold(cove, 10))
    wait(1m)
    since = checkpoint()
    bea.send(tour.cancel(birch, 9))
    wait(15m)

    expect recipients(since) == ["cal", "mara"] and subjects_to(since, "cal") == [warning]
    for name in ["cal", "mara"] {
      expect mail_to(since, name)[0].body.contains("There's no driving time yet for Dale to Cove.")
    }

    tab = bea.open_tab("/")
    expect tab.texts(css(".ticket h3")) == ["Cove", "Birch"]
    expect tab.texts(css(".badge"))
      == ["Holding Wednesday 10 March 2027", "At risk", "No night yet"]
  })
}

test "the warning goes even if the hall that cancelled is removed at once" {
  play(() => {
    tour = plan_whole_valley()
    ((bea, _), since) = (hold_beyond_birch(tour), checkpoint())
    bea.send(tour.cancel(birch, 9))
    tour.mara.send(Server.halls.remove(tour.id, birch))
    wait(15m)
    expect subjects_to(since, "cal") == [warning]
  })
}

test "a driving time that's corrected just after a harmless cancellation sends no warning" {
  play(() => {
    tour = plan_whole_valley()
    tour.set_drive(ash, cove, 240)
    ((bea, _), since) = (hold_beyond_birch(tour), checkpoint())
    bea.send(tour.cancel(birch, 9))
    tour.set_drive(ash, cove, 241)
    wait(15m)
    expect subjects_to(since, "cal").is_empty()
    expect not mail_to(since, "mara")[0].body.contains("at risk")
  })
}

test "a waiting warning is dropped once the hold has ended or is safe, and isn't about a later one" {
  outcome = each("released", "safe", "held again")
  play(() => {
    tour = plan_whole_valley()
    ((bea, cal), since) = (hold_beyond_birch(tour), checkpoint())
    set_peer("smtp", :down)
    bea.send(tour.cancel(birch, 9))
    wait(1m)
    if outcome != "released" { tour.set_drive(ash, cove, 240) }
    if outcome != "safe" { cal.send(tour.release(cove, 10)) }
    if outcome == "held again" {
      _ = cal.send(tour.hold(cove, 10))
      tour.set_drive(ash, cove, 241)
    }

    set_peer("smtp", :ok)
    wait(15m)
    expect subjects_to(since, "cal").is_empty()
    expect mail_to(since, "mara").all(it => not it.body.contains("at risk"))
  })
}

test "each hold has its own warning, which outlasts a new last day" {
  play(() => {
    tour = plan_whole_valley()
    tour.set_drive(ash, dale, 500)
    tour.set_drive(cove, dale, 60)
    (bea, cal) = hold_beyond_birch(tour)
    _ = tour.mara.send(tour.hold(dale, 12))
    for hall in [birch, dale] { tour.join(cal, hall) }

    since = checkpoint()
    set_peer("smtp", :down)
    bea.send(tour.cancel(birch, 9))
    _ = tour.mara.send(tour.set_last_day(cove, 10, from: 7, to: 6))
    wait(1m)
    set_peer("smtp", :ok)
    wait(15m)
    expect subjects_to(since, "cal").sorted() == [
      cancelled,
      warning,
      "Spring: Cove's hold on Wed 10 Mar now lasts until Sat 6 Mar",
      "Spring: Dale's hold on Fri 12 Mar is at risk",
    ]
    expect mail_to(since, "mara")[0].body.lines()[5..10] == [
      "Cove's hold on Wed 10 Mar is at risk.",
      "Ash to Cove takes 4h 1m, and the limit for 2 days is 4h.",
      "",
      "Dale's hold on Fri 12 Mar is at risk.",
      "Ash to Dale takes 8h 20m, and the limit for 4 days is 8h.",
    ]
  })
}

test "a warning has no address or link that someone gave as a name" {
  play(() => {
    tour = plan_whole_valley()
    ((bea, _), code) = (hold_beyond_birch(tour), tour.listed(birch).link_code)
    name = "Ash ann@example.com {code}"
    tour.rename(ash, name)
    since = checkpoint()
    bea.send(tour.cancel(birch, 9))
    wait(15m)
    expect subjects_to(since, "cal") == [warning] and since.places_reached(code).is_empty()
    expect since.places_reached("ann@example.com") == [:mail("mara@example.com")]
  })
}
