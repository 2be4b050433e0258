// Makes random changes while the relay is down, beside a list of the emails that each volunteer is
// owed. When the relay is back, just those have to arrive.
import random { Rng }
import test_tabs
import server/scenarios { Checkpoint, TestClient, checkpoint, kill, set_peer, start, wait }
import ../share/wording
import ./account { joined }
import ./date_book
import ./fixtures { ash, birch, cove, dale, march }
import ./halls
import ./holds
import ./inbox { mail_to, subjects_to }
import ./main { play }
import ./scenery { Valley, plan_whole_valley }
import ./shows
import ./terms { Place, home }

with scenarios

const names: List<Text> = ["mara", "ann", "bea"]

// A warning `may_go_unsent` once its hold has ended or been safe again.
data Owed { hall: Place, name: Text, news: Text, may_go_unsent: Bool = false }

data Outage {
  tour: Valley,
  people: Map<Text, TestClient>,
  halls: List<Place> = [ash, birch, cove, dale],
  volunteers: Set<(Place, Text)> = Set(),
  owed: List<Owed> = [],
  risks: Map<Place, Text> = Map(),  // what's to be said of each hold that's at risk
}

fn Outage.person(self, name: Str) -> TestClient { @people.get(name) else panic("they've joined") }

fn Outage.join(edit self, hall: Place, name: Text) {
  @tour.join(@person(name), hall)
  _ = @volunteers.add((hall, name))
}

fn Outage.remove_volunteer(edit self, hall: Place, name: Text, by_themselves: Bool) {
  if not @volunteers.swap_remove((hall, name)) { return }
  if by_themselves { @leave(hall, name) } else { @tour.remove_volunteer(hall, name) }
  if name != "mara" { @owed.retain(it => (it.hall, it.name) != (hall, name)) }
}

// All that changes in her list of halls is that they've gone from this one.
fn Outage.leave(self, hall: Place, name: Text) {
  var wanted = @tour.mara.send(Server.halls.list(@tour.id))
  for edit listed in wanted {
    if listed.number == hall { listed.volunteers.retain(it => it.name != name) }
  }

  tab = @person(name).open_tab("/book/{@tour.id}/{hall}")
  tab.click("Leave this hall")
  tab.click("Leave")
  tab.close()
  expect @tour.mara.send(Server.halls.list(@tour.id)) == wanted
}

// This takes nothing off the list, so an email that it loses is missed.
fn Outage.remove_hall(edit self, hall: Place) {
  listed = @tour.listed(hall)
  is_removed = @tour.mara.post_call(Server.halls.remove(@tour.id, hall)).status() == 200
  is_owed = @owed.any(it => it.hall == hall and not it.may_go_unsent)
  expect is_removed == (listed.night is none and listed.on_hold is none and not is_owed)
  if is_removed { @halls.retain(other => other != hall) }
}

// Books, moves, cancels, holds or releases, unless that's refused.
fn Outage.change_night(edit self, edit rng: Rng, hall: Place, name: Text) {
  by = if @volunteers.has((hall, name)) { name } else { "mara" }
  (person, listed, date) = (@person(by), @tour.listed(hall), march(8 + rng.below(10)))
  reply = match (listed.night, listed.on_hold, rng.below(3)) {
    (some(night), _, 0 | 1) => person.post_call(Server.shows.cancel(@tour.id, hall, night, ""))
    (_, some(night), 0) => person.post_call(Server.holds.release(@tour.id, hall, night))
    (none, none, 0 | 1) => person.post_call(Server.holds.make(@tour.id, hall, date, none))
    else => person.post_call(Server.shows.reserve(@tour.id, hall, date, listed.night))
  }

  if reply.status() != 200 { return }
  line = copy @tour.history()[0]
  @owe(hall, by, line.summary)
  for warned, warning in @new_risks() {
    if not line.summary.ends_with("is cancelled") { continue }
    @owe(warned, by, warning)
    if by != "mara" {
      @owed.push(Owed { hall: warned, name: "mara", news: warning })
    }
  }
}

// The holds that her date book has come to show as at risk.
fn Outage.new_risks(edit self) -> Map<Place, Text> {
  known = replace(edit @risks, Map())
  for entry in @tour.mara.send(Server.date_book.calendar(@tour.id)).entries {
    if entry.use is :held(hold) and hold.risk is not none {
      @risks[hold.held.hall] = "{hold.held.name}'s hold on {wording.day(entry.date)} is at risk"
    }
  }

  for edit owed in @owed {
    if known.get(owed.hall) == owed.news and not @risks.has(owed.hall) { owed.may_go_unsent = true }
  }

  var found = copy @risks
  found.retain((hall, _) => not known.has(hall))
  found
}

fn correct_drive(edit rng: Rng, tour: Valley, hall: Place) {
  tour.set_drive(home, hall, if rng.below(3) == 0 { 60 } else { 600 })
}

// Most halls are far from home, so their holds depend on the show at Ash.
fn plan_with_holds(edit rng: Rng) -> Valley {
  tour = plan_whole_valley()
  tour.book([(ash, 8)])
  for hall in birch..=dale {
    correct_drive(edit rng, tour, hall)
    _ = tour.mara.post_call(tour.hold(hall, 9 + rng.below(4)))
  }

  tour
}

fn Outage.owe(edit self, hall: Place, by: Str, news: Str) {
  for name in names {
    if @volunteers.has((hall, name)) and name != by and name != "mara" {
      @owed.push(Owed { hall, name, news })
    }
  }
}

fn Outage.step(edit self, edit rng: Rng) {
  (hall, name) = (@halls[rng.below(@halls.size)], names[rng.below(names.size)])
  match rng.below(16) {
    0..=1 => @join(hall, name)
    2 => @remove_volunteer(hall, name, by_themselves: rng.below(2) == 0)
    3..=4 => if @halls.size > 2 { @remove_hall(hall) }
    5 => {
      correct_drive(edit rng, @tour, hall)
      _ = @new_risks()
    }
    6..=7 => wait(5s)
    8 => {
      kill()
      start([])
    }
    else => @change_night(edit rng, hall, name)
  }
}

// Of the performer's emails, this only has what they say of holds at risk.
fn news_to(since: Checkpoint, name: Str) -> List<Text> {
  if name != "mara" {
    return subjects_to(since, name).map(it => it.replace("Spring: ", ""))
  }

  lines = mail_to(since, name).flat_map(it => it.body.lines().map(line => line.replace(".", "")))
  lines.filter(line => line.ends_with("is at risk"))
}

fn Outage.check_arrived(self, name: Str, arrived: [Text]) {
  theirs = @owed.filter(it => it.name == name)
  for news in arrived + theirs.map(it => it.news) {
    owed = theirs.filter(it => it.news == news)
    expect owed.count(it => not it.may_go_unsent) <= arrived.count(it => it == news) <= owed.size
  }
}

test "after an outage, each volunteer gets just the emails that they're owed" (seed: u32)
    with test_tabs {
  set_time_limit(120s)
  play(() => {
    var rng = random.new(seed)
    tour = plan_with_holds(edit rng)
    people = Map.of(names, name => (name, if name == "mara" { tour.mara } else { joined(name) }))
    var outage = Outage { tour, people }
    for hall in ash..=dale {
      for name in names {
        if rng.below(3) > 0 { outage.join(hall, name) }
      }
    }

    for _ in 0..2 {
      since = checkpoint()
      set_peer("smtp", :down, optional: true)
      for _ in 0..30 { outage.step(edit rng) }
      set_peer("smtp", :ok)
      wait(15m)
      for name in names { outage.check_arrived(name, news_to(since, name)) }
      outage.owed.clear()
    }
  })
}
