// Makes random changes while the relay is down, beside a list of the emails that each volunteer is
// owed. When the relay is back, just those have to arrive.
import random { Rng }
import server/scenarios { TestClient, checkpoint, kill, set_peer, start, wait }
import ./account { joined }
import ./halls
import ./history
import ./holds
import ./main { play }
import ./outbox { subjects_to }
import ./route { ash, birch, cove, dale }
import ./scenery { Valley, plan_whole_valley }
import ./shows
import ./terms { Place }
import ./tours { march }
import ./volunteers

with scenarios

const names: List<Text> = ["mara", "ann", "bea"]

data Owed { hall: Place, name: Text, subject: Text }

data Outage {
  tour: Valley,
  people: Map<Text, TestClient>,
  halls: List<Place> = [ash, birch, cove, dale],
  volunteers: Set<(Place, Text)> = Set(),
  owed: List<Owed> = [],
}

fn Outage.person(self, name: Str) -> TestClient { @people.get(name) else panic("they've joined") }

fn Outage.join(edit self, hall: Place, name: Text) {
  @person(name).send(Server.volunteers.join(@tour.id, hall, @tour.listed(hall).link_code))
  _ = @volunteers.add((hall, name))
}

fn Outage.remove_volunteer(edit self, hall: Place, name: Text) {
  if not @volunteers.swap_remove((hall, name)) { return }
  @tour.remove_volunteer(hall, name)
  @owed.retain(it => (it.hall, it.name) != (hall, name))
}

// This takes nothing off the list, so an email that it loses is missed.
fn Outage.remove_hall(edit self, hall: Place) {
  listed = @tour.listed(hall)
  is_removed = @tour.mara.post_call(Server.halls.remove(@tour.id, hall)).status() == 200
  expect is_removed
    == (listed.night is none and listed.on_hold is none and @owed.all(it => it.hall != hall))
  if is_removed { @halls.retain(other => other != hall) }
}

// Books, moves, cancels, holds or releases, unless that's refused.
fn Outage.change_night(edit self, edit rng: Rng, hall: Place, name: Text) {
  by = if @volunteers.has((hall, name)) { name } else { "mara" }
  (person, listed, date) = (@person(by), @tour.listed(hall), march(8 + rng.below(10)))
  reply = match (listed.night, listed.on_hold, rng.below(3)) {
    (some(night), _, 0 | 1) => person.post_call(Server.shows.cancel(@tour.id, hall, night, ""))
    (_, some(night), 0) => person.post_call(Server.holds.release(@tour.id, hall, night))
    (none, none, 0) => person.post_call(Server.holds.make(@tour.id, hall, date, none))
    else => person.post_call(Server.shows.reserve(@tour.id, hall, date, listed.night))
  }

  if reply.status() != 200 { return }
  line = copy @tour.mara.send(Server.history.recent(@tour.id, none)).lines[0]
  @owe(hall, by, line.summary)
}

fn Outage.owe(edit self, hall: Place, by: Str, news: Str) {
  for name in names {
    if @volunteers.has((hall, name)) and name != by and name != "mara" {
      @owed.push(Owed { hall, name, subject: "Spring: {news}" })
    }
  }
}

fn Outage.step(edit self, edit rng: Rng) {
  (hall, name) = (@halls[rng.below(@halls.size)], names[rng.below(names.size)])
  match rng.below(16) {
    0..=1 => @join(hall, name)
    2 => @remove_volunteer(hall, name)
    3..=5 => if @halls.size > 1 { @remove_hall(hall) }
    6..=7 => wait(5s)
    8 => {
      kill()
      start([])
    }
    else => @change_night(edit rng, hall, name)
  }
}

test "after an outage, each volunteer gets just the emails that they're owed" (seed: u32) {
  set_time_limit(120s)
  play(() => {
    var rng = random.new(seed)
    tour = plan_whole_valley()
    people = Map.of(names, name => (name, if name == "mara" { tour.mara } else { joined(name) }))
    var outage = Outage { tour, people }
    for hall in ash..=dale {
      for name in names {
        if rng.below(3) > 0 { outage.join(hall, name) }
      }
    }

    for _ in 0..2 {
      since = checkpoint()
      set_peer("smtp", :down, optional: true)
      for _ in 0..20 { outage.step(edit rng) }
      set_peer("smtp", :ok)
      wait(15m)
      for name in names[1..] {
        owed = outage.owed.filter(it => it.name == name).map(it => it.subject)
        expect subjects_to(since, name).sorted() == owed.sorted()
      }

      outage.owed.clear()
    }
  })
}
