import calls { Edit }
import tasks
import server/scenarios { anonymous, kill, start, wait }
import ./account { joined, signed_in }
import ./fixtures { ash, birch, cove, dale, spring }
import ./main { play }
import ./scenery { plan_valley }
import ./tours { Details }

with scenarios

test "of two halls that book at once, only one gets a night that rules out the other's" {
  cove_day = each(12, 13)
  play(() => {
    tour = plan_valley()
    people = [tour.volunteer("ann", ash), tour.volunteer("cy", cove)]
    requests = [tour.reserve(ash, 12), tour.reserve(cove, cove_day)]
    simulate(only: [], () => {
      replies = tasks.map_index(2, i => people[i].post_call(requests[i]))
      expect replies.count(reply => reply.status() == 200) == 1
      expect replies.count(
        reply => reply.contains("has that night") or reply.contains("takes 4h 1m")
      ) == 1
    })
  })
}

test "three halls that book three nights at once don't pass the limit of two in a row" {
  play(() => {
    (tour, halls) = (plan_valley(), [ash, birch, dale])
    people = halls.map(hall => tour.volunteer("helper{hall}", hall))
    simulate(only: [], () => {
      replies = tasks.map_index(3, i => people[i].post_call(tour.reserve(halls[i], 10 + i)))
      expect replies.count(reply => reply.status() == 200) == 2
      expect replies.count(reply => reply.contains("3 shows in a row, and the limit is 2")) == 1
    })
  })
}

test "a booking and a lower limit that rules it out can't both be saved" {
  play(() => {
    tour = plan_valley()
    cy = tour.volunteer("cy", cove)
    lowering =
      Server.tours.update(tour.id, Edit.of(spring(), Details { ..spring(), daily_minutes: 90 }))
    simulate(only: [], () => {
      replies = tasks.map_index(2, i => if i == 0 {
        cy.post_call(tour.reserve(cove, 10))
      } else {
        tour.mara.post_call(lowering)
      })

      expect replies.count(reply => reply.status() == 200) == 1
      expect replies.count(reply => reply.contains("takes 5h, and the limit for 3 days is 4h 30m"))
        == 1
    })
  })
}

test "nobody else can book, move or cancel for a hall" {
  play(() => {
    tour = plan_valley()
    (ann, bo) = (tour.volunteer("ann", ash), tour.volunteer("bo", birch))
    ann.send(tour.reserve(ash, 10))
    for outsider in [copy bo, joined("mal"), signed_in("admin")] {
      for request in [
        tour.cancel(ash, 10),
        tour.reserve(ash, 12, from: 10),
        tour.reserve(dale, 14),
      ] {
        expect outsider.send(request) fails e and e.message == "That isn't one of your halls."
      }
    }

    expect anonymous().send(tour.cancel(ash, 10)) fails e and e.kind is :signed_out
    expect bo.send(tour.cancel(birch, 10)) fails e and e.message == changed_meanwhile
    expect bo.send(tour.reserve(birch, 12, from: 10)) fails e and e.message == changed_meanwhile
    expect bo.send(tour.reserve(birch, 10)) fails e and e.message == "Ash has that night."
  })
}

test "a volunteer whose screen is behind doesn't undo what another has booked" {
  play(() => {
    tour = plan_valley()
    (ann, al) = (tour.volunteer("ann", ash), tour.volunteer("al", ash))
    ann.send(tour.reserve(ash, 10))
    expect al.send(tour.reserve(ash, 12)) fails e and e.message == changed_meanwhile
    ann.send(tour.reserve(ash, 11, from: 10))
    expect al.send(tour.cancel(ash, 10)) fails e and e.message == changed_meanwhile
  })
}

test "a move that's refused keeps the old night, and so does a restart" {
  play(() => {
    tour = plan_valley()
    tour.mara.send(tour.reserve(cove, 12))
    expect tour.mara.send(tour.reserve(cove, 9, from: 12)) fails e
      and e.message == "Home to Cove takes 5h, and the limit for 2 days is 4h."
    kill()
    start([])
    expect tour.mara.send(tour.reserve(ash, 12)) fails e and e.message == "Cove has that night."
  })
}

test "once the tour is under way, the past can't be booked, moved or cancelled" {
  play(() => {
    tour = plan_valley()
    tour.mara.send(tour.reserve(ash, 8))
    wait(24h * 8)
    expect tour.mara.send(tour.reserve(birch, 9)) fails e
      and e.message == "It's too late to book that night."
    expect tour.mara.send(tour.reserve(ash, 12, from: 8)) fails e
      and e.message == "This hall has already had its show."
    expect tour.mara.send(tour.cancel(ash, 8)) fails e
      and e.message == "That show has already taken place."
    tour.mara.send(tour.reserve(birch, 10))
  })
}

test "a move can't leave her a journey that a new booking would be refused for" {
  play(() => {
    tour = plan_valley()
    tour.book([(ash, 8), (birch, 13), (cove, 14)])
    wait(24h * 11)
    expect tour.mara.send(tour.reserve(birch, 16, from: 13)) fails e
      and e.message.ends_with("Ash to Cove takes 4h 1m, and the limit for 2 days is 4h.")
  })
}
