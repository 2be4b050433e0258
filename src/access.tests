import calls { Edit }
import server/access_test { Customer }
import server/scenarios { TestClient, anonymous, checkpoint }
import server/two_worlds
import ./account { joined, mailed_code, signed_in }
import ./asks
import ./choices
import ./date_book
import ./drives
import ./fixtures { ash, birch, dale, march, spring }
import ./halls
import ./history
import ./holds
import ./itinerary
import ./main { play }
import ./people { invited }
import ./reset
import ./scenery { Valley, plan_halls, plan_valley, plan_valley_as }
import ./shows
import ./tours { Details }
import ./vacancies
import ./volunteers

// This fails if a user can see or change what's another's, or use what's only for staff. It finds
// each export by itself, so this only lists what's meant to be shared.
test "each route keeps users apart" with scenarios {
  set_time_limit(5m)
  access_test.run(play, set_up_users, [
    :shared("/_calls/account/join"),
    :shared("/_calls/reset/*"),
    :shared("/_calls/tours/zone_names"),

    // A hall's link is meant to work for whoever has it.
    :shared_input("POST /_calls/volunteers/invitation", "tour_id"),
    :shared_input("POST /_calls/volunteers/invitation", "code"),
    :shared_input("POST /_calls/volunteers/join", "tour_id"),
    :shared_input("POST /_calls/volunteers/join", "code"),
  ])
}

// The test above lets a `:shared` route send anything. This one plays a scene twice, changing only
// a secret, and fails if any route then sends an outsider something different. Each of the app's
// secrets has such a test.
test "only staff can tell what a member's email address is" with scenarios {
  set_time_limit(5m)
  two_worlds.run(play, worlds => {
    (admin, (bo, _)) = (signed_in("admin"), invited("bo"))
    _ = worlds.secretly_either(
      owner: admin,
      outsiders: [bo, anonymous()],
      () => admin.post_call(Server.people.invite("Ann", "ann@example.com", :member)),
      () => admin.post_call(Server.people.invite("Ann", "amy@example.com", :member)),
    )

    for outsider in [copy bo, anonymous()] { pry(outsider, "", "") }
  })
}

test "no other hall can tell why a hall cancelled" with scenarios {
  set_time_limit(5m)
  two_worlds.run(play, worlds => {
    (tour, rex) = (plan_valley(), joined("rex"))
    (ann, bo) = (tour.volunteer("ann", ash), tour.volunteer("bo", birch))
    ann.send(tour.reserve(ash, 10))
    _ = worlds.secretly_either(
      owner: tour.mara,
      outsiders: [bo, rex],
      () => ann.post_call(tour.cancel(ash, 10, reason: "damp")),
      () => ann.post_call(tour.cancel(ash, 10, reason: "debt")),
    )

    bo.send(tour.reserve(birch, 10))
    bo.send(tour.cancel(birch, 10))
    for outsider in [copy bo, copy rex] { pry(outsider, tour.id, tour.listed(ash).link_code) }
    reset_password(rex)
  })
}

// During the tour, the other halls' calendars are worked out from the line that has the reason.
test "no other hall can tell why a hall cancelled, even once she may be at that hall"
    with scenarios {
  set_time_limit(5m)
  two_worlds.run(play, worlds => {
    (tour, rex) = (plan_valley(), joined("rex"))
    (ann, bo) = (tour.volunteer("ann", ash), tour.volunteer("bo", birch))
    tour.set_drive(ash, birch, 300)
    ann.send(tour.reserve(ash, 10))
    scenarios.wait(24h * 7)
    _ = worlds.secretly_either(
      owner: tour.mara,
      outsiders: [bo, rex],
      () => ann.post_call(tour.cancel(ash, 10, reason: "damp")),
      () => ann.post_call(tour.cancel(ash, 10, reason: "debt")),
    )

    expect bo.post_call(tour.reserve(birch, 10)).contains("The performer may be at Ash.")
    bo.send(tour.reserve(birch, 12))
    bo.send(tour.cancel(birch, 12))
    for outsider in [copy bo, copy rex] { pry(outsider, tour.id, tour.listed(ash).link_code) }
    reset_password(rex)
  })
}

// Sends the calls that two_worlds can't find arguments for, or has too many combinations of.
fn pry(outsider: TestClient, id: Str, code: Str) {
  _ = outsider.post_call(Server.tours.update(id, Edit.of(spring(), spring())))
  _ = outsider.post_call(Server.date_book.candidates(id, march(10)))
  _ = outsider.post_call(Server.date_book.set_night_off(id, march(12), true))
  earlier = Edit.of(march(7), march(6))
  for hall in [ash, birch] {
    _ = outsider.post_call(Server.choices.for_hall(id, hall))
    _ = outsider.post_call(Server.volunteers.invitation(id, hall, code))
    _ = outsider.post_call(Server.shows.reserve(id, hall, march(10), none))
    _ = outsider.post_call(Server.shows.cancel(id, hall, march(10), ""))
    _ = outsider.post_call(Server.holds.make(id, hall, march(15), none))
    _ = outsider.post_call(Server.holds.set_last_day(id, hall, march(15), earlier))
    _ = outsider.post_call(Server.holds.confirm(id, hall, march(14)))
    _ = outsider.post_call(Server.holds.release(id, hall, march(15)))
    _ = outsider.post_call(Server.asks.ask(id, hall, march(10)))
  }
}

// This signs Rex out, so he's an outsider of his own, and the others can go on prying.
fn reset_password(rex: TestClient) {
  since = checkpoint()
  rex.send(Server.reset.send_link("rex@example.com"))
  rex.send(Server.reset.set_password(mailed_code("rex", since), "another-password"))
}

// Outsiders are given every code that the scene shows to anyone, and a link is meant to work for
// whoever has it. So the two worlds have different links, and the scene only shows an old one.
test "no volunteer can tell what a hall's link is" with scenarios {
  set_time_limit(5m)
  two_worlds.run(play, worlds => {
    (tour, rex) = (plan_valley(), joined("rex"))
    (ann, bo) = (tour.volunteer("ann", ash), tour.volunteer("bo", birch))
    (old_code, replacing) =
      (tour.listed(birch).link_code, Server.volunteers.replace_link(tour.id, birch))
    _ = worlds.secretly_either(
      owner: tour.mara,
      outsiders: [ann, bo, rex],
      () => tour.mara.post_call(replacing),
      () => {
        tour.mara.send(replacing)
        tour.mara.post_call(replacing)
      },
    )

    for outsider in [copy ann, copy bo, copy rex] { pry(outsider, tour.id, old_code) }
    reset_password(rex)
  })
}

test "no volunteer can tell which address another has joined with" with scenarios {
  set_time_limit(5m)
  two_worlds.run(play, worlds => {
    (tour, rex) = (plan_valley(), joined("rex"))
    (ann, bo) = (tour.volunteer("ann", ash), tour.volunteer("bo", birch))
    (cy, di, code) = (joined("cy"), joined("di"), tour.listed(birch).link_code)
    joining = Server.volunteers.join(tour.id, birch, code)
    _ = worlds.secretly_either(
      owner: tour.mara,
      outsiders: [ann, bo, rex],
      () => cy.post_call(joining),
      () => di.post_call(joining),
    )

    for outsider in [copy ann, copy bo, copy rex] { pry(outsider, tour.id, code) }
    reset_password(rex)
  })
}

// This leaves out signing in, which reads no tour. It sets a random cookie, and the simulation
// draws another one once a tour has been given its id.
test "neither a stranger nor the site's staff can tell that a tour exists" with scenarios {
  set_time_limit(5m)
  two_worlds.run(
    play,
    worlds => {
      (mara, ann, mal, admin) = (joined("mara"), joined("ann"), joined("mal"), signed_in("admin"))
      rex = joined("rex")

      // Outsiders are given what the owner can read, so that's a volunteer, who can't see the
      // links.
      listed = worlds.secretly(owner: ann, outsiders: [mal, admin, rex, anonymous()], () => {
        tour = plan_valley_as(mara)
        tour.join(ann, ash)
        tour.book([(ash, 9), (birch, 10)])
        ann.send(tour.cancel(ash, 9, reason: "damp"))

        // The outsiders get the links that the scene has shown, which must now tell them nothing.
        for hall in ash..=dale { mara.send(Server.volunteers.replace_link(tour.id, hall)) }
        mara.post_call(Server.tours.mine())
      })

      for outsider in [copy mal, copy admin, copy rex, anonymous()] {
        pry(outsider, listed.text_at("0.id"), "")
      }

      reset_password(rex)
    },
    except: ["POST /_calls/account/sign_in"],
  )
}

test "a volunteer can't use any of the performer's calls" with scenarios {
  play(() => {
    tour = plan_valley()
    (ann, id) = (tour.volunteer("ann", ash), tour.id)
    times = copy tour.mara.send(Server.drives.signposts(id))[ash].drives
    replies = [
      ann.post_call(Server.tours.update(id, Edit.of(spring(), spring()))),
      ann.post_call(Server.halls.list(id)),
      ann.post_call(Server.halls.add(id, "Elm")),
      ann.post_call(Server.halls.rename(id, ash, Edit.of("Ash", "Elm"))),
      ann.post_call(Server.halls.remove(id, birch)),
      ann.post_call(Server.drives.signposts(id)),
      ann.post_call(Server.drives.save(id, ash, Edit.of(times, times))),
      ann.post_call(Server.volunteers.replace_link(id, ash)),
      ann.post_call(Server.volunteers.remove(id, ash, tour.listed(ash).volunteers[0].user_id)),
      ann.post_call(Server.date_book.calendar(id)),
      ann.post_call(Server.date_book.candidates(id, march(10))),
      ann.post_call(tour.set_last_day(ash, 10, from: 7, to: 6)),
      ann.post_call(Server.itinerary.stages(id)),
      ann.post_call(Server.vacancies.list(id)),
      ann.post_call(tour.ask(ash, 10)),
      ann.post_call(Server.history.recent(id, none)),
    ]
    expect replies.all(reply => reply.contains("That isn't one of your tours."))
  })
}

// What staff may use comes after `except`, so that a route that's added later is refused them too.
const only_for_admins = """
  /_calls/people/* except /_calls/people/list /_calls/people/invite /_calls/people/withdraw
  /_calls/people/set_disabled
  """

// This is called for each of two users, on one server. If the test can't make an export work, it
// prints a line to add here, and a release waits for that.
fn set_up_users(name: Str) -> Customer {
  (tour, signed_out, admin) = (plan_halls(joined(name)), joined("old-{name}"), signed_in("admin"))
  expect signed_out.post("/_calls/sign_out", "").status() == 204
  ((clerk, _), (leaver, leaver_id)) =
    (invited("clerk-{name}", :staff), invited("left-{name}", :staff))
  (helper, helper_id) = invited("helper-{name}")
  for person in [copy leaver, copy helper] {
    tour.join(person, dale)
    _ = person.send(Server.choices.for_hall(tour.id, dale))
  }

  keep_busy(tour, name)
  Customer {
    people: [copy tour.mara],
    staff: [copy admin, copy clerk],  // They may see every user's data.
    staff_only: ["/_calls/people/*"],
    refused: [(signed_out, "/_calls/account/my_name"), (clerk, only_for_admins)],
    leavers: [
      (leaver, admin.new_call(Server.people.set_disabled(leaver_id, true))),
      (helper, tour.mara.new_call(Server.volunteers.remove(tour.id, dale, helper_id))),
    ],
  }
}

// Makes each call that only works with what an earlier one returned.
fn keep_busy(tour: Valley, name: Str) {
  tour.enter_drives()
  _ = tour.mara.send(Server.halls.rename(tour.id, ash, Edit.of("Ash", "Ash of {name}")))
  tour.join(tour.mara, ash)
  tour.mara.send(tour.reserve(ash, 9))
  tour.mara.send(tour.cancel(ash, 9))
  _ = tour.mara.send(tour.hold(ash, 9))
  tour.mara.send(tour.confirm(ash, 9))
  tour.mara.send(tour.cancel(ash, 9))
  tour.mara.send(tour.ask(dale, 9))
  _ = tour.mara.send(tour.hold(dale, 16))
  _ = tour.mara.send(tour.set_last_day(dale, 16, from: 7, to: 6))
  tour.mara.send(tour.release(dale, 16))
  _ = tour.mara.send(tour.hold(dale, 17))
  tour.mara.send(tour.reserve(ash, 10))
  tour.mara.send(tour.reserve(ash, 11, from: 10))
  tour.mara.send(Server.date_book.set_night_off(tour.id, march(14), true))
  renamed = Details { ..spring(), title: "Spring with {name}" }
  _ = tour.mara.send(Server.tours.update(tour.id, Edit.of(spring(), renamed)))
  tour.mara.send(Server.halls.remove(tour.id, birch))
}
