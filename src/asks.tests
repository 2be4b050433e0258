import calls { Edit }
import tasks
import test_tabs { BrowserTab, css }
import server/scenarios {
  Checkpoint, TestClient, becomes_true, checkpoint, kill, set_peer, start, wait,
}
import ./fixtures { ash, birch, cove, dale, march }
import ./halls
import ./inbox { mail_to, recipients }
import ./main { play }
import ./scenery { Valley, plan_whole_valley }

with scenarios

data Team { tour: Valley, bo: TestClient, cy: TestClient, dee: TestClient }

// Ash has the 9th, and Birch has this night. Dale has two volunteers, and each other hall one.
fn booked(night: Int = 12) -> Team {
  tour = plan_whole_valley()
  (_, bo, cy) =
    (tour.volunteer("ann", ash), tour.volunteer("bo", birch), tour.volunteer("cy", cove))
  (dee, _) = (tour.volunteer("dee", dale), tour.volunteer("don", dale))
  tour.book([(ash, 9)])
  bo.send(tour.reserve(birch, night))
  Team { tour, bo, cy, dee }
}

// The same, once Birch has cancelled and the mail about that has gone.
fn cancelled(night: Int = 12, reason: Str = "") -> Team {
  team = booked(night: night)
  team.bo.send(team.tour.cancel(birch, night, reason: reason))
  wait(1m)
  team
}

fn refusal(tour: Valley, hall: Int, day: Int) -> Text {
  tour.mara.send(tour.ask(hall, day)) catch e { return e.message }
  "It wasn't refused."
}

fn date_book_of(tour: Valley) -> BrowserTab { tour.mara.open_tab("/tours/{tour.id}/dates") }

// The halls that the notice lists, the ones that have a button, and what it says of the rest.
fn notice(tab: BrowserTab) -> (List<Text>, List<Text>, List<Text>) {
  listed = tab.texts(css(".vacancy .candidates b"))
  offered = listed.filter(name => tab.is_visible("Ask {name} to fill Fri 12 Mar"))
  (listed, offered, tab.texts(css(".ask-note")))
}

test "she asks a hall from the notice, which says so until the night is booked" with test_tabs {
  play(() => {
    Team { tour, dee, .. } = cancelled()
    (tab, before, since) = (date_book_of(tour), tour.summaries(), checkpoint())
    expect notice(tab) == (["Cove", "Dale"], ["Cove", "Dale"], [])
    tab.set_network(each(:ok, :lost_reply(1)))
    tab.click("Ask Dale to fill Fri 12 Mar")
    expect becomes_true(45s, () => tab.is_visible("Dale's volunteers will be emailed."))
    expect notice(tab) == (["Cove", "Dale"], ["Cove"], ["Dale has been asked."])
    expect tour.summaries() == ["Dale is asked to fill Fri 12 Mar"] + before
    wait(15m)
    expect recipients(since) == ["dee", "don"]

    // A night's own dialog isn't the notice.
    tab.click("Fri 12 Mar: 3 halls fit")
    expect tab.count(css("dialog button", text: "Book")) == 3
    expect tab.count(css("dialog button", text: "Ask")) == 0
    tab.click("Close")

    dee.send(tour.reserve(dale, 12))
    expect becomes_true(15s, () => tab.count(css(".vacancy")) == 0)
  })
}

test "a hall can be asked again once the night is booked and cancelled again" with test_tabs {
  play(() => {
    Team { tour, cy, .. } = cancelled()
    since = checkpoint()
    tour.mara.send(tour.ask(dale, 12))
    cy.send(tour.reserve(cove, 12))
    expect refusal(tour, birch, 12) == "That night isn't waiting to be filled. Have another look."
    cy.send(tour.cancel(cove, 12))

    tab = date_book_of(tour)
    expect notice(tab) == (["Birch", "Dale"], ["Birch", "Dale"], [])
    tab.click("Ask Dale to fill Fri 12 Mar")
    wait(1m)
    expect mail_to(since, "dee").map(it => it.body.lines()[3])
      == ["The show at Birch was cancelled.", "The show at Cove was cancelled."]
  })
}

test "of two asks at once only one counts, and it outlasts a restart" with test_tabs {
  play(() => {
    tour = cancelled().tour
    (before, since) = (tour.summaries(), checkpoint())
    simulate(only: [], () => {
      statuses = tasks.map_index(2, _ => tour.mara.post_call(tour.ask(dale, 12)).status())
      expect statuses.sorted() == [200, 400]
      wait(5s)
    })

    kill()
    start([])
    expect notice(date_book_of(tour)) == (["Cove", "Dale"], ["Cove"], ["Dale has been asked."])
    expect refusal(tour, dale, 12) == "Dale has already been asked."
    expect tour.summaries() == ["Dale is asked to fill Fri 12 Mar"] + before
    wait(15m)
    expect recipients(since) == ["dee", "don"]
  })
}

test "only she can ask, and only a hall that could fill a cancelled night" {
  play(() => {
    Team { tour, bo, dee, .. } = cancelled(night: 11)
    (before, since) = (tour.summaries(), checkpoint())
    for (hall, name) in [(cove, "Cove"), (ash, "Ash"), (birch, "Birch")] {
      expect refusal(tour, hall, 11) == "{name} couldn't fill that night. Have another look."
    }

    expect refusal(tour, dale, 13) == "That night isn't waiting to be filled. Have another look."
    expect refusal(tour, 9, 11) == "That hall is no longer on the tour."
    for person in [copy dee, copy bo] {
      expect person.send(tour.ask(dale, 11)) fails e
        and e.message == "That isn't one of your tours."
    }

    wait(15m)
    expect tour.summaries() == before and recipients(since).is_empty()
    tour.mara.send(tour.ask(dale, 11))
  })
}

test "nobody can be asked while the night is held or taken off" {
  play(() => {
    Team { tour, cy, .. } = cancelled()
    _ = cy.send(tour.hold(cove, 12))
    for hall in [cove, dale] { expect refusal(tour, hall, 12).contains("couldn't fill") }
    cy.send(tour.release(cove, 12))
    tour.mara.send(tour.ask(dale, 12))

    tour.mara.send(Server.date_book.set_night_off(tour.id, march(12), true))
    expect refusal(tour, cove, 12).contains("couldn't fill")
    tour.mara.send(Server.date_book.set_night_off(tour.id, march(12), false))
    expect refusal(tour, dale, 12) == "Dale has already been asked."
    tour.mara.send(tour.ask(cove, 12))
  })
}

test "a hall with no volunteer but her can't be asked, and the notice says so" with test_tabs {
  play(() => {
    tour = cancelled().tour
    tour.remove_volunteer(cove, "cy")
    without_cove: (List<Text>, List<Text>, List<Text>) =
      (["Cove", "Dale"], ["Dale"], ["Cove has no volunteer to ask."])
    expect notice(date_book_of(tour)) == without_cove
    expect refusal(tour, cove, 12) == "Cove has no volunteer to email."
    tour.join(tour.mara, cove)
    expect notice(date_book_of(tour)) == without_cove
    expect refusal(tour, cove, 12) == "Cove has no volunteer to email."

    _ = tour.volunteer("cat", cove)
    since = checkpoint()
    tour.mara.send(tour.ask(cove, 12))
    wait(15m)
    expect recipients(since) == ["cat"]
    tour.remove_volunteer(cove, "cat")
    expect notice(date_book_of(tour)).2 == ["Cove has been asked."]
  })
}

test "an ask doesn't count toward its hall's 50 lines, which don't hold it back either" {
  play(() => {
    Team { tour, dee, .. } = cancelled()
    dee.send(tour.reserve(dale, 15))
    for i in 0..47 { dee.send(tour.reserve(dale, 16 - i % 2, from: 15 + i % 2)) }
    dee.send(tour.cancel(dale, 16))
    tour.mara.send(tour.ask(dale, 12))
    dee.send(tour.reserve(dale, 12))
    expect dee.send(tour.reserve(dale, 13, from: 12)) fails e and e.message.contains("too often")

    dee.send(tour.cancel(dale, 12))
    tour.book([(birch, 12)])
    tour.mara.send(tour.cancel(birch, 12))
    tour.mara.send(tour.ask(dale, 12))
  })
}

test "during the tour, she can ask the halls that she could still reach" with test_tabs {
  day = each(10, 12)
  play(() => {
    Team { tour, bo, .. } = booked()
    wait(24h * 9)
    bo.send(tour.cancel(birch, 12))
    wait(24h * (day - 10))
    expect refusal(tour, cove, 12).contains("couldn't fill")
    tab = date_book_of(tour)
    if day == 10 {
      expect notice(tab) == (["Dale"], ["Dale"], [])
      tab.click("Ask Dale to fill Fri 12 Mar")
      expect notice(tab) == (["Dale"], [], ["Dale has been asked."])
    } else {
      expect tab.is_visible("Fri 12 Mar is free again") and notice(tab) == ([], [], [])
      expect refusal(tour, dale, 12).contains("couldn't fill")
    }
  })
}

test "each of the hall's volunteers is told how the night came free, but never why" {
  reason = each("", "The treasurer has left.")
  play(() => {
    tour = cancelled(reason: reason).tour
    since = checkpoint()
    tour.mara.send(tour.ask(dale, 12))
    wait(15m)
    expect recipients(since) == ["dee", "don"]
    for sent in since.outgoing_calls("MAIL") {
      expect sent.header("subject") == "Spring: Dale is asked to fill Fri 12 Mar"
      expect sent.body.lines() == [
        "Dale is asked to fill Fri 12 Mar.",
        "mara asked at 09:01 on Mon 1 Mar.",
        "",
        "The show at Birch was cancelled.",
        "The night isn't held for you, so another hall may take it first.",
        "",
        "Your hall's calendar: https://app.example/book/{tour.id}/{dale}",
      ]
    }

    expect since.places_reached("treasurer").is_empty()
  })
}

test "a waiting ask is sent though the night has gone, but not to a volunteer who was removed" {
  play(() => {
    Team { tour, cy, .. } = cancelled()
    since = checkpoint()
    set_peer("smtp", :down)
    tour.mara.send(tour.ask(dale, 12))
    wait(1m)
    tour.remove_volunteer(dale, "don")
    cy.send(tour.reserve(cove, 12))
    set_peer("smtp", :ok)
    wait(15m)
    expect recipients(since) == ["dee", "mara"]
    expect mail_to(since, "mara")[0].body.starts_with("Cove is booked")
  })
}

test "each ask's email names the hall of its own cancellation, however late it's sent" {
  play(() => {
    Team { tour, cy, .. } = cancelled()
    since = checkpoint()
    set_peer("smtp", :down)
    tour.mara.send(tour.ask(dale, 12))
    cy.send(tour.reserve(cove, 12))
    cy.send(tour.cancel(cove, 12))
    tour.mara.send(tour.ask(dale, 12))
    tour.mara.send(Server.halls.remove(tour.id, birch))
    wait(1m)
    set_peer("smtp", :ok)
    wait(15m)
    expect mail_to(since, "dee").map(it => it.body.lines()[3]).sorted()
      == ["The show at Birch was cancelled.", "The show at Cove was cancelled."]
  })
}

test "an ask's email has no address or link that was in the cancelled hall's name" {
  play(() => {
    Team { tour, bo, .. } = booked()
    name = "bo@example.com {tour.listed(birch).link_code}"
    tour.rename(birch, name)
    bo.send(tour.cancel(birch, 12))
    since = checkpoint()
    tour.mara.send(tour.ask(dale, 12))
    wait(1m)
    expect mail_to(since, "dee").map(it => it.body.lines()[3])
      == ["The show at [address removed] [code removed] was cancelled."]
  })
}
