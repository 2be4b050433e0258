#!/usr/bin/env python3
# Fills the built server's memory, and checks that a hall can still cancel, confirm or release,
# that a volunteer can leave, and that people are emailed. After `stet build`:
#     PORT=8090 PROGRAM="$PWD/tmp/main" slow/full_server.py
import os
import sys
import tempfile

sys.dont_write_bytecode = True
sys.path.insert(0, os.path.join(os.path.dirname(os.path.abspath(__file__)), "..", "test"))
from limits import Person, Server, day, details, hold_beyond_one_show, plan, wait_for, wait_until


def first_refusal(replies):
    return next(status for status, _ in replies if status != 200)


def book_and_cancel(person, **show):
    while True:
        yield person.post("shows/reserve", **show, held=None)
        yield person.post("shows/cancel", **show, reason="x" * 500)


with tempfile.TemporaryDirectory() as folder:
    os.chdir(folder)

    # The store's reserve is about 2% of its memory, which on a smaller server is too little.
    with Server("full", 320):
        mara, ann = Person("mara"), Person("ann")
        tour = plan(mara, 4)
        code = mara.send("halls/list", tour_id=tour)[0]["link_code"]
        ann.send("volunteers/join", tour_id=tour, hall=1, code=code)
        ann.send("shows/reserve", tour_id=tour, hall=1, date=day(1), held=None)
        holds = [dict(tour_id=tour, hall=hall, date=day(20 * hall)) for hall in (3, 4)]
        for hall, hold in zip(mara.send("halls/list", tour_id=tour)[2:], holds):
            ann.send("volunteers/join", tour_id=tour, hall=hall["number"], code=hall["link_code"])
            mara.send("holds/make", **hold, last_day=None)
        stepping_stone = hold_beyond_one_show(mara, ann, leaves=400)
        strangers = [Person(f"stranger{number}") for number in range(150)]

    # The restart frees the memory that hashed all those passwords.
    with Server("full", 320):
        for person in [mara, ann, *strangers]:
            person.connection.close()
        plans = (
            stranger.post("tours/create", details=details(leaves, leaves + 1))
            for stranger in strangers
            for leaves in range(0, 400, 2)
        )
        assert first_refusal(plans) == 507

        # Smaller changes then use up what's left.
        assert first_refusal(book_and_cancel(mara, tour_id=tour, hall=2, date=day(9))) == 507

        # The reserve is only for small changes, so the longest reason wouldn't fit. This one
        # only does because the cancellation saves no job for its email.
        reason = "The hall is flooded.".ljust(1_000, "!")
        ann.send("shows/cancel", tour_id=tour, hall=1, date=day(1), reason=reason)
        wait_for(r"Tour: Hall 00 on .* is cancelled")
        wait_for("The hall is flooded")

        mara.send("holds/confirm", **holds[0])
        mara.send("holds/release", **holds[1])
        wait_for(r"Tour: Hall 02 is booked for")
        wait_for(r"Tour: Hall 03's hold on .* is released")

        mara.send("shows/cancel", **stepping_stone, reason=reason)
        wait_until(lambda log: log.count("Another hall's show was cancelled") == 59, "every warning")
        ann.send("volunteers/leave", tour_id=tour, hall=1)
