#!/usr/bin/env python3
# Takes the built server to its limits, with real memory and threads, which a scene doesn't have.
import concurrent.futures
import copy
import datetime
import http.client
import json
import os
import re
import subprocess
import time
import uuid

PORT = int(os.environ["PORT"])
FIRST_DAY = datetime.date.today() + datetime.timedelta(10)
LONGEST = "\N{PERFORMING ARTS}" * 2000


def wait_until(find, what):
    for _ in range(600):
        with open("log") as log:
            if found := find(log.read()):
                return found
        time.sleep(0.05)
    raise SystemExit(f"The server never logged {what}")


def wait_for(pattern, start=0):
    return wait_until(lambda log: re.search(pattern, log[start:]), pattern)


class Server:
    def __init__(self, data, megabytes, **mail):
        settings = {"DATA": data, "STET_MEMORY": f"{megabytes}M", "SMTP": "log"} | mail
        with open("log", "w") as log:
            self.process = subprocess.Popen(
                [os.environ["PROGRAM"]], env=os.environ | settings, stdout=log, stderr=log
            )

    def __enter__(self):
        wait_for(r"ready \d+")

    def __exit__(self, *_):
        self.process.terminate()
        self.process.wait()


class Person:
    def __init__(self, name):
        self.connection = http.client.HTTPConnection("127.0.0.1", PORT, timeout=60)
        self.headers = {"content-type": "application/json", "origin": f"http://127.0.0.1:{PORT}"}
        # The page sends a key with each mutation, but a script doesn't have to.
        self.sends_keys = True
        account = dict(name=name, email=f"{name}@example.com", password="a-password")
        with open("log") as log:
            start = len(log.read())
        self.send("account/join", **account, code=None)
        code = wait_for(r"Your code to join.*\n.* (\S+)\n", start)[1]
        self.send("account/join", **account, code=code)

    def post(self, call, **arguments):
        key = {"idempotency-key": uuid.uuid4().hex} if self.sends_keys else {}
        body = json.dumps(arguments, ensure_ascii=False).encode()
        self.connection.request("POST", f"/_calls/{call}", body, self.headers | key)
        reply = self.connection.getresponse()
        if cookies := reply.headers.get_all("set-cookie"):
            self.headers["cookie"] = "; ".join(cookie.split(";")[0] for cookie in cookies)
        return reply.status, json.loads(reply.read())

    def send(self, call, **arguments):
        status, result = self.post(call, **arguments)
        assert status == 200, (call, status, result)
        return result


def day(number):
    return str(FIRST_DAY + datetime.timedelta(number))


def details(leaves, returns, time_zone="UTC"):
    limits = dict(time_zone=time_zone, daily_minutes=120, shows_in_a_row=3)
    return dict(title="Tour", leaves=day(leaves), returns=day(returns), notes=LONGEST, **limits)


def plan(performer, halls, leaves=0, time_zone="UTC"):
    tour = performer.send("tours/create", details=details(leaves, leaves + 366, time_zone))
    for hall in range(halls):
        performer.send("halls/add", tour_id=tour, name=f"Hall {hall:02}")
    for place in range(halls + 1):
        was = performer.send("drives/signposts", tour_id=tour)[place]["drives"]
        change = dict(was=was, now=[drive | {"minutes": 60} for drive in was])
        performer.send("drives/save", tour_id=tour, place=place, change=change)
    return tour


def the_busiest_tour_fits_and_a_full_history_can_be_read():
    mara = Person("mara")
    tour = plan(mara, 60)

    # In one day, every hall books, moves ten times and cancels, and then does it all again.
    for hall in range(1, 61):
        for _ in range(2):
            booked = None
            for move in range(11):
                night = day(5 * hall + move % 2)
                mara.send("shows/reserve", tour_id=tour, hall=hall, date=night, held=booked)
                booked = night
            mara.send("shows/cancel", tour_id=tour, hall=hall, date=booked, reason=LONGEST)

    mara.send("shows/reserve", tour_id=tour, hall=2, date=day(9), held=None)
    holds = [dict(tour_id=tour, hall=hall, date=day(360 + hall)) for hall in (3, 4)]
    last_day = [mara.send("holds/make", **hold, last_day=None) for hold in holds][0]
    mara.sends_keys = False
    show = dict(tour_id=tour, hall=1, date=day(1))
    for _ in range((10_000 - 60 * 24 - 2) // 2):
        mara.send("shows/reserve", **show, held=None)
        mara.send("shows/cancel", **show, reason=LONGEST)

    for status, refusal in [
        mara.post("shows/reserve", **show, held=None),
        mara.post("holds/make", **show, last_day=None),
        mara.post("holds/set_last_day", **holds[0], change=dict(was=last_day, now=day(-2))),
    ]:
        assert status == 400 and "account is full" in refusal["message"], (status, refusal)
    mara.send("holds/release", **holds[0])
    mara.send("holds/confirm", **holds[1])
    mara.send("shows/cancel", **holds[1], reason="")
    mara.send("shows/cancel", tour_id=tour, hall=2, date=day(9), reason="")
    assert len(mara.send("date_book/calendar", tour_id=tour)["entries"]) == 366
    assert len(mara.send("vacancies/list", tour_id=tour)) == 63
    assert mara.send("itinerary/stages", tour_id=tour) == []


def a_tour_under_way_is_checked_and_mailed_through_a_long_history():
    ola, ann = Person("ola"), Person("ann")
    # The test may run across midnight, so she leaves today in a zone where that's far off.
    now = datetime.datetime.now(datetime.timezone.utc)
    zone, hours = ("Etc/GMT+12", -12) if 18 <= now.hour or now.hour < 6 else ("UTC", 0)
    today = ((now + datetime.timedelta(hours=hours)).date() - FIRST_DAY).days
    tour = plan(ola, 60, leaves=today, time_zone=zone)

    # Every hall uses its whole share of the history, and each is her next stop in turn.
    for hall in ola.send("halls/list", tour_id=tour):
        show = dict(tour_id=tour, hall=hall["number"])
        ann.send("volunteers/join", **show, code=hall["link_code"])
        for _ in range(25):
            ann.send("shows/reserve", **show, date=day(today + 1), held=None)
            ann.send("shows/cancel", **show, date=day(today + 1), reason="")

    was = ola.send("drives/signposts", tour_id=tour)[1]["drives"]
    far = [drive | {"minutes": 121} if drive["to"] == 2 else drive for drive in was]
    ola.send("drives/save", tour_id=tour, place=1, change=dict(was=was, now=far))
    status, refusal = ola.post("shows/reserve", tour_id=tour, hall=2, date=day(today + 1), held=None)
    assert status == 400 and "may be at Hall 00" in refusal["message"], (status, refusal)
    entries = ola.send("date_book/calendar", tour_id=tour)["entries"]
    assert [entry["use"] for entry in entries[1:3]] == [{"free": 58}, {"free": 60}], entries[:3]
    wait_until(lambda log: log.count("ann made this change") == 60 * 50, "all of her emails")


def a_whole_tour_is_held_and_confirmed_and_its_volunteers_are_told():
    pia, bo = Person("pia"), Person("bo")
    tour = plan(pia, 60)
    holds = [dict(tour_id=tour, hall=hall, date=day(6 * hall)) for hall in range(1, 61)]
    for hall, hold in zip(pia.send("halls/list", tour_id=tour), holds):
        bo.send("volunteers/join", tour_id=tour, hall=hall["number"], code=hall["link_code"])
        pia.send("holds/make", **hold, last_day=None)
        assert len(pia.send("date_book/calendar", tour_id=tour)["entries"]) == 366

    # Moving the one show would leave a journey from any hold before it to any after.
    pia.send("holds/confirm", **holds[30])
    nights = bo.send("choices/for_hall", tour_id=tour, hall=31)["nights"]
    assert sum("open" in night["availability"] for night in nights) == 366 - 60
    was = details(0, 366)
    pia.send("tours/update", tour_id=tour, change=dict(was=was, now=was | {"daily_minutes": 30, "time_zone": "Asia/Tokyo"}))
    for hold in holds[:30] + holds[31:]:
        pia.send("holds/confirm", **hold)
    assert len(pia.send("itinerary/stages", tour_id=tour)) == 61
    wait_until(lambda log: log.count("pia made this change") == 120, "all of the volunteer's emails")


def every_night_is_cancelled_and_halls_are_asked_until_the_history_is_full():
    rae, cy = Person("rae"), Person("cy")
    tour = plan(rae, 60)
    rae.sends_keys = False
    for night in range(366):
        show = dict(tour_id=tour, hall=60, date=day(night))
        rae.send("shows/reserve", **show, held=None)
        rae.send("shows/cancel", **show, reason=LONGEST)
    for hall in rae.send("halls/list", tour_id=tour):
        cy.send("volunteers/join", tour_id=tour, hall=hall["number"], code=hall["link_code"])

    tabs = tabs_of(rae, 16)
    asks = [dict(tour_id=tour, hall=hall, date=day(night)) for night in range(366) for hall in range(1, 60)]
    with concurrent.futures.ThreadPoolExecutor(16) as pool:
        for ask in asks[:59]:
            statuses = pool.map(lambda tab: tab.post("asks/ask", **ask)[0], tabs)
            assert sorted(statuses) == [200] + [400] * 15, ask

    # Hall 1 can still book after 52 asks. Its moves then leave room for just one more ask.
    count = 59 * 52
    for ask in asks[59:count - 1]:
        rae.send("asks/ask", **ask)
    cy.send("shows/reserve", tour_id=tour, hall=1, date=day(300), held=None)
    for move in range(10_000 - 2 * 366 - count - 1):
        rae.send("shows/reserve", tour_id=tour, hall=1, date=day(301 - move % 2), held=day(300 + move % 2))
    rae.send("asks/ask", **asks[count - 1])

    status, refusal = rae.post("asks/ask", **asks[count + 1])
    assert status == 400 and "account is full" in refusal["message"], (status, refusal)
    assert json.dumps(rae.send("vacancies/list", tour_id=tour)).count('"asked"') == 58 * 52
    wait_until(lambda log: log.count("rae asked at") == count, "all of the asks' emails")


def hold_beyond_one_show(performer, volunteer, leaves=0):
    """Returns a show that 59 holds depend on, since their halls are 200 days from home."""
    tour = plan(performer, 60, leaves)
    was = details(leaves, leaves + 366)
    performer.send("tours/update", tour_id=tour, change=dict(was=was, now=was | {"daily_minutes": 30}))
    was = performer.send("drives/signposts", tour_id=tour)[0]["drives"]
    far = [drive if drive["to"] == 1 else drive | {"minutes": 6000} for drive in was]
    performer.send("drives/save", tour_id=tour, place=0, change=dict(was=was, now=far))
    show = dict(tour_id=tour, hall=1, date=day(leaves + 1))
    performer.send("shows/reserve", **show, held=None)
    for hall in range(2, 61):
        performer.send("holds/make", tour_id=tour, hall=hall, date=day(leaves + 2 * hall), last_day=None)
    for hall in performer.send("halls/list", tour_id=tour):
        volunteer.send("volunteers/join", tour_id=tour, hall=hall["number"], code=hall["link_code"])
    return show


def one_cancellation_puts_every_hold_at_risk():
    sal, di = Person("sal"), Person("di")
    sal.send("shows/cancel", **hold_beyond_one_show(sal, di), reason=LONGEST)
    assert sum(hall["is_at_risk"] for hall in di.send("choices/my_halls")) == 59
    wait_until(lambda log: log.count("Another hall's show was cancelled") == 59, "every warning")


def a_long_backlog_only_holds_up_the_halls_that_it_is_about(tia, eve):
    tour = plan(tia, 60)
    tia.sends_keys = False
    for hall in tia.send("halls/list", tour_id=tour)[:3]:
        eve.send("volunteers/join", tour_id=tour, hall=hall["number"], code=hall["link_code"])
    for hall in [1] * 4_999 + [2]:
        show = dict(tour_id=tour, hall=hall, date=day(1))
        tia.send("shows/reserve", **show, held=None)
        tia.send("shows/cancel", **show, reason="")

    for hall in (1, 2):
        status, refusal = tia.post("halls/remove", tour_id=tour, hall=hall)
        assert status == 400 and "yet to be sent" in refusal["message"], (status, refusal)
    tia.send("halls/remove", tour_id=tour, hall=3)
    eve.send("volunteers/leave", tour_id=tour, hall=2)
    tia.send("halls/remove", tour_id=tour, hall=2)


def tabs_of(person, count):
    tabs = [copy.copy(person) for _ in range(count)]
    for tab in tabs:
        tab.connection = http.client.HTTPConnection("127.0.0.1", PORT, timeout=60)
    return tabs


def halls_that_book_at_once_are_checked_against_each_other():
    nia = Person("nia")
    tour = plan(nia, 16)
    tabs = tabs_of(nia, 16)

    # Four halls want each of four nights in a row, and she allows three.
    def reserve(i, holders):
        show = dict(tour_id=tour, hall=i + 1, date=day(i % 4))
        if i in holders:
            return show, tabs[i].post("holds/make", **show, last_day=None)[0]
        return show, tabs[i].post("shows/reserve", **show, held=None)[0]

    with concurrent.futures.ThreadPoolExecutor(16) as pool:
        for holders in [[]] * 200 + [range(0, 16, 3)] * 100:
            replies = list(pool.map(reserve, range(16), [holders] * 16))
            assert sorted(status for _, status in replies) == [200] * 3 + [400] * 13, replies
            given = [show for show, status in replies if status == 200]
            assert len({show["date"] for show in given}) == 3, given
            for show in given:
                if show["hall"] - 1 in holders:
                    nia.send("holds/confirm", **show)
                nia.send("shows/cancel", **show, reason="")


if __name__ == "__main__":
    with Server("busy", 256):
        the_busiest_tour_fits_and_a_full_history_can_be_read()
        a_tour_under_way_is_checked_and_mailed_through_a_long_history()
        a_whole_tour_is_held_and_confirmed_and_its_volunteers_are_told()
        every_night_is_cancelled_and_halls_are_asked_until_the_history_is_full()
        halls_that_book_at_once_are_checked_against_each_other()
        one_cancellation_puts_every_hold_at_risk()
        people = [Person("tia"), Person("eve")]

    # Nothing listens on this relay's port.
    with Server("busy", 256, SMTP="127.0.0.1:1", MAIL_FROM="app@example.com", SITE_URL="https://app.example"):
        for person in people:
            person.connection.close()
        a_long_backlog_only_holds_up_the_halls_that_it_is_about(*people)
