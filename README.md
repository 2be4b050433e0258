# Halls Along the Tour

A solo performer's date book, where village halls choose only the nights that fit the drive between the shows already booked.

The performer enters her dates, her time zone, her limits and the driving times, and sends each hall its link. A volunteer sees the nights that their hall could have, and why it can't have the rest, and reserves one. When a hall cancels, her date book rechecks the journey and shows who could fill the night, and she can ask any of them with a button, which emails their volunteers. She can move a show from her date book, and also gets a route to print, a history, and an email for each change that someone else makes. A hall's volunteers are emailed about its own night, until they leave it or she removes them. [NOTES.md](NOTES.md) has the rules.

A night can be held for a hall while it asks its committee, by a volunteer or by the performer, who can propose a whole route that way. Everything else has to fit whether the hold is confirmed or not, and it lapses after its last day. That day is before she leaves home, so **no night can be held once the tour has begun.**

If a cancellation puts a hold at risk, that hall's volunteers are emailed, and her email about the cancellation says so too. **A corrected driving time sends no email,** even if it puts a hold at risk. That only shows in her date book, on the hall's calendar and in its volunteers' lists of halls.

The app can't know where she is between shows, so it allows for her last stop and each place that she may have set off for. That can refuse a night that she could make, and it knows of no other places, such as a detour of her own.

    stet run --watch    # serves it at http://127.0.0.1:8081, and needs Node 22.15 or later
    stet test           # runs the tests, and with --scripts tries the built app too
    stet prove          # proves the claims
    stet accept         # records the stored types after they change

It needs no settings. Create an account with the code that `stet run` prints, and press "Try a sample tour". An admin (below) only looks after accounts. Admins can demote or disable each other.

## What's proved
The rules are stated in src/promises.stet, apart from the code that they judge. All of the proofs rely on Stet's store, sign-in and mail to work as they say, and share these gaps:
- **They start from what's saved.** Saving the driving times as she typed them is only tested, and so are working out today's date and all that the page draws.
- **What a line of the history says is only tested,** and so is reading it back. That's how the app finds the cancelled nights, the day on which she learned of each journey, and the places where she may be.
- **A call can be refused before it gets to these rules.** That happens after an account's 10,000 changes in a day, or on a full server. Cancelling, confirming, releasing, leaving a hall and replacing a link can use a small reserve there, which may not take a long reason.

Of booking, moving and cancelling, in src/booking.stet and src/shows.stet:
- A hall's volunteer or the performer is given a night just when it fits, unless the hall's booking has changed since they looked, or the history has reached a quota in NOTES.md.
- A night fits if it's free, after today, within the tour and not a night off, the hall's show hasn't been played, it doesn't make too many shows in a row, and she can make each new journey. It also has to fit the holds, as below.
- The new journeys are those to the show, on from it, and across the night that a move leaves. None of them counts today or an earlier day for driving.
- A new journey from her last stop also has to fit from each of the places where she may be, setting off tomorrow.
- No other hall gains or loses a night, and a refusal changes nothing.
- They can cancel up to the day of the show, whatever journey that leaves, and it frees just the one night.

Of holds, in src/holds.stet, src/booking.stet, src/hold_proofs.stet and src/warnings.stet:
- Nobody else can hold, book or move to a held night.
- Whichever holds are later confirmed, a new hold, booking or move gives her no journey that doesn't fit, and no run that's too long. Confirming is the exception, and is checked against the booked shows alone.
- Before the tour, a hall with no night and no hold is given a hold just when the night fits and the history has room. Only the performer can choose its last day, within the bounds below, and otherwise it gets the usual one. Holding again before an old hold's lapse has been noted is only tested.
- A hold can be released for as long as it lasts. Neither that nor confirming needs room in the history.
- A hold that isn't at risk can be confirmed. A new one isn't at risk, and isn't put at risk by new dates or limits, or by another hall's hold, booking, move, confirmation, release or lapse. That's proved of each step's rule, and only tested of the saved holds through a whole season.
- The holds that a cancellation is found to put at risk are just those that weren't before it, and are after it. Saving them in its line and emailing about them are only tested.

Of asking a hall to fill a night, in src/asks.stet:
- She can ask a hall just when it could fill a cancelled night, isn't the one that cancelled and has a volunteer other than her, and her history has room and no ask of that hall about that cancellation.
- That each ask is then recorded is only tested. Its emails depend on that, and so does refusing a second ask.
- Asking changes nothing but the history. Any line that it adds is an ask about that hall and night, and doesn't count toward the hall's 50. That every hall's calendar then stays the same is only tested.

Of every change, in src/state.stet. The store also checks these on every save, with searches of its own, apart from the one for where she may be:
- A hall's night is only changed by its volunteers or the performer.
- Only they make, confirm or release its hold, and only she changes the last day. That day is from today to the day before she leaves.
- A new hold, a booking or a move fits however the other holds turn out, unless it confirms a hold. A booking ends its hall's hold.
- She can't take a held night off or remove its hall. New dates or limits never leave a hold out, have her leave by its last day, or spoil a run or a journey that it may be in.
- Every journey that a booking or a move makes fits, by the days after today. A new next stop also fits from each place where she may be.
- New dates or limits never spoil a journey that fits, counting all of its days. That they spoil none by the days after she learned of it is proved too, in src/tours.stet, but the store doesn't check it.
- Every show is at one of the tour's halls, within its dates and not on a night off. A hall has one night at most, and there are never too many shows in a row.
- Nothing is booked for today or earlier, and no show before today is moved or cancelled.
- Only the performer asks a hall, and the history never has two asks of one hall about one cancellation. An ask leaves every night, hold and set-up as it was.
- Only its performer changes a tour's set-up or its links, and nobody is made a volunteer by someone else. A volunteer can remove nobody but themselves.
- A performer's tours never come to overlap, apart from a sample that she hasn't renamed. Tours that overlapped before this rule are let off, and telling which those are is only tested.
- No account goes over its quota of tours, and only a cancellation or a hold's end adds to a full history. Once a hall has 50 lines, its volunteers can confirm a hold, but can't book, move or hold.
- A tour's time zone only changes before it has begun by both zones. Each standing hold then keeps its night and its last day and is still standing, and no lapsed hold comes back. Working out the new midnight is only tested.
- A tour is never deleted, and the history is never rewritten. Each change to its shows or holds adds a line there, unless a new zone only moves the moment of a lapse.

Of what people are shown, in src/choices.stet, src/held_nights.stet, src/vacancies.stet, src/itinerary.stet and src/legs.stet. The minutes and the wording beside these answers are only tested:
- A night is shown as open to a hall just when it fits and nobody holds it. That leaves out the quotas, so reserving it can still be refused.
- A hold is said to be at risk just when a journey that she may have to or from it doesn't fit. Which journey is named is only tested.
- After a cancellation, the journey across that night is rechecked. It's said to fit just when she can drive it on the days after she learned of it.
- The route has every journey, and flags just those that are still to come and that she hasn't time for.
- The recheck, the flags and the check of new dates or limits all take her to set off from her last stop. **So a journey can be said to fit when she has already driven somewhere else, and can't make it from there.**
- The halls that could fill the night are just the others that have no night or hold, and that it fits.
- A booked journey has a note that it changed late just when it has fewer days than lie between its stops. The note's place and day are only tested.

Of who sees what, mostly in src/privacy.stet. It lists the queries and mutations by hand, and test/privacy_list.py fails if one with a `tour_id` is missing:
- The performer's calls refuse everyone else, the site's staff included. A hall's calls refuse all but her and its volunteers, and a wrong link neither shows a tour nor joins a hall. No such refusal says whether the tour exists.
- A link's page and a volunteer's calendar give away no other link, no other volunteer, no account's email address and nothing from the history, except that the calendar uses the places where she may be. What's read to find those leaves out who made each change, and why.
- People's lists of their own tours and halls have nobody else's.
- A volunteer can always leave their hall, and that changes nothing else that's saved, in src/volunteers.stet.

Of emails, in src/letters.stet and src/privacy.stet:
- Hers is addressed to the account that owns the line of the history, and a volunteer's to someone who volunteers for that line's hall when it's written. A warning goes to a volunteer of the hall that it was queued for. None has another recipient or an extra header.
- Volunteers' emails use a copy of each line that has no reason in it. **That a cancellation's reason doesn't get into their email some other way is only tested.** So is all else about mail, including that a line's owner is the performer, and **that removing a hall never loses a waiting email.**

## What's only checked or tested
The store checks on every save, without a proof, that only staff set someone else's name.

These are compared with a slow model on random seasons, in src/season.tests:
- That the queries give those proved functions the right tour, shows, holds and date.
- Reading from the history which nights were cancelled, on which day she learned of each journey, and where she may be.
- That new dates, limits or time zones are accepted when they spoil nothing.
- Which holds each cancellation warns of, and the mark in a volunteer's list of halls.
- That each hold can be confirmed while it lasts, unless a cancellation or a driving time has put it at risk, and that each lapse is noted once, however late. The model tries every way that the holds could turn out.
- Which halls the notice offers to ask, and that an ask changes no hall's calendar.
- The note on a journey that changed late.
- The performer's calendar, with its count of the halls that fit each night.

Random changes, removals, departures and restarts are made while the relay is down, in src/outages.tests. Each volunteer then has to get just the emails and warnings that they're owed, and a hall's removal has to be refused just while one of its emails waits.

These are played twice with a different secret, to see that no call answers an outsider differently. That leaves out how long a call takes and, for the whole tour, signing in:
- A cancellation's reason, before the tour and during it, a hall's link, a volunteer's email address, and a whole tour against a stranger, an admin and a visitor.

The rest is tested by hand-made scenes. That includes:
- Working out today's date, and when a hold lapses, on either side of her midnight, also after a change between random time zones.
- Saving the driving times, also from a form that's out of date.
- That her date book offers to move a show whenever it can be cancelled, to the nights that its hall could have, on random books.
- That the right link lets a volunteer join, and that a replaced one doesn't.
- Who is emailed about which changes and what each email says, with a relay that's down or never confirms, a crash, and odd or random names and reasons.
- The largest tour, a full history, 60 holds, 59 put at risk at once, 3,000 emails, 10,000 more waiting, a notice for every night and 16 bookings, holds or asks at once, on the built server, in test/limits.py.
- Cancelling, confirming, releasing and leaving once the server's memory is full, and their emails, in slow/full_server.py, which is run by hand.
- Halls booking at once, lost replies, restarts, and all that the page shows.

## Reading the code
In src/, start with terms, route, promises, prospects and booking, which are plain functions, and then state, access and whereabouts. Emails are queued in outbox and written in letters. Most of the other files there export what the screens in site/src/ call.

The page uses Stet's look, data_table, combobox, dialog, toasts, icons, avatar and relative_time. It leaves out tabs, since each of a tour's sections is a screen with its own address, and tooltips, since the reason that a night is closed has to be readable on a phone. The calendar and the driving times aren't data tables, since one is a grid of buttons and the other is a form.

## Putting it online
Stet's pages are experimental, and `stet doc KNOWN.pages` lists their known bugs.

For a hosting service, run `stet release --verify --target x86_64-linux-gnu` and then `stet deploy docker`, which adds a Dockerfile and out/backup. Ship everything in out/, and give it these settings. `stet doc DEPLOY BACKUPS` has the rest.
- HOST=0.0.0.0 serves other machines, and PORT is 8080 by default. HOSTS lists the names that people call it by, separated by commas, such as notes.example.com or a router's nas.lan or nas.fritz.box. The server refuses any other, apart from an address or a local name such as localhost.
- STET_BEHIND_PROXY=https says that a proxy in front of it handles TLS. With no proxy, as on a local network, set it to `none`. Passwords and cookies then travel unencrypted. A hall's link is a path under /join/, so keep those out of a proxy's log.
- DATA is the folder that it saves in, which has to be on a disk that lasts. After the first start, set DATA_THERE=1, so that it won't start empty if that disk is missing. Back it up with `out/backup --from FOLDER --to NEW_FOLDER`, and never with cp.
- ADMIN_EMAIL and ADMIN_PASSWORD add an admin. Use an address that's yours, since its mail can reset the password. If no admin can sign in, a new address adds another.
- SMTP is the mail relay's HOST:PORT, and SMTP_LOGIN is user:password@HOST if it needs a login. MAIL_FROM is the sender's address, and SITE_URL is where a mail's links lead. With none of those, or with SMTP=log, mail is printed in the log instead, including the reasons for cancellations, so only do that on your own machine.
