# Halls Along the Tour

A solo performer's date book, where village halls choose only the nights that fit the drive between the shows already booked.

The performer enters her dates, her limits and the driving times, and sends each hall its link. A volunteer sees the nights that their hall could have, and why it can't have the rest, and reserves one. When a hall cancels, her date book rechecks the journey and shows who could fill the night. She also gets a route to print, a history, and an email for each booking, move or cancellation that someone else makes. [NOTES.md](NOTES.md) has the rules.

The app can't know where she is between shows, so it allows for her last stop and each place that she may have set off for. That can refuse a night that she could make, and it knows of no other places, such as a detour of her own.

    stet run --watch    # serves it at http://127.0.0.1:8081, and needs Node 22.15 or later
    stet test           # runs the tests, and with --scripts tries the built app too
    stet prove          # proves the claims
    stet accept         # records the stored types after they change

It needs no settings. Create an account with the code that `stet run` prints, and press "Try a sample tour". An admin (below) only looks after accounts. Admins can demote or disable each other.

## What's proved
The rules are stated in src/promises.stet, apart from the code that they judge. Each proof takes the performer's date for today as given, and relies on Stet's store and sign-in to work as they say.

Of booking, moving and cancelling, in src/booking.stet and src/shows.stet:
- A hall's volunteer or the performer is given a night just when it fits, unless the hall's booking has changed since they looked, or the history has reached a quota in NOTES.md. It fits if it's free, after today, within the tour and not a night off, the hall's show hasn't been played, it doesn't make too many shows in a row, and she can make each new journey.
- The new journeys are those to the show, on from it, and across the night that a move leaves. None of them counts today or an earlier day for driving.
- A new journey from her last stop also has to fit from each of the places where she may be, setting off tomorrow. Finding those places is only tested.
- No other hall gains or loses a night, and a refusal changes nothing.
- The app always lets them cancel up to the day of the show, and that frees just the one night. On a full server, that and replacing a link ask for the store's reserve, which is small and may not take a long reason.

Of every mutation, in src/state.stet. The store also checks these on every save, and doesn't use the booking code to do it:
- A hall's night is only changed by its volunteers or the performer.
- Every journey that a booking or a move makes fits, by the days after today. A new next stop also fits from each place where she may be. The store and the booking code share the search for those places.
- New dates or limits never spoil a journey that fits, counting all of its days.
- Every show is at one of the tour's halls, within its dates and not on a night off. A hall has one night at most, and there are never too many shows in a row.
- Nothing is booked for today or earlier, and no show before today is moved or cancelled.
- Only its performer changes a tour's set-up or its links, and nobody is made a volunteer by someone else.
- A performer's tours never come to overlap, apart from a sample. Telling which ones overlapped already, and so are let off, is only tested.
- No account goes over its quota of tours, and only a cancellation adds to a full history. Volunteers can't book or move for a hall that has used its share of that.
- A tour keeps its time zone and is never deleted, and the history is never rewritten. Each change to its shows adds a line there.

Of saving new dates or limits, in src/tours.stet:
- They never spoil a journey that fits by the days after she learned of it.

Of the functions that work out what people are shown, in src/choices.stet, src/vacancies.stet, src/itinerary.stet and src/legs.stet:
- A night is open to a hall just when it fits.
- After a cancellation, the journey that's rechecked is the one across that night. It's said to fit just when she can drive it on the days after she learned of it.
- The halls that could fill the night are just the others that have no night, and that it fits.
- The route has every journey, and each of those is flagged just when it's still to come and she hasn't time for it.
- A booked journey has a note that it changed late just when it has fewer days than lie between its stops. The note's place and day are only tested.

Of who sees what, mostly in src/privacy.stet. It lists the queries and mutations by hand, and test/privacy_list.py fails if one with a `tour_id` is missing:
- The performer's calls refuse everyone else, the site's staff included. A hall's calls refuse all but her and its volunteers, and a wrong link neither shows a tour nor joins a hall. No such refusal says whether the tour exists.
- What a link shows doesn't depend on any link, other volunteer, email address or line of the history. Nor does a volunteer's calendar, apart from the places where she may be. What's read from a line to find those doesn't depend on who made the change, or why.
- People's lists of their own tours and halls have nobody else's.
- The email about a line of the history is addressed to the account that owns the line, and has no other recipient or extra header, in src/letters.stet. That this account is the performer's, and all else about mail, is only tested.

## What's only checked or tested
The store checks on every save, without a proof, that only staff set someone else's name.

These are compared with a slow model on random seasons, in src/season.tests:
- That the queries give those proved functions the right tour, shows and date.
- Reading from the history which nights were cancelled, on which day she learned of each journey, and where she may be.
- That new dates or limits are accepted when they spoil nothing.
- The note on a journey that changed late.
- The performer's calendar, with its count of the halls that fit each night.

These are played twice with a different secret, to see that no call answers an outsider differently. That leaves out how long a call takes and, for the whole tour, signing in:
- A cancellation's reason, before the tour and during it, a hall's link, a volunteer's email address, and a whole tour against a stranger, an admin and a visitor.

The rest is tested by hand-made scenes. That includes:
- Working out today's date, on either side of her midnight in several time zones.
- That the right link lets a volunteer join, and that a replaced one doesn't.
- Which changes she's emailed about and what each email says, with a relay that's down or never confirms, a crash, and odd or random names and reasons.
- The largest tour, a full history, 3,000 emails and 16 bookings at once, on the built server, in test/limits.py.
- Cancelling once the server's memory is full, and its email, in slow/full_server.py, which is run by hand.
- Halls booking at once, lost replies, restarts, and all that the page shows.

## Reading the code
In src/, start with terms, route, promises and booking, which are plain functions, and then state, access and whereabouts. Her emails are queued in outbox and written in letters. Most of the other files there export what the screens in site/src/ call.

The page uses Stet's look, data_table, dialog, toasts, icons, avatar and relative_time. It leaves out tabs, since each of a tour's sections is a screen with its own address, and tooltips, since the reason that a night is closed has to be readable on a phone. The calendar and the driving times aren't data tables, since one is a grid of buttons and the other is a form.

## Putting it online
Stet's pages are experimental, and `stet doc KNOWN.pages` lists their known bugs.

For a hosting service, run `stet release --verify --target x86_64-linux-gnu` and then `stet deploy docker`, which adds a Dockerfile and out/backup. Ship everything in out/, and give it these settings. `stet doc DEPLOY BACKUPS` has the rest.
- HOST=0.0.0.0 serves other machines, and PORT is 8080 by default. HOSTS lists the names that people call it by, separated by commas, such as notes.example.com or a router's nas.lan or nas.fritz.box. The server refuses any other, apart from an address or a local name such as localhost.
- STET_BEHIND_PROXY=https says that a proxy in front of it handles TLS. With no proxy, as on a local network, set it to `none`. Passwords and cookies then travel unencrypted. A hall's link is a path under /join/, so keep those out of a proxy's log.
- DATA is the folder that it saves in, which has to be on a disk that lasts. After the first start, set DATA_THERE=1, so that it won't start empty if that disk is missing. Back it up with `out/backup --from FOLDER --to NEW_FOLDER`, and never with cp.
- ADMIN_EMAIL and ADMIN_PASSWORD add an admin. Use an address that's yours, since its mail can reset the password. If no admin can sign in, a new address adds another.
- SMTP is the mail relay's HOST:PORT, and SMTP_LOGIN is user:password@HOST if it needs a login. MAIL_FROM is the sender's address, and SITE_URL is where a mail's links lead. With none of those, or with SMTP=log, mail is printed in the log instead, including the reasons for cancellations, so only do that on your own machine.
