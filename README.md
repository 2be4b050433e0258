# Halls Along the Tour

A solo performer's date book, where village halls choose only the nights that fit the drive between the shows already booked.

The performer enters her dates, her limits and the driving times, and sends each hall its link. A volunteer sees the nights that their hall could have, and why it can't have the rest, and reserves one. When a hall cancels, her date book rechecks the journey and shows who could fill the night. She also gets a route to print, and a history. [NOTES.md](NOTES.md) has the rules.

    stet run --watch    # serves it at http://127.0.0.1:8081, and needs Node 22.15 or later
    stet test           # runs the tests, and with --scripts opens the built app in Chromium too
    stet prove          # proves the claims
    stet accept         # records the stored types after they change

It needs no settings. Create an account with the code that `stet run` prints, and press "Try a sample tour". An admin (below) only looks after accounts. Admins can demote or disable each other.

## What's proved
Of `reserve` in src/booking.stet, which decides every booking and move:
- A night is given, and shown as open, just when it fits.
- She can reach the new show from the stop before it, and the next stop from there.
- It never causes too many shows in a row.
- It never causes a journey that she can't make, anywhere on the tour. That includes the one across the night that a move leaves, and a new journey never counts today or an earlier day for driving.
- No other hall gains or loses a night, and a refusal changes nothing.
- The night is after today, within the tour, and not a night off.

Of every mutation, in src/state.stet:
- A hall's night is only changed by its volunteers or the performer.
- Every journey that a booking or a move makes fits, including the one across the night that's given up.
- New dates or limits never spoil a journey that fits.
- Every show is at one of the tour's halls, within its dates and not on a night off. A hall has one night at most, and there are never too many shows in a row.
- Nothing is booked for today or earlier, and no show before today is moved or cancelled.
- Only its performer changes a tour's set-up or its links, and the history is never rewritten.

## What's only checked or tested
The rest is only tested. That includes:
- Working out today's date.
- The recheck after a cancellation, and the list of who could fill the night.
- Who counts as a hall's volunteer, that joining takes the hall's link, and who can see what.
- Halls booking at once, lost replies, restarts, and all that the page shows.

## Reading the code
In src/, start with terms, route and booking, which are plain functions, and then state and access. Most of the other files there export what the screens in site/src/ call.

The page uses Stet's look, data_table, dialog, toasts, icons, avatar and relative_time. It leaves out tabs, since each of a tour's sections is a screen with its own address, and tooltips, since the reason that a night is closed has to be readable on a phone. The calendar and the driving times aren't data tables, since one is a grid of buttons and the other is a form.

## Putting it online
Stet's pages are experimental, and `stet doc KNOWN.pages` lists their known bugs.

For a hosting service, run `stet release --verify --target x86_64-linux-gnu` and then `stet deploy docker`, which adds a Dockerfile and out/backup. Ship everything in out/, and give it these settings. `stet doc DEPLOY BACKUPS` has the rest.
- HOST=0.0.0.0 serves other machines, and PORT is 8080 by default. HOSTS lists the names that people call it by, separated by commas, such as notes.example.com or a router's nas.lan or nas.fritz.box. The server refuses any other, apart from an address or a local name such as localhost.
- STET_BEHIND_PROXY=https says that a proxy in front of it handles TLS. With no proxy, as on a local network, set it to `none`. Passwords and cookies then travel unencrypted.
- DATA is the folder that it saves in, which has to be on a disk that lasts. After the first start, set DATA_THERE=1, so that it won't start empty if that disk is missing. Back it up with `out/backup --from FOLDER --to NEW_FOLDER`, and never with cp.
- ADMIN_EMAIL and ADMIN_PASSWORD add an admin. Use an address that's yours, since its mail can reset the password. If no admin can sign in, a new address adds another.
- SMTP is the mail relay's HOST:PORT, and SMTP_LOGIN is user:password@HOST if it needs a login. MAIL_FROM is the sender's address, and SITE_URL is where a mail's links lead.
