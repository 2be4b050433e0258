# Halls Along the Tour

This is a date book for a solo performer who tours village halls. She enters her dates, the driving times, and her limits on daily driving and shows in a row, and then sends each hall a link. A hall's volunteers are offered only the nights that fit the drive between the shows already booked. They can reserve one, or hold it while they ask their committee.

When a hall cancels, her date book rechecks the journey and shows which halls could fill the night, and she can ask any of them by email. She also gets a route to print, a history, and an email for each change that someone else makes. A hall's volunteers are emailed about its own night. [NOTES.md](NOTES.md) has the rules in detail.

## Booking a night
You need Stet, and Node 22.15 or later. Start the app from this folder:

    stet run --watch

It needs no settings, and prints each email in the terminal instead of sending it.

1. Open http://127.0.0.1:8081 and press "Create an account". Join as Mara, with `mara@example.com` and a password such as `a-password`. Enter the code that's printed in the terminal.
2. Press "Try a sample tour". Mara's date book shows three weeks, and how many of its eight halls could have each night.
3. Go to "Halls", and press "Copy link" beside Aldbeck Institute.
4. Open that link in a private window, and create a second account in the same way, as Ann with `ann@example.com`. Press "Join and see the nights".
5. As Ann, choose the first Tuesday and press "Reserve this night". It appears in Mara's date book, and her email appears in the terminal.
6. Still as Ann, press "Give up this night" and then "Cancel the show".
7. As Mara, go back to "Date book". A notice says that the Tuesday is free again, and that Birkrigg, Coldwath, Dunnerby and Hazelmoor could fill it. The other three halls are too far from home for two days' driving.

## Limits
The app doesn't know where she is between shows.
- The route, its flags, the recheck after a cancellation and the check of new dates or limits all take her to set off from her last stop. **So a journey can be said to fit when she has already driven somewhere else, and can't make it from there.**
- A booking or a move also allows for each place that she may have set off for, but not for a detour of her own or a hall that she has removed. Nothing warns her of that when she removes one.
- That caution can refuse a night that she could make, and she can't overrule it. A show that she's already driving to may not be put off by a day, or booked again after it's cancelled by mistake.

Some news isn't emailed.
- **A corrected driving time sends no email,** even if it puts a hold at risk. That only shows in her date book, on the hall's calendar and in its volunteers' lists of halls.
- A hall that has a show isn't told when she can no longer reach it. Her date book flags the journey, and she has to tell them.

Tours and holds have bounds.
- A hold's last day is before she leaves home, so **no night can be held once the tour has begun.** The tour's time zone is fixed from then too.
- A tour lasts up to 366 nights, has up to 60 halls, and can't be deleted. A hall has one night on it at most.
- Her daily driving is from half an hour to 12 hours, in tens of minutes. She can allow up to 30 shows in a row, and a drive can take up to 6,000 minutes.
- A tour's or a hall's name has up to 80 characters, a person's up to 100, and notes or a reason up to 2,000. A very long word in a hall's name can overflow the page, especially on a phone.
- Her tours can't overlap, but the sample doesn't count until she renames it. If she uses it for real under its own name, she can be booked twice for one night.

An account and a server can fill up.
- An account can store 200 tours and 10,000 lines of history, for good, and make 10,000 changes a day. Once a hall has 50 lines, not counting asks, only the performer can book, move or hold for it.
- The calendars and notices leave out those quotas. So a hall can be shown a night as open, or be asked to fill it, and then be refused.
- Anyone can make an account, so strangers can fill the server, and bookings are then refused. Cancelling, confirming, releasing, leaving a hall and replacing a link can use a small reserve. A cancellation with a long reason may not fit in it, and the message doesn't say that a shorter one would.

Mail depends on the relay.
- An email waits for as long as the relay is down or refuses it, and may arrive twice or out of order.
- A hall can't be removed while an email about it waits for one of its volunteers. If their mailbox never takes it, she has to remove that volunteer first.
- A performer can cause thousands of emails to her volunteers, who can only stop them by leaving the hall.

## What's proved
`stet prove` proves these for every input. The rules that they use are stated in src/promises.stet, apart from the code that they judge.
- A hall is given a night just when it fits, unless its booking has changed since the person looked, or a quota has been reached. The night has to be free, on offer and after today, and a show that has been played can't move. It mustn't make too many shows in a row, and she has to be able to drive each new journey, from wherever she may be.
- A hall can cancel up to the day of its show, and that frees just the one night.
- A hall's night or standing hold is only changed by its own volunteers or the performer, and nobody else can have a held night.
- A new hold, a booking or a move fits however the other holds turn out. Confirming is checked against the booked shows alone, and a hold that isn't at risk passes that check.
- Only its performer can change a tour. New dates or limits never leave out a show or a hold, or spoil a journey that fits. A new time zone neither ends a hold nor brings one back.
- Given how the tour stands, a night is shown as open just when it fits and nobody holds it. A journey that's still to come is flagged just when she hasn't time for it. A cancelled night's notice offers just the other halls that it fits, of those with no night or hold.
- Only the performer can ask a hall to fill a night, and that changes nothing but the history.
- Her calls refuse everyone else, the site's staff included, and a hall's calls refuse all but her and its volunteers. A link's page and a volunteer's calendar give away no other link, no account's email address and nothing from the history, apart from where she may be.
- Each email about a tour has one recipient. A volunteer's is addressed to someone who still volunteers for the hall that it's about.

All of the proofs rely on Stet's store, sign-in and mail to work as they say, and share three gaps.
- **They start from what's saved.** Saving the driving times as she typed them is only tested, and so are working out today's date and all that the page draws.
- **What a line of the history says is only tested,** and so is reading it back. That's how the app finds the cancelled nights, the halls that it has asked, the day on which she learned of each journey, and the places where she may be.
- **A call can be refused before it gets to these rules.** That happens after an account's 10,000 changes in a day, or on a full server.

## What's only tested
- Volunteers' emails are written from a copy of each line that's proved to have no reason in it. **That a cancellation's reason doesn't get into their email some other way is only tested.** So is all else about mail, including who is emailed what, and **that removing a hall never loses a waiting email.**
- Random seasons are compared with a slow model, in src/season.tests. They check that the queries give the proved functions the right facts, that harmless changes to a tour are accepted, and that only a cancellation or a driving time puts a saved hold at risk.
- Scenes are played twice with a different secret, in src/access.tests, to see that no call answers an outsider differently. That leaves out how long a call takes.
- The store checks on every save, without a proof, that only staff set someone else's name.
- Other scenes cover the wording and the minutes that are shown, joining by a link, halls that book at once, lost replies, restarts and outages.
- test/limits.py takes the built server to its limits. slow/full_server.py fills its memory, and is run by hand. Backups haven't been tried.

## Reading the code
    stet test      # runs the tests, and with --scripts tries the built app too
    stet prove     # proves the claims
    stet accept    # records the saved types after they change

In src/, start with terms, route, promises, prospects and booking, which are plain functions. Then read state and its parts in src/state/, which have each subject's saved types and the rules that are checked on every save. After those come access, which says who may do what, and snapshot and whereabouts, which say how a tour stands today.

Emails are queued in outbox and written in letters. Most of the other files export what the screens in site/src/ call, and endpoints lists those. The tests share the helpers in fixtures.tests, scenery.tests and inbox.tests.

The page uses Stet's look, data_table, combobox, dialog, toasts, icons, avatar and relative_time. It leaves out tabs, since each of a tour's sections is a screen with its own address, and tooltips, since the reason that a night is closed has to be readable on a phone. The calendar and the driving times aren't data tables, since one is a grid of buttons and the other is a form.

## Putting it online
Stet's pages are experimental, and `stet doc KNOWN.pages` lists their known bugs.

For a hosting service, run `stet release --verify --target x86_64-linux-gnu` and then `stet deploy docker`, which adds a Dockerfile and out/backup. Ship everything in out/, and give it these settings. `stet doc DEPLOY BACKUPS` has the rest.
- HOST=0.0.0.0 serves other machines, and PORT is 8080 by default. HOSTS lists the names that people call it by, separated by commas, such as notes.example.com or a router's nas.lan or nas.fritz.box. The server refuses any other, apart from an address or a local name such as localhost.
- STET_BEHIND_PROXY=https says that a proxy in front of it handles TLS. With no proxy, as on a local network, set it to `none`. Passwords and cookies then travel unencrypted. A hall's link is a path under /join/, which this server doesn't log, so keep those out of a proxy's log too.
- DATA is the folder that it saves in, which has to be on a disk that lasts. After the first start, set DATA_THERE=1, so that it won't start empty if that disk is missing. Back it up with `out/backup --from FOLDER --to NEW_FOLDER`, and never with cp.
- ADMIN_EMAIL and ADMIN_PASSWORD add an admin, who only looks after accounts. Admins can demote or disable each other. Use an address that's yours, since its mail can reset the password. If no admin can sign in, a new address adds another.
- SMTP is the mail relay's HOST:PORT, and SMTP_LOGIN is user:password@HOST if it needs a login. MAIL_FROM is the sender's address, and SITE_URL is where a mail's links lead. With none of those, or with SMTP=log, mail is printed in the log instead, including the reasons for cancellations, so only do that on your own machine.
