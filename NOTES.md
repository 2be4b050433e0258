# Notes

## Open questions
None.

## Rules that always hold

### Who may see and do what
- Anyone can make an account and plan a tour, and is then that tour's **performer**. Only she can change its dates, time zone, limits, halls and driving times. She can book, move, cancel or hold for any of its halls.
- A **volunteer** joins a hall by the link that the performer sends them. They see who has which night, and can reserve, move, cancel or hold for their own hall alone. No hall can move or cancel another's night, or confirm, release or change another's hold.
- A volunteer can remove nobody but themselves.
- Only the performer sees the halls' links, the volunteers' email addresses and the tour's history, which has the reasons for cancellations. A volunteer can be told of a place where she may be, which is worked out from the history, and is emailed who made each change for their own hall. If she asks their hall to fill a night, they're told which hall cancelled it. If a cancellation puts their hall's hold at risk, they're told when it was made. The site's staff see every account's address, but not which halls it books for.
- A cancellation's reason reaches nobody but the performer, not even a hall that she asks to fill the night.
- Nobody else, the site's staff included, sees anything of a tour without a hall's link.

### Bookings
- A night has one show at most, across all of a performer's tours that are checked for overlaps (below). A hall has one night at most on each tour, which it can move.
- Every show is within the tour's dates, and none is on a night that she's keeping free.
- A new show can be reached from the stop before it, and the stop after it can be reached from there, within her daily driving. Home is the first stop and the last. A journey with no driving time never counts as reachable.
- She never has more shows in a row than her limit.
- Of two halls that book at once, the second is checked against the first.
- Days that have gone by, and today, are never travel days for a new journey.
- No booking or move gives her a next stop that she can't reach in time from her last one, or from a place that she may have set off for.
- A booking or a move never leaves her with a new journey that doesn't fit. A move that's refused keeps the old night.
- Nothing is booked for today or earlier, and a show whose night has passed is never moved or cancelled.

### Holds
- While a hold lasts, its hall can confirm it, whatever is booked, moved, held, confirmed or released meanwhile. Only a cancellation or a corrected driving time can put it at risk.
- Nobody else can have a held night, even if she asks. A hall has one hold at most, and never both a hold and a night.
- A hold, a booking or a move has to fit however the other holds turn out. So held nights count toward shows in a row, but no journey relies on one as a stop. Confirming is checked against the booked shows alone.
- A hold's last day is before she leaves home. It lapses at her midnight after that day, even if the server is down or full.
- Changing the time zone never ends a standing hold at once, or brings back one that has lapsed.
- A hold isn't a show. The route, its flags and where she may be ignore it.

### Asks
- Only the performer can ask a hall to fill a cancelled night, and only that hall's volunteers are emailed.
- Asking changes no hall's night or hold, nor the nights that any hall can have.

### Mail
- Mail never delays or prevents a booking, a cancellation or a change to a hold, even on a full server.
- A volunteer's email has nobody else's address. Someone who's no longer a volunteer gets nothing more, even if it was waiting.
- Removing a hall never loses an email that's waiting for one of its volunteers.
- No name or reason can add a header or a recipient, or stop an email. No email has a hall's link in it.

## Other rules

### Journeys
- She can drive on the day of a show, up to her daily limit. So shows on Monday and Tuesday have one day's driving between them, and each free day adds another.
- She can perform on the day that she leaves home, but not on the day that she's due back.
- A driving time is the same in both directions, and a place is no distance from itself.
- The app doesn't ask where she is. Once the night of her last stop has passed, she may be there, or at any place that has been her next stop since, home included. A hall that she has removed no longer counts. A booking or a move that gives her a new journey from that stop has to fit from each of those places, setting off tomorrow, whoever asks.
- A night that's closed only by that rule names a place where she may be, and what's wrong with the drive from there. Of several such places, it names the latest.
- The route, its flags and the check of new dates or limits go by her last stop. When a booking, a move or a cancellation gives her a new journey, she's taken to set off the next day, and the journey keeps those days from then on.
- Wherever the route, a flag, a notice or a booked show counts fewer days than lie between the stops, it says that the journey changed late, and the place and day from which she's taken to set off.
- A cancellation stands even if it leaves a journey that doesn't fit, and her date book flags the journey. The same goes for a driving time that she corrects upward.

### Holding a night
- A hall with no night and no hold can hold any night that's open to it, until the tour begins. The last day is from today to the day before she leaves.
- A volunteer's hold has its last day 14 days from today, or the day before she leaves if that's sooner. She's offered the same in her date book, but may choose another, and only she can change it later. Saving the same day again isn't a change.
- Either of them can confirm a hold or release it, even on a full server. Booking the held night is confirming it.
- Booking another night ends the hall's hold, and isn't checked against it. That's one line of the history and one email, which name both nights. It's a booking for the quotas, so they can hold it back.
- A lapse is dated at her midnight, even if the server only notes it later.
- A hold is at risk while a journey that she might have to or from its night doesn't fit. She and that hall are told of one such journey, and it's marked in a volunteer's list of halls, whatever the cause. The hold still counts.
- A night that's closed only by holds names those in the run that it would make too long, or at the ends of one journey that wouldn't fit.
- She can't take a held night off, or remove its hall. New dates or limits are refused if she'd leave on or before a hold's last day, or if they'd be refused with any of the holds confirmed.
- Every calendar shows a held night's hall and last day. Her date book lists the holds, soonest to lapse first, and then by night.

### Asking a hall to fill a night
- She can ask each hall that the notice says could fill the night, before the tour or during it, once for each cancellation. If the night is booked and cancelled again, she can ask again.
- It's refused if by then the night has no notice, or the hall couldn't fill it, has been asked, or has no volunteer but her. The notice says either of the last two in place of the button. If both are so, it says that the hall has been asked.
- The email says who asked and when, which hall's show was cancelled, and that the night isn't held. It has none of her journeys, and no list of halls. It names the hall that cancelled as the notice does, by its name at the time.
- One that's waiting is still sent if the night has gone. Someone who joins after the ask isn't sent it.

### Tours and halls
- Her tours can't overlap, and she has to be home for a night between them. A sample tour doesn't count until she renames it. Tours that overlapped before this rule are left as they are, and aren't checked against each other.
- Her daily driving is from half an hour to 12 hours, in tens of minutes.
- A limit covers the whole tour, so a drive that she has made, or a run that she has played, keeps her from lowering it. A higher limit counts for days gone by too, which can clear a flag.
- "Today" and "her midnight" are by the tour's time zone, which she chooses from those that the server knows. A new tour is offered her browser's, or UTC if that's unknown. A saved zone that the server doesn't know counts as UTC, and is shown as that.
- A new zone is refused once the tour has begun by either zone, or if a standing hold's last day is already over in the new one. If she changes the day that she leaves in the same save, the earlier of the two counts.
- In a new zone, holds keep their last days and lapse at its midnight. The change adds no line of history and sends no email, though a lapse that had yet to be noted is noted then.
- New dates or limits are refused if they'd leave out a booked show, or spoil a journey that fits. That includes one that has been driven, and one that's only flagged because she learned of it late. A tour can't be set to start in the past.
- A hall can't move if that would leave too long a drive between its neighbours, but it can always cancel, up to the day of its show.
- She can move a show from her date book for as long as she can cancel it. She's shown the hall's own choices, and it's an ordinary move.
- The halls that could fill a cancelled night are the others that have no night and no hold. The notice also names those that couldn't, if any could. It stays until the night is booked, is taken off, or has passed, and says who holds the night meanwhile.
- A hall can only be removed while it has no night and no hold, and no email about it has yet to reach the relay for one of its volunteers. She can wait, or tell them herself and remove them first. Removing a volunteer replaces the hall's link.
- A volunteer can leave a hall from its calendar, even on a full server, and is asked first. They're then treated as if removed, except that the link stays the same. The hall keeps its night or hold, and there's no line of history and no email.
- A hall's link has its code in the address's path, which this server doesn't log, but a proxy may.
- An account can store up to 200 tours and 10,000 lines of history, for good, and make 10,000 changes a day. Each booking, move, cancellation or ask is a line, and so is each hold that's made, changed, released or lapses. So an ask can take her last line, like any other. Once a hall has 50, not counting asks, only the performer can book, move or hold a night for it. The history never holds back a cancellation, or confirming, releasing or lapsing a hold.
- A tour lasts up to 366 nights, and has up to 60 halls. It can't be deleted.
- Bookings, cancellations and holds show on everyone's screens at once.
- The page asks before she leaves driving times, dates or limits unsaved.

### Emails
- She gets one email, at her account's address, for each line of her tour's history, and a hall's volunteers each get one for each line about their hall. Nobody is emailed about their own change. Refused changes and a request that's repeated after a lost reply send nothing.
- If she volunteers for one of her own halls, she only gets the performer's email.
- When a cancellation puts a hold at risk that wasn't, her email about it names the hold and one journey that doesn't fit. That hall's volunteers each get a warning with the same, and the time, but not who cancelled or why. It's one for each hold, follows the rules for their other emails, and adds no line of history. So whoever cancelled isn't warned, even if they also volunteer for that hall.
- A warning names a journey that doesn't fit when it's sent, and isn't sent if the hold has ended or is safe by then. So it never holds up a hall's removal.
- A volunteer is only emailed about changes since they joined. If they leave or are removed, and join again, what was waiting isn't sent.
- The subject names the tour, the hall, what happened and the night, or both nights for a move. The text says who did it and any last day. Hers links to the date book, and a volunteer's to their hall's calendar. For a cancellation, hers alone gives any reason, and the journey that this left, with whether it fits, unless no shows are left.
- The journey is judged by the driving times and limits as they are when the email is sent.
- A line break in a name is a space in the subject. Anything in a name or a reason that looks like the code in a hall's link is left out of the email, but not the date book. A volunteer's email also leaves out anything in a name that looks like an email address.
- While the relay is down or refuses an email, it waits and is retried without end, also across a restart. Emails may arrive out of order, so each gives the time of its change. A crash, or a relay that doesn't confirm, can cause a duplicate.
- A full server still sends emails, unless 100 are already waiting. Later ones then wait until those have gone, or there's room.
- People are emailed even if their account is disabled. Nobody is sent anything about changes from before the app sent them these emails.
