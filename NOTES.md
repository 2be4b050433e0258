# Notes

## Open questions
None.

## Rules that always hold

### Who may see and do what
- Whoever plans a tour is its **performer**. Only she can change its dates, time zone, limits, halls and driving times, or ask a hall to fill a night. She can book, move, cancel or hold for any of its halls.
- A **volunteer** joins a hall by its link. They see who has which night, and can reserve, move, cancel or hold for their own hall alone. They can remove nobody but themselves.
- Only the performer sees the halls' links, the volunteers' email addresses and the history. A cancellation's reason reaches nobody else, on the page or by email.
- From the history, a volunteer only learns of a place where she may be, who made each change for their own hall, which hall cancelled a night that theirs is asked to fill, and when a cancellation put their hold at risk.
- Nobody else sees anything of a tour without a hall's link. The site's staff see every account's address, but not which halls it books for.

### Bookings
- A night has one show at most, across all of a performer's tours that are checked for overlaps. A hall has one night at most on each tour.
- Every show is within the tour's dates, none is on a night that she's keeping free, and she never has more in a row than her limit.
- Each journey that a booking or a move makes is within her daily driving, counting only the days after today. Home is the first stop and the last, and a journey with no driving time never fits.
- No booking or move gives her a next stop that she can't reach in time from her last one, or from a place that she may have set off for.
- Of two halls that book at once, the second is checked against the first. A move that's refused keeps the old night.
- Nothing is booked for today or earlier, and a show whose night has passed is never moved or cancelled.

### Holds and asks
- While a hold lasts, its hall can confirm it, whatever is booked, moved, held, confirmed or released meanwhile. Only a cancellation or a corrected driving time can put it at risk.
- Nobody else can have a held night, even if she asks. A hall has one hold at most, and never both a hold and a night.
- A hold, a booking or a move has to fit however the other holds turn out. So held nights count toward shows in a row, but no journey relies on one as a stop. Confirming is checked against the booked shows alone.
- A hold's last day is from today to the day before she leaves. It lapses at her midnight after that day, even if the server is down or full. A new time zone never ends a standing hold at once, or brings back one that has lapsed.
- A hold isn't a show. The route, its flags and where she may be ignore it.
- An ask is emailed to that hall's volunteers alone. It changes no hall's night or hold, nor the nights that any hall can have.

### Mail
- Mail never delays or prevents a booking, a cancellation or a change to a hold, even on a full server.
- A volunteer is only emailed about changes since they last joined. Once they leave or are removed, nothing that was waiting is sent, even if they join again.
- Removing a hall never loses an email that's waiting for one of its volunteers.
- A volunteer's email has nobody else's address, and no email has a hall's link in it. No name or reason can add a header or a recipient, or stop an email.

## Other rules

### Journeys
- She can drive on the day of a show, up to her daily limit. So shows on Monday and Tuesday have one day's driving between them. She can perform on the day that she leaves home, but not on the day that she's due back.
- A driving time is the same in both directions, and a place is no distance from itself.
- Once the night of her last stop has passed, she may be there, or at any place that has been her next stop since, home included. A new journey from that stop has to fit from each, setting off tomorrow. A night that's closed only by this names the latest such place that it doesn't fit from, and what's wrong with the drive.
- When a booking, a move or a cancellation gives her a new journey, she's taken to set off the next day, and the journey keeps those days from then on. Wherever that's fewer than lie between its stops, the route, a flag, a notice or a booked show says that it changed late, and from which place and day she's taken to set off.
- A cancellation stands even if it leaves a journey that doesn't fit, and her date book flags the journey. The same goes for a driving time that she corrects upward.

### Holding a night
- A hall with no night and no hold can hold any night that's open to it. A volunteer's hold has its last day 14 days from today, or the day before she leaves if that's sooner. She's offered the same, but may choose another, and only she can change it later. Saving the same day again isn't a change.
- Booking the held night is confirming it. Booking another ends the hold, and isn't checked against it. That's one line of the history and one email, which name both nights, and the quotas can refuse it like any booking.
- A lapse is dated at her midnight, even if the server only notes it later.
- A hold is at risk while a journey that she might have to or from its night doesn't fit. She and that hall are shown one such journey, and the hold still counts.
- A night that's closed only by holds names those in the run that it would make too long, or at the ends of one journey that wouldn't fit.
- Every calendar shows a held night's hall and last day. Her date book lists the holds, soonest to lapse first, and then by night. She can't take a held night off.

### Cancelled nights
- A notice offers the other halls that have no night and no hold, and names those of them that couldn't fill it, if any could. It stays until the night is booked, is taken off, or has passed, and says who holds the night meanwhile.
- She can ask each hall that could fill the night, before the tour or during it, once for each cancellation. It's refused if by then the night has no notice, or the hall couldn't fill it, has been asked, or has no volunteer but her. The notice says either of the last two in place of the button, and the first of them if both are so.
- An ask's email says who asked and when, which hall's show was cancelled, and that the night isn't held. It has none of her journeys, and no list of halls. It's still sent if the night has gone.

### Tours and halls
- She has to be home for a night between her tours. Tours that already overlap in older data can still be changed, and aren't checked against each other.
- New dates or limits are refused if they'd leave out a booked show, make a run too long, or spoil a journey that fits, with or without any of the holds confirmed. That covers days gone by, and a journey that's only flagged because she learned of it late. They're also refused if she'd leave on or before a hold's last day, and a tour can't be set to start in the past. A higher limit counts for days gone by too, which can clear a flag.
- "Today" and "her midnight" are by the tour's time zone, which she chooses from those that the server knows. A new tour is offered her browser's, or UTC if that's unknown. A saved zone that the server doesn't know counts as UTC, and is shown as that.
- A new zone is refused once the tour has begun by either zone, or if a standing hold's last day is already over in the new one. If she changes the day that she leaves in the same save, the earlier of the two counts. Otherwise holds keep their last days and lapse at its midnight. The change has no line of history and no email, though a lapse that had yet to be noted is noted then.
- She can move a show from her date book for as long as she can cancel it. She's shown the hall's own choices, and it's an ordinary move.
- A hall can only be removed while it has no night and no hold. A line of the history keeps the name that its hall had at the time, and a notice and an ask use that for the hall that cancelled.
- Removing a volunteer replaces the hall's link. A volunteer can also leave from the hall's calendar, and is asked first. The link then stays the same, the hall keeps its night or hold, and there's no line of history and no email.
- Each booking, move, cancellation or ask is a line of the history, and so is each hold that's made, changed, released or lapses. The quotas on lines never hold back a cancellation, or confirming, releasing or lapsing a hold.
- Bookings, cancellations and holds show on everyone's screens at once. The page asks before she leaves driving times, dates or limits unsaved.

### Emails
- She gets one email, at her account's address, for each line of her tour's history, and a hall's volunteers each get one for each line about their hall. Nobody is emailed about their own change, and if she volunteers for one of her own halls, she only gets the performer's email. Refused changes and a request that's repeated after a lost reply send nothing.
- People are emailed even if their account is disabled, but not about changes from before the app sent them these emails.
- The subject names the tour, the hall, what happened and the night, or both nights for a move. The text says who did it, when, and any last day. Hers links to the date book, and a volunteer's to their hall's calendar.
- For a cancellation, hers alone gives any reason, and the journey that this left, unless no shows are left. Whether that fits is judged by the driving times and limits as they are when the email is sent.
- When a cancellation puts a hold at risk that wasn't, her email about it names the hold and one journey that doesn't fit. That hall's volunteers each get a warning with the same, and the time, but not who cancelled or why. It's one for each hold, follows the rules for their other emails, and adds no line of history.
- A warning names a journey that doesn't fit when it's sent, and isn't sent if the hold has ended or is safe by then. So it never holds up a hall's removal.
- A line break in a name is a space in the subject. Anything in a name or a reason that looks like the code in a hall's link is left out of the email, but not the date book. A volunteer's email also leaves out anything in a name that looks like an email address.
- A waiting email outlasts a restart. A full server still sends emails, unless 100 are already waiting. Later ones then wait until those have gone, or there's room.
