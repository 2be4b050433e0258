# Notes

## Open questions
None.

## Rules that always hold

### Who may see and do what
- Anyone can make an account and plan a tour, and is then that tour's **performer**. Only she can change its dates, limits, halls and driving times. She can book, move or cancel for any of its halls.
- A **volunteer** joins a hall by the link that the performer sends them. They see who has which night, and can reserve, move or cancel for their own hall alone. No hall can move or cancel another's night.
- Only the performer sees the halls' links, the volunteers' email addresses and the tour's history, which has the reasons for cancellations. A volunteer can be told of a place where she may be, which is worked out from the history. The site's staff see every account's address, but not which halls it books for.
- A cancellation's reason reaches nobody but the performer.
- Nobody else, the site's staff included, sees anything of a tour without a hall's link.

### Bookings
- A night has one show at most, across all of a performer's tours that are checked for overlaps (below). A hall has one night at most on each tour, which it can move.
- Every show is within the tour's dates, and none is on a night that she's keeping free.
- A new show can be reached from the stop before it, and the stop after it can be reached from there, within her daily driving. Home is the first stop and the last. A journey with no driving time never counts as reachable.
- She never has more shows in a row than her limit.
- Of two halls that book at once, the second is checked against the first.
- Days that have gone by, and today, are never travel days for a new journey.
- No booking or move gives her a next stop that she can't reach in time from her last one, or from a place that she may have set off for.
- A booking or a move never leaves her with a new journey that doesn't fit. A move that's refused keeps the old night.
- Nothing is booked for today or earlier, and a show whose night has passed is never moved or cancelled.

### Mail
- Mail never delays or prevents a booking or a cancellation, even on a full server.
- No name or reason can add a header or a recipient, or stop an email. No email has a hall's link in it.

## Other rules

### Journeys
- She can drive on the day of a show, up to her daily limit. So shows on Monday and Tuesday have one day's driving between them, and each free day adds another.
- She can perform on the day that she leaves home, but not on the day that she's due back.
- A driving time is the same in both directions, and a place is no distance from itself.
- The app doesn't ask where she is. Once the night of her last stop has passed, she may be there, or at any place that has been her next stop since, home included. A hall that she has removed no longer counts. A booking or a move that gives her a new journey from that stop has to fit from each of those places, setting off tomorrow, whoever asks.
- A night that's closed only by that rule names a place where she may be, and what's wrong with the drive from there. Of several such places, it names the latest.
- The route, its flags and the check of new dates or limits go by her last stop. When a booking, a move or a cancellation gives her a new journey, she's taken to set off the next day, and the journey keeps those days from then on.
- Wherever the route, a flag, a notice or a booked show counts fewer days than lie between the stops, it says that the journey changed late, and the place and day from which she's taken to set off.
- A cancellation stands even if it leaves a journey that doesn't fit, and her date book flags the journey. The same goes for a driving time that she corrects upward.

### Tours and halls
- Her tours can't overlap, and she has to be home for a night between them. A sample tour doesn't count until she renames it. Tours that overlapped before this rule are left as they are, and aren't checked against each other.
- A limit covers the whole tour, so a drive that she has made, or a run that she has played, keeps her from lowering it. A higher limit counts for days gone by too, which can clear a flag.
- "Today" is by the time zone that the performer was in when she planned the tour. A zone that the server doesn't know counts as UTC.
- New dates or limits are refused if they'd leave out a booked show, or spoil a journey that fits. That includes one that has been driven, and one that's only flagged because she learned of it late. A tour can't be set to start in the past.
- A hall can't move if that would leave too long a drive between its neighbours, but it can always cancel, up to the day of its show.
- The halls that could fill a cancelled night are the others that have no night. The notice also names those that couldn't, if any could. It stays until the night is booked, is taken off, or has passed.
- A hall can only be removed while it has no night. Removing a volunteer replaces the hall's link.
- A hall's link has its code in the address's path, which this server doesn't log, but a proxy may.
- An account can store up to 200 tours and 10,000 lines of history, for good, and make 10,000 changes a day. Each booking, move or cancellation is a line. Once a hall has 50, only the performer can book or move its night. A cancellation is never held back by the history.
- A tour lasts up to 366 nights, and has up to 60 halls. It can't be deleted.
- Bookings and cancellations show on everyone's screens at once.
- The page asks before she leaves driving times, dates or limits unsaved.

### Her emails
- She gets one email, at her account's address, for each booking, move or cancellation that someone else makes on her tour. Her own changes, refused ones and a request that's repeated after a lost reply send nothing.
- The subject names the tour, the hall, what happened and the night, or both nights for a move. The text says who did it, and links to the date book. For a cancellation it gives any reason, and the journey that this left, with whether it fits, unless no shows are left.
- The journey is judged by the driving times and limits as they are when the email is sent.
- A line break in a name is a space in the subject. Anything in a name or a reason that looks like the code in a hall's link is left out of the email, but not the date book.
- While the relay is down or refuses an email, it waits and is retried without end, also across a restart. Emails may arrive out of order, so each gives the time of its change. A crash, or a relay that doesn't confirm, can cause a duplicate.
- A full server still sends her emails, unless 100 are already waiting. Later ones then wait until those have gone, or there's room.
- She's emailed even if her account is disabled. Nothing is sent about changes from before the app sent these emails.
