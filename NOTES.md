# Notes

## Open questions
The brief leaves these open. Each says what the app does today.

- **Can she drive on the day of a show?** Yes, up to her daily limit. So shows on Monday and Tuesday have one day's driving between them, and each free day adds another.
- **What if a cancellation leaves a journey that doesn't fit?** A hall can't be made to hold a show, so the cancellation stands, and her date book flags the journey. The same goes for a driving time that she corrects upward.
- **Can a hall have two nights?** No. It has one night on each tour, which it can move.
- **Can two of her tours overlap?** No, since a booking is only checked against its own tour. She has to be home for a night between them. The alternative is one route through all of her tours. A sample tour doesn't count until she renames it. Tours that overlapped before this rule are left as they are, and aren't checked against each other.
- **How much may one account store?** Up to 200 tours and 10,000 lines of history, for good, and it can make 10,000 changes a day. Each booking, move or cancellation is a line. Once a hall has 50, only the performer can book or move its night. A cancellation is never held back by the history. Since anyone can join, many accounts could still fill the server. The alternatives are joining by invitation, and a way to delete old tours.
- **Can she lower a limit for just the rest of a tour?** No. A limit covers the whole tour, so a drive that she has made, or a run that she has played, keeps her from lowering it, and halls go on booking by the old one. A higher limit counts for days gone by too, which can clear a flag. The alternative is limits that apply from a date.
- **Should she be emailed about a cancellation or a move?** She isn't, even on the day. A cancellation leaves a notice in her date book, and a move only changes the calendar and the history.
- **Should a hall's link be kept out of logs?** Its code is in the address's path, which this server doesn't log, but a proxy may. The alternative is to put it after a #, as for a password's link, and retire the links that have been sent.

## Rules that always hold

### Who may see and do what
- Anyone can make an account and plan a tour, and is then that tour's **performer**. Only she can change its dates, limits, halls and driving times. She can book, move or cancel for any of its halls.
- A **volunteer** joins a hall by the link that the performer sends them. They see who has which night, and can reserve, move or cancel for their own hall alone. No hall can move or cancel another's night.
- Only the performer sees the halls' links, the volunteers' email addresses and the tour's history, which has the reasons for cancellations. A volunteer can be told of a place where she may be, which is worked out from the history. The site's staff see every account's address, but not which halls it books for.
- Nobody else, the site's staff included, sees anything of a tour without a hall's link.

### Bookings
- A night has one show at most, across all of a performer's tours apart from the exceptions above, and a hall has one night at most.
- Every show is within the tour's dates, and none is on a night that she's keeping free.
- A new show can be reached from the stop before it, and the stop after it can be reached from there, within her daily driving. Home is the first stop and the last. A journey with no driving time never counts as reachable.
- She never has more shows in a row than her limit.
- Of two halls that book at once, the second is checked against the first.
- Days that have gone by, and today, are never travel days for a new journey.
- No booking or move gives her a next stop that she can't reach in time from her last one, or from a place that she may have set off for.
- A booking or a move never leaves her with a new journey that doesn't fit. A move that's refused keeps the old night.
- Nothing is booked for today or earlier, and a show whose night has passed is never moved or cancelled.

## Other rules
- She can perform on the day that she leaves home, but not on the day that she's due back.
- A driving time is the same in both directions, and a place is no distance from itself.
- The app doesn't ask where she is. Once the night of her last stop has passed, she may be there, or at any place that has been her next stop since, home included. A hall that she has removed no longer counts. A booking or a move that gives her a new journey from that stop has to fit from each of those places, setting off tomorrow, whoever asks.
- A night that's closed only by that rule names a place where she may be, and what's wrong with the drive from there. Of several such places, it names the latest.
- The route, its flags and the check of new dates or limits go by her last stop. When a booking, a move or a cancellation gives her a new journey, she's taken to set off the next day, and the journey keeps those days from then on.
- "Today" is by the time zone that the performer was in when she planned the tour. A zone that the server doesn't know counts as UTC.
- New dates or limits are refused if they'd leave out a booked show, or spoil a journey that fits. That includes one that has been driven, and one that's only flagged because she learned of it late. A tour can't be set to start in the past.
- A hall can't move if that would leave too long a drive between its neighbours, but it can always cancel, up to the day of its show.
- The halls that could fill a cancelled night are the others that have no night. The notice stays until the night is booked, is taken off, or has passed.
- A hall can only be removed while it has no night. Removing a volunteer replaces the hall's link.
- A tour lasts up to 366 nights, and has up to 60 halls. It can't be deleted.
- Bookings and cancellations show on everyone's screens at once, but no email is sent about them.
- The page asks before she leaves driving times, dates or limits unsaved.
