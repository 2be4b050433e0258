# Reviews

## 9 January 2027, at 1ae6eb1
**No bug was found.** The gaps below follow the rules as they're written, but could hurt a user.

### What was tried
- On the built server, with a real mail relay: dates up to the year 9999, halls that don't exist, and names and reasons with line breaks, headers, NULs and emoji. Mailboxes that refuse every email didn't delay anyone else's. After five kills while four volunteers booked and cancelled, all 91 accepted changes were in the history, and each was emailed once.
- At the limits: a full history, a server whose memory is full, and 60 halls with 30 holds and a notice for all but one of 366 nights, where the slowest query took 59 ms.
- On the page: forms and dialogs that go out of date while they're open, a double click, oddly typed minutes, a calendar left open over midnight, a volunteer removed while looking, a link opened before signing in, a phone, a printout, and 480 random steps by two people over 15 days.
- Five slips were planted in a copy, and `stet prove` still passed: her email's text, with the reason, in a volunteer's email; an ask that isn't recorded; a cancellation recorded under the wrong night; a driving time saved for the wrong road; and the wrong minutes shown for a journey. The program has none of them, but README.md has to say that these are only tested.

### For the owner to decide
Each was seen, and the worst is first. The places and times are those of TICKET.md's cases: she's away from 8 to 18 March, with 120 minutes a day, and Dale is 30 minutes from Ash and 250 from Cove.

1. **She can be told that a journey fits when she can't make it from where she is.** She allows 3 shows in a row. Ash has the 8th, Cove the 13th, Birch the 14th and Dale the 15th. On the 13th, when she'd be at Cove, both Cove and Birch cancel. Both notices say "The new journey fits", her email says that Ash to Dale fits, and nothing is flagged. From Cove it's 250 minutes, and she has 240. They do say that she's taken to set off from Ash. Should the recheck also allow for where she may be, as a booking does?
   - With only Ash on the 8th and Cove on the 13th, Cove cancels on the day, and Dale books the 16th. She can then lower her limit to 60 minutes, or correct Cove to Dale to 600, with no refusal and no flag.
   - If she instead removes Cove that day, Dale can be booked for the 14th. The question before removing a hall doesn't warn of that.
2. **Her date book has no way to move a show,** though NOTES.md says that she can, and that only she can once a hall has 50 lines. Ash has the 9th. That night offers only "Cancel this show", the 10th doesn't list Ash, and Manage has no link to Ash's calendar. So she'd cancel and book again, which tells its volunteers that the show is cancelled, and gives up the old night before the new one is checked. Joining Ash by its own link works, but nothing tells her so.
3. **A hall can be asked to fill a night that it's then refused.** Dale has 50 lines and no night, and she asks it to fill the 12th. Its calendar shows that night as open, and says "It's yours as soon as you reserve it". Reserving gives "This hall's night has changed too often. Ask the performer to book it." Likewise, an ask that takes her 10,000th line is emailed, and Dale is then refused because her account is full.
4. **Strangers can fill the server, and a cancellation is then refused for its reason's length, without saying so.** With 320 MB, up to 150 accounts filled it, and bookings were refused. Cancelling with a reason of 1,200 Latin letters, or 600 Cyrillic ones, gave "This site has no room to save that. Please try again later." The show stayed booked, though the same cancellation with 1,000 Latin letters went through.
5. **A sample tour that she puts to real use can double-book her.** She loads the sample, gives it the dates of another of her tours, and keeps its name. A volunteer on each tour books the 9th, and both get it.
