# Reviews

## 9 January 2027, at 1ae6eb1
**No bug was found.** The gaps below follow the rules as they're written, but could hurt a user.

### What was tried
- On the built server, with a real mail relay: dates up to the year 9999, halls that don't exist, and names and reasons with line breaks, headers, NULs and emoji. Mailboxes that refuse every email didn't delay anyone else's. After five kills while four volunteers booked and cancelled, all 91 accepted changes were in the history, and each was emailed once.
- At the limits: a full history, a server whose memory is full, and 60 halls with 30 holds and a notice for all but one of 366 nights, where the slowest query took 59 ms.
- On the page: forms and dialogs that go out of date while they're open, a double click, oddly typed minutes, a calendar left open over midnight, a volunteer removed while looking, a link opened before signing in, a phone, a printout, and 480 random steps by two people over 15 days.
- Five slips were planted in a copy, and `stet prove` still passed: her email's text, with the reason, in a volunteer's email; an ask that isn't recorded; a cancellation recorded under the wrong night; a driving time saved for the wrong road; and the wrong minutes shown for a journey. The program has none of them, but README.md has to say that these are only tested.

### For the owner to decide
Each was seen, and the worst is first. The places and times are those of TICKET.md's cases: she's away from 8 to 18 March, with 120 minutes a day, and Dale is 30 minutes from Ash and 250 from Cove.

1. **She can be told that a journey fits when she can't make it from where she is.** She allows 3 shows in a row. Ash has the 8th, Cove the 13th, Birch the 14th and Dale the 15th. On the 13th, when she'd be at Cove, both Cove and Birch cancel. Both notices say "The new journey fits", her email says that Ash to Dale fits, and nothing is flagged. From Cove it's 250 minutes, and she has 240. They do say that she's taken to set off from Ash. Should the recheck also allow for where she may be, as a booking does?
   - With only Ash on the 8th and Cove on the 13th, Cove cancels on the day, and Dale books the 16th. She can then lower her limit to 60 minutes, or correct Cove to Dale to 600, with no refusal and no flag.
   - If she instead removes Cove that day, Dale can be booked for the 14th. The question before removing a hall doesn't warn of that.
2. **Her date book has no way to move a show,** though NOTES.md says that she can, and that only she can once a hall has 50 lines. Ash has the 9th. That night offers only "Cancel this show", the 10th doesn't list Ash, and Manage has no link to Ash's calendar. So she'd cancel and book again, which tells its volunteers that the show is cancelled, and gives up the old night before the new one is checked. Joining Ash by its own link works, but nothing tells her so.
3. **A hall can be asked to fill a night that it's then refused.** Dale has 50 lines and no night, and she asks it to fill the 12th. Its calendar shows that night as open, and says "It's yours as soon as you reserve it". Reserving gives "This hall's night has changed too often. Ask the performer to book it." Likewise, an ask that takes her 10,000th line is emailed, and Dale is then refused because her account is full.
4. **Strangers can fill the server, and a cancellation is then refused for its reason's length, without saying so.** With 320 MB, up to 150 accounts filled it, and bookings were refused. Cancelling with a reason of 1,200 Latin letters, or 600 Cyrillic ones, gave "This site has no room to save that. Please try again later." The show stayed booked, though the same cancellation with 1,000 Latin letters went through.
5. **A sample tour that she puts to real use can double-book her.** She loads the sample, gives it the dates of another of her tours, and keeps its name. A volunteer on each tour books the 9th, and both get it.

## 9 January 2027, a second review, at e80f7f2
**No bug was found.** This looked where the review above didn't. Its five gaps are still open, since the code hasn't changed.

### What was tried
- Upgrades: data saved by four earlier releases, with an email waiting in the two that sent any. The halls, links, history and route were kept, the waiting email went once, and no old change was emailed.
- Accounts, on the built server: joining at an invited address, inviting a member, withdrawing, disabling, using a reset link twice, and an ADMIN_EMAIL that's already taken. A visitor, a volunteer and an admin each asked for others' screens and for mangled links. Requests from another site, as a browser would send them, were refused, and no link's code was logged.
- Mail, with a real relay: 12 of her emails rejected as spam, and 2,000 waiting for a mailbox that was full or put them off. Other emails still went within a second. Links and addresses were pasted into names and reasons in several forms.
- Dates: midnight in all 598 time zones for two years, the old zone names that browsers give, a hold in the year 9999, and moving her first or last day during the tour.
- On the page: a hold that changes hands while "Release it" is being asked, halls renamed, added or removed under unsaved driving times, and a repeated cancellation or hold that arrives after the night has changed again. Also live updates after an outage or a new sign-in, the history's last page, browsers in Arabic, Thai and German, dark mode, and 60 halls with 23 notices.
- Backups weren't tried, since `stet deploy` couldn't run without Stet's extra tools.

### For the owner to decide
Each was seen, and the worst is first. The places and times are those of TICKET.md's cases.

1. **A tour keeps the time zone that she planned it in, which her settings neither show nor let her change.** She plans a British tour while in Auckland, and Ash has the 9th. At noon on the 9th, British time, Ash has no button to cancel, and the server says "That show has already taken place." If she plans it in Los Angeles, Dale can book the 11th at 07:30 that same morning. A tour can't be deleted, and planning it again means new links and retyping every driving time. Should she choose the zone?
2. **A hall isn't told when she can no longer reach it.** Ash has the 8th, Birch the 13th and Cove the 14th. On the 13th she cancels Birch. Her route flags Ash to Cove, but Cove gets no email, and its calendar still says "This is your night". Nothing asks her to tell it.
   - Nor is a hold at risk emailed. With 3 shows in a row, Ash has the 8th and Birch the 9th, and Cove holds the 10th. Birch cancels. Her email says that Ash to Home fits, and nothing of the hold. Cove gets none, and its first screen still says "Holding". The warning is only on the two calendars, so its committee may agree to a night that's then refused.
3. **Removing a hall can lose the only news that its show is cancelled.** The relay is down. She cancels Birch's show on the 12th, and then removes Birch. When the relay is back, its volunteer is sent nothing, and the hall has gone from their list. She isn't told that an email was still waiting. Should a cancellation's email outlast a removal?
4. **A show that she's already driving to can't be put off by a day, or put back after a slip.** Ash has the 8th and Cove the 13th. On the 12th, Cove is refused a move to the 14th, though that only gives her longer: "Ash to Cove takes 4h 1m, and the limit for 2 days is 4h." If Cove cancels by mistake that day, even she can't book it for the 13th again, so the route loses a show that she can play. README.md warns of such refusals. Should she be able to overrule one?
5. **A volunteer can't leave a hall, or stop its emails.** Only the performer can remove them. Anyone can be a performer, and one queued 2,000 emails for a volunteer in about a minute, by booking and cancelling.

One small thing: a very long word in a hall's name, such as Llanfairpwllgwyngyllgogerychwyrndrobwllllantysiliogogogoch, overflows a notice and the form for driving times. On a phone it pushes the drive's minutes out of a volunteer's dialog.
