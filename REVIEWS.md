# Reviews

The owner has settled every question below. NOTES.md and README.md say what the app does now.

## January 8, 2027, at b4a15a5

**No bug was found.**

### What was tried
- **Callers,** on the built server: a stranger, another family's relative and plain staff on a visit's calls, a repeated move, and a restart. Staff addresses in another case or with spaces, invited as relatives. Invisible names, blank reasons, the years 1 and 9999, odd pages of the record, and a prison 14 hours ahead of UTC.
- **Races and crashes:** eight callers moved twelve visits at random, two to a prisoner, and the server was killed four times. All 423 accepted moves were kept, and no other. Each visit had one place and an unbroken history, and no session or prisoner was overbooked.
- **Mail:** a relay that was slow for some relatives, put some off and refused others, with a restart. The rest got theirs at once, and those held up got theirs later, in order.
- **The page:** giving back, taking back and canceling while someone else moved the visit. Moving and ticking with a lost reply, a late request or no network. Moving twice, reloading a half-filled closure, and typing a reason for one family and then opening another.
- **Size:** 2,000 visits and 100 sessions, in five likely shapes, such as all overdue or all sessions ticked. No call took over 1.2 s. In Chromium the queue took about 2 s, and looking at a plan or giving it under 1.5 s.

### For the owner to decide
README.md or NOTES.md allows each of these, but each was seen and could hurt a family. The worst is first. Sessions have one place, at 14:00 unless it says otherwise.

1. **Nobody is prompted to tell a family that has no working account.** Adams's only relative is invited, but hasn't accepted. The visit is booked, moved, and then taken back. No mail is due, so five hours later Adams still isn't on the list to phone, and could travel for nothing. Should such families be listed?
2. **"Mark as phoned" also covers news that the call didn't.** With the relay down, Adams is listed to phone about a move. While "Has the Adams family been phoned?" is open, the new session is canceled. Staff confirm, and five hours later Adams is still off the list, with the mail that calls the visit off unsent. Should the mark cover only the mail that had been queued when the list was shown?
3. **The plan's limit about households also costs other families a place.** Adams and Cole visit one prisoner, and Evans another. They're in the queue in that order, and every session is in time. Adams and Evans tick day 1 and day 2's Hall. Cole ticks day 2's Hall and Chapel. The plan gives Adams day 1 and Cole the Hall, says "no room" for Evans, and leaves the Chapel empty, though all three fit. README.md names only a household that lacks a room as losing, and the screen gives no hint. That case was seen too: such a household got nothing, and a family behind it got its room. Should the plan point these out?
4. **Changing a session's room tells nobody.** A booked family's Hall was changed to Annex, and no mail was sent, though a move to another room sends one. Should it be mailed?
5. **Sessions that overlap don't clash.** One family was given the Hall at 14:00 and at 14:15, with no warning, which uses up two visits and two places. Should a session have a length?
6. **A move can bring back an old "is off" warning.** One of Adams's two visits loses March 11, and the other is given it, which hides the first's warning. Once the second is moved to March 4, the first again says "The replacement on Thu, Mar 11 at 2:00 PM is off". That's true of the first visit, but the ticket wants no such warning from a move. Should it stay hidden?
7. **A move that's out of turn asks for a reason,** though the ticket says "pick one and confirm, and that's all". This is the open question in NOTES.md.

One unlikely input misses the plan's five seconds. With 1,000 of the 2,000 families under one prison number, as a placeholder might put them, looking and giving each took 6 s, and the queue 12 s.

## January 8, 2027, at 8fe6f5d

**No bug was found.** This looked where the review above didn't, on the built server and in Chromium.

### What was tried
- **Upgrades** from data that three earlier builds saved (8aed72b, 262bb77 and 7fa7458), with unsent mail, and from the first a double-booked prisoner. Visits and bookings were kept, and could be moved, confirmed and planned.
- **The data folder:** a second server on it, a link to it, and its log emptied, missing, cut short or with a bit flipped. The server refused to start on each damaged log, except one that was cut short after a kill. It then started without what was cut, and logged that.
- **Accounts:** staff and a liaison acting on an admin or an admin's invitation, two admins demoting each other at once, ADMIN_EMAIL set to a relative's address, and odd addresses. A relative who was removed or disabled lost their open screen within seconds.
- **Races:** giving a place against cutting the places, unticking, canceling and changing a prison number. Just one won, in all 60 tries.
- **The page:** double clicks, two people editing one family or session, the queue reordering under an open dialog, odd addresses, printing a list of 60 families, and a phone's width. Browsers in four other locales and zones, a misspelled TZ, and weekly sessions across a clock change.
- **Size:** a closure and a plan for 2,000 families with 6,000 invited relatives, and then searching a record of 42,000 visits. None took over a second, and a restart took 2.5 s.

### For the owner to decide
Nothing rules these out, but each was seen and could hurt a family. The worst is first.

1. **A relative in two families only sees the first one's news.** Ann is in Adams and Cole, and both are booked. Cole's session is canceled, and she's mailed "A replacement visit is off", which names nobody. Her screen opens on Adams and says "Booked", and nothing marks Cole's tab. She could take the mail for a mistake, and travel. Should a tab show that it has a warning?
2. **A place can be given with no notice.** Evans, whose note says "Three hours by bus", ticked a session that starts in five minutes, and a later one that's also in time. The plan booked the first, and the dialog for giving a place marks it "Suggested". Families are told not to travel until they're booked, so they couldn't come. Should there be a least notice?
3. **Staff can change ticks off the record, through a second address.** Plain staff invited another address of their own to Dunn, unticked 19 sessions with it, and removed it. "Ticks that staff changed" gained nothing, and Dunn's screen has no trace of that relative. That gets round rule 17. Should adding and removing relatives be listed too?
4. **A space inside a prison number makes another prisoner.** Adams visits Sam Adams as A1234BC, and Cole as A1234 BC. A plan booked him in the Hall and the Chapel at the same time, with no warning. Should inner spaces be ignored?
5. **A typo among the families can save a closure early.** Enter picks a family in "Whose visits were canceled?". With two picked and the other fields filled in, typing "Bakr" and pressing Enter recorded the closure without Baker, and sent its mail. The only sign that Baker was left out is "Recorded 2 visits as owed". Should Enter do nothing there when no family matches?
6. **Nobody is told of a new session.** Adams had no chances and five days left. Two sessions were listed in time, and no mail was sent, as NOTES.md says. Unless they happen to sign in, they can't tick one. Should families with no chances be mailed?

One unlikely input breaks two lines of NOTES.md. It takes an upgrade straight from the first build, 8aed72b, while mail is unsent. That mail ("booked" and then "is off") went out after a newer "has been moved", and didn't put the family on the list to phone. From the two later builds, the order was right.
