# Reviews

## January 8, 2027, at b4a15a5

**No bug was found.**

### What was tried
- **Callers,** on the built server: a stranger, another family's relative and plain staff on a visit's calls, a repeated move, and a restart. Staff addresses in another case or with spaces, invited as relatives. Invisible names, blank reasons, the years 1 and 9999, odd pages of the record, and a prison 14 hours ahead of UTC.
- **Races and crashes:** eight callers moved twelve visits at random, two to a prisoner, and the server was killed four times. All 423 accepted moves were kept, and no other. Each visit had one place and an unbroken history, and no session or prisoner was overbooked.
- **Mail:** a relay that was slow for some relatives, put some off and refused others, with a restart. The rest got theirs at once, and those held up got theirs later, in order.
- **The page:** giving back, taking back and canceling while someone else moved the visit. Moving and ticking with a lost reply, a late request or no network. Moving twice, reloading a half-filled closure, and typing a reason for one family and then opening another.
- **Size:** 2,000 visits and 100 sessions, in five likely shapes, such as all overdue or all sessions ticked. No call took over 1.2 s. In Chromium the queue took about 2 s, and looking at a plan or giving it under 1.5 s.

### For the owner to decide
README.md or NOTES.md allows each of these, but each was seen and could hurt a family. The worst is first. Sessions have one place, at 14:00 unless it says otherwise.

1. **Nobody is prompted to tell a family that has no working account.** Adams's only relative is invited, but hasn't accepted. The visit is booked, moved, and then taken back. No mail is due, so five hours later Adams still isn't on the list to phone, and could travel for nothing. Should such families be listed?
2. **"Mark as phoned" also covers news that the call didn't.** With the relay down, Adams is listed to phone about a move. While "Has the Adams family been phoned?" is open, the new session is canceled. Staff confirm, and five hours later Adams is still off the list, with the mail that calls the visit off unsent. Should the mark cover only the mail that had been queued when the list was shown?
3. **The plan's limit about households also costs other families a place.** Adams and Cole visit one prisoner, and Evans another. They're in the queue in that order, and every session is in time. Adams and Evans tick day 1 and day 2's Hall. Cole ticks day 2's Hall and Chapel. The plan gives Adams day 1 and Cole the Hall, says "no room" for Evans, and leaves the Chapel empty, though all three fit. README.md names only a household that lacks a room as losing, and the screen gives no hint. That case was seen too: such a household got nothing, and a family behind it got its room. Should the plan point these out?
4. **Changing a session's room tells nobody.** A booked family's Hall was changed to Annex, and no mail was sent, though a move to another room sends one. Should it be mailed?
5. **Sessions that overlap don't clash.** One family was given the Hall at 14:00 and at 14:15, with no warning, which uses up two visits and two places. Should a session have a length?
6. **A move can bring back an old "is off" warning.** One of Adams's two visits loses March 11, and the other is given it, which hides the first's warning. Once the second is moved to March 4, the first again says "The replacement on Thu, Mar 11 at 2:00 PM is off". That's true of the first visit, but the ticket wants no such warning from a move. Should it stay hidden?
7. **A move that's out of turn asks for a reason,** though the ticket says "pick one and confirm, and that's all". This is the open question in NOTES.md.

One unlikely input misses the plan's five seconds. With 1,000 of the 2,000 families under one prison number, as a placeholder might put them, looking and giving each took 6 s, and the queue 12 s.
