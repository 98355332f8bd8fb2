# Notes

## Open questions
None.

## Who may see and do what
| Person | Sees | Does |
|-|-|-|
| Relative | Their own families' details and visits, and the spare sessions | Ticks the sessions that they can travel to, and gives back a place |
| Staff | Every family, visit and session, the queue and its plan | Adds families, invites relatives, records canceled visits, lists and cancels sessions, ticks for a family that phones, marks a family as phoned, and records whether a replacement took place |
| Liaison | The same | Also gives places, singly or as a plan, moves them, takes them back, and withdraws and reopens visits |
| Admin | The same | Also invites staff and gives out roles |

## Rules that must always hold
1. Relatives see only their own family's visits, even when another household visits the same prisoner.
2. A session never has more families than places, even if two people fill its last place at once.
3. Those with the fewest chances left come first, and ties go to the oldest cancellation.
4. A visit stays owed past its deadline. It's only settled when staff record that its replacement took place, or a liaison withdraws it. It's never deleted.
5. A visit's original date and its deadline never change, even if its replacement is canceled.
6. Only a liaison gives or moves a place, and only at a session that the family has ticked, and that hasn't started.
7. Nobody is left holding a place at a canceled session, and such a session never comes back or changes.
8. A family is never given two places for the same time, at one session or in different rooms.
9. A session's day and time never change, since families have ticked it for those.
10. Only a family's own relatives, or staff, change its ticks.
11. Each step that a visit takes adds one entry to its history, which names that step, the person, the time and the session. A move is one step, and names both sessions. The history is never rewritten.
12. A family is never owed two visits for the same day, so that two people can't record one closure twice. A visit that was made up counts, and one that was withdrawn doesn't.
13. A place can't be given back, taken back or moved once its session has started. A family that gives one back loses its tick for that session too.
14. A place that's out of turn needs a reason, and one that's in turn doesn't. That includes the place that a visit is moved to. A plan's places count as in turn.
15. Relatives are never told which member of staff took a step, why a place was given or moved out of turn, or that it came from a plan and with what extra wait. They never see a plan.
16. The day, time and room that a family is shown are those of its session.
17. Each tick that staff set or remove for a family, each change to a session's places, and each change of prison number is kept with who, when and what changed. Those entries are never rewritten, and never sent to relatives.
18. A prisoner is never given two places for the same time, in one room or two, however the spaces in their number were typed, and even if two liaisons act at once. Nor can a change of prison number double-book a time that's still to come. Double bookings that were saved before this rule stay, and can be undone as usual.
19. Nobody in a family is given a staff role, by a change of role or by an invitation, and staff aren't added to a family. Those who were both before this rule stay, and can be demoted to any lower role.
20. A plan is given exactly as shown or not at all, even if two people act at once or the server stops. It moves no booking, and looking at one saves nothing.
21. A plan never makes a visit miss its deadline for the sake of one behind it in the queue, apart from the limit about households that README.md gives.
22. A plan never overfills a session, or gives a prisoner two places for the same time.
23. A move happens whole or not at all, even if two people act at once or the server stops. The visit never ends up with both places, or neither.
24. A move changes no other visit's booking.
25. When a visit is booked, moved or taken back, or its session is canceled, then within an hour a relative has been mailed or staff have been told to phone.
26. Marking a family as phoned never covers news that came after the question was opened.

## Other rules that a user would notice
- The oldest cancellation is the visit that should have happened first, whenever staff typed it in. If that ties too, the one that was recorded first wins. Within one closure, that's the order in which staff picked the families.
- The queue, and a relative's own screen, name each day that a family can come on once, though each session that day is a chance.
- A visit with no chances comes first, even if it's past its deadline or its family has ticked nothing.
- A visit can be made up after its deadline. Such a session isn't a chance, and the visit is marked as late. One that's canceled in advance can be made up before its original day.
- Each of a family's visits is ranked by its own deadline, and needs a session of its own.
- A place is room for one family's visit, however many people come.
- A place needs no notice, and can be given or planned until its session starts.
- A session has no length, so only sessions that start together clash.
- A chance is a session that the family has ticked, on or before the deadline, that hasn't started, isn't canceled or full, and at whose time the family's prisoner has no place yet, in any room and with any household.
- Families visit the same prisoner if their prison numbers match, apart from case and spaces anywhere in them. A number is shown as it was typed. While one of them has a place, the others see every session at that time as "Full for now". Where such a session has room, staff see "Prisoner has another visit" instead, and relatives are sent nothing that says why.
- A place is out of turn if it wouldn't leave one for each family ahead that needs that session, or if another household of its prisoner is ahead and needs any session at that time. A family only needs a session after its deadline if it has no chance before it. Two households of one prisoner count as two families for someone else's turn, though only one of them could come.
- A turn goes by the ticks and places as they are at that moment. Taking the last chance of a family that comes later gets a warning, and needs no reason.
- Staff see the ticks that staff changed and the changes of prison number on the family's screen, and the changes of places on the session's, newest first. That includes the tick that goes when staff give a place back for a family. A relative's own ticks aren't listed, and nor is adding or removing a relative, or a save that changed nothing. Retyping a prison number in another case or with other spaces is listed, though it's the same prisoner.
- Enter in "Whose visits were canceled?" only ever picks a family, and never saves the closure. Once the box is emptied it picks nobody, until a click or an arrow opens the list. If no family matches what's typed, or none that isn't picked yet, the form says so.
- Recording a closure cancels no session, since it may affect just one wing. The form lists that day's sessions that haven't started or been canceled, with how many families are booked at each. After saving, staff get a link to each, and are told to cancel any that won't run.
- A visit is past its deadline from the day after it, by the prison's clock.
- Nobody joins by themselves. Staff invite each relative to a family, and one person may be in several.
- A relative in several families sees all their visits together, each with its prisoner's name, and those with a warning first. If two of those names are the same, the family's is added. They tick for each family under its own tab, which names it.
- A family can't be added, renamed or renumbered so that it has the name and prisoner of another. Two that were already saved like that stay, and can be edited.
- A visit that's recorded wrongly is withdrawn and recorded again.
- A booked visit is still owed until staff say that it took place. The queue lists booked visits by the day and time of their replacements.
- Relatives aren't shown their position in the queue. They can see that a session is full, and why a place was taken back, a session canceled, or a visit withdrawn or reopened.
- A visit's id, which is in its address, may show roughly how many were recorded before it in that closure, but not whose they are.
- A visit warns that its replacement is off until its next step, except while the family has another place at that time.
- Relatives who have accepted their invitation are emailed when a visit is recorded, booked, moved, called off, owed again or withdrawn. The mail has no names or dates. Nobody is emailed about a new session, or when a session's room is renamed.
- Each relative's mail is sent in the order that things happened. A mail that's refused, or can't be sent for three days, is tried again when they next have news, and goes first.
- A session can't be canceled once a visit has been confirmed at it, and a room can't be listed twice for one time.
- A visit's dates have to be within five years of today, and its deadline can't come before it.
- A session can be listed up to 300 days ahead.

### Whom to phone
- Above the queue, staff are told which families to phone and why, with the longest wait first. A relative *can be emailed* if they've accepted their invitation, and haven't been removed or disabled. News is *urgent* if a visit was booked, moved or taken back, or its session was canceled.
- A family is listed while any mail to such a relative is still unsent after an hour, including one that was refused, unless it's been marked as phoned about that news. Its mail is still tried after the call.
- A family that has urgent news and no such relative is listed at once. It stays until it's marked as phoned, even if a relative can be emailed later.
- The same goes if its last such relative is removed or disabled while their own urgent mail is unsent, unless it has been phoned about that. So it does if others are left, but none has been sent that news or will be, as when they accepted after it.
- The question before a mark names the family's latest news as it opens, and its time. The mark covers that and all earlier news. Newer news lists the family by the rules above.
- Mail that an older release left unsent counts too. If it has no time, it counts as late, and if it says that a visit is off, it counts as urgent, even if the place was given back.

### Moving a visit
- A liaison is offered the other sessions that the visit could be given if its place were taken back, soonest first, with those after the deadline marked. Another room at the same time will do. If there are none, they're told so. A move takes one confirmation, and only asks for a reason if it's out of turn.
- The old place is freed, and goes to nobody by itself. The new one is an ordinary booking, and the family's ticks stay as they are.
- A move's turn and warnings are those that the new place would have once the old one was taken back. But a move to another room at the same time ignores the prisoner's other visits, which can't have that time either way.
- Staff and the family see one history entry, with the day, time and room of both sessions. Relatives get one mail, "A replacement visit has been moved", which asks them to check its day, time and room. No mail or warning says that it's off.
- Nothing moves if the new place has gone, or if the booking has changed since the liaison opened the list, even if it has been changed back. They're told why.

### The plan
- A plan proposes places for all waiting visits, by the queue and the chances as they stand. Visits *fit* if some arrangement gives each a session that it's allowed and that's open to its family, with none overfilled, and each prisoner in one place at a time. Each step goes in queue order, and a visit joins if it fits with all that have joined.
  1. Visits with no chances join, allowed any session. Each one's day is found as step 4 would if only these had joined. From then on, it's allowed no session more than the *extra wait* after that day.
  2. Visits with chances join, allowed only their chances.
  3. Those still out join, allowed late sessions too.
  4. Each that joined is fixed at the soonest session with which all still fit. Of sessions that start together, the first listed wins.
- The user chooses the extra wait, from 0 to 300 whole days. It starts at 14.
- Staff see every waiting visit in queue order, with its day, time, room and any days late, or else why it has no place: no upcoming session is ticked, or there's no room. Totals give the visits in time, late and without a place, and the days late in all.
- A plan is only given whole, and only while the steps yield just the places that were shown. A place includes its room, so renaming that stops it. Other changes, such as to the order of the queue, don't. One with no places can't be given.
- A plan stays on screen as it was. If anything in it has changed, staff are told, and offered the new one.
- Each of a plan's places gets one history entry and the usual mail, and is then an ordinary booking. Staff see in that entry that it came from a plan, and the extra wait.
- With 2,000 visits, 100 sessions of 10 places and 10 ticks a family, looking and giving each take five seconds at most.
