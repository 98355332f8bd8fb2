# Notes

## Rules that must always hold
1. Relatives see only their own family's visits, even when another household visits the same prisoner. They never see a plan, or the changes of rule 11. They're never told which member of staff took a step, why a place was given or moved out of turn, or that it came from a plan and with what extra wait.
2. Nobody is overbooked, by a single place, a move or a plan, even if two people act at once. A session never has more families than places. No family or prisoner is given two places for the same time, in one room or two, however the spaces in a prison number were typed. Nor can a change of prison number double-book a time that's still to come. Double bookings that an older release saved stay, and can be undone as usual.
3. Those with the fewest chances left come first, and ties go to the oldest cancellation.
4. A visit stays owed past its deadline, until staff record that its replacement took place or a liaison withdraws it. It's never deleted, and its original date and deadline never change, even if its replacement is canceled.
5. A family is never owed two visits for the same day, so that two people can't record one closure twice. A visit that was made up counts, and one that was withdrawn doesn't.
6. Only a liaison gives or moves a place, and only at a session that the family has ticked. Once a session has started, no place at it can be given, given back, taken back or moved.
7. A place that's out of turn needs a reason, and one that's in turn doesn't. That includes the place that a visit is moved to. A plan's places count as in turn.
8. A session's day and time never change, since families have ticked it for those. A canceled session never comes back or changes, and nobody is left holding a place at it.
9. The day, time and room that a family is shown are those of its session.
10. Only a family's own relatives, or staff, change its ticks. A family that gives a place back loses its tick for that session.
11. Each tick that staff set or remove for a family, each change to a session's places, and each change of prison number is kept with who, when and what changed. Those entries are never rewritten.
12. Each step that a visit takes adds one entry to its history, which names that step, the person, the time and the session. A move is one step, and names both sessions. The history is never rewritten.
13. Nobody in a family is given a staff role, by a change of role or by an invitation, and staff aren't added to a family. Those who were both in an older release stay, and can be demoted to any lower role.
14. A move or a plan happens whole or not at all, even if two people act at once or the server stops, and changes no other visit's booking. So a moved visit never has both places or neither, and a plan is given exactly as shown. Looking at a plan saves nothing.
15. A plan never makes a visit miss its deadline for the sake of one behind it in the queue, apart from the limit about households that README.md gives.
16. When a visit is booked, moved or taken back, or its session is canceled, then within an hour a relative has been mailed or staff have been told to phone.
17. Marking a family as phoned never covers news that came after the question was opened.

## Other rules that a user would notice

### Who may see and do what
| Person | Sees | Does |
|-|-|-|
| Relative | Their own families' details and visits, and the spare sessions | Ticks the sessions that they can travel to, and gives back a place |
| Staff | Every family, visit and session, the queue and its plan | Adds families, invites relatives, records canceled visits, lists and cancels sessions, ticks for a family that phones, marks a family as phoned, and records whether a replacement took place |
| Liaison | The same | Also gives places, singly or as a plan, moves them, takes them back, and withdraws and reopens visits |
| Admin | The same | Also invites staff, gives out roles, and can demote or disable any other admin |

- Nobody joins by themselves. Staff invite each relative to a family, and one person may be in several.
- A relative in several families sees all their visits together, each with its prisoner's name, and those with a warning first. If two of those names are the same, the family's is added. They tick for each family under its own tab, which names it.
- Relatives aren't shown their position in the queue. They can see that a session is full, and why a place was taken back, a session canceled, or a visit withdrawn or reopened.
- While one household has a place, the others of its prisoner see every session at that time as "Full for now". Where such a session has room, staff see "Prisoner has another visit" instead, and relatives are sent nothing that says why.
- Staff see the changes of rule 11 on the family's screen or the session's, newest first. That includes the tick that goes when staff give a place back, and a prison number that's retyped in another case or with other spaces. A save that changed nothing isn't listed.

### Families, visits and sessions
- A family can't be added, renamed or renumbered so that it has the name and prisoner of another. Two that were already saved like that stay, and can be edited. A prison number is shown as it was typed.
- A visit's dates have to be within five years of today, and its deadline can't come before it. A visit that's recorded wrongly is withdrawn and recorded again.
- A visit is past its deadline from the day after it, by the prison's clock. It can still be made up, and is then marked as late. One that's canceled in advance can be made up before its original day.
- A visit warns that its replacement is off until its next step, except while the family has another place at that time.
- Enter in "Whose visits were canceled?" only ever picks a family, and never saves the closure. Once the box is emptied it picks nobody, until a click or an arrow opens the list. If no family matches what's typed, or none that isn't picked yet, the form says so.
- Recording a closure cancels no session, since it may affect just one wing. The form lists that day's sessions that haven't started or been canceled, with how many families are booked at each. After saving, staff get a link to each, and are told to cancel any that won't run.
- A session can be listed up to 300 days ahead, and a room can't be listed twice for one time. A session can't be canceled once a visit has been confirmed at it.
- A place is room for one family's visit, however many people come.

### The queue and turns
- A session is *open* to a family if they've ticked it, it hasn't started, it isn't canceled or full, and their prisoner has no place at that time, in any room and with any household. A *chance* is an open session on or before the deadline.
- Each of a family's visits is ranked by its own deadline, and needs a session of its own. One with no chances comes first, even if it's past its deadline or its family has ticked nothing.
- The oldest cancellation is the visit that should have happened first, whenever staff typed it in. If that ties too, the one that was recorded first wins. Within one closure, that's the order in which staff picked the families.
- The queue, and a relative's own screen, name each day that a family can come on once, though each session that day is a chance. The queue lists booked visits by the day and time of their replacements.
- A visit *needs* its chances, or if it has none, the later sessions that are open to it. A place is *out of turn* if it wouldn't leave one for each other family ahead that needs that session, or if another household of its prisoner is ahead and needs any session at that time. Two households of one prisoner count as two families for someone else's turn, though only one of them could come.
- A turn goes by the ticks, places and prison numbers as they are at that moment. Taking the last chance of a family that comes later gets a warning, and needs no reason.

### Mail, and whom to phone
- A relative *can be emailed* if they've accepted their invitation, and haven't been removed or disabled. They're then emailed when a visit is recorded, booked, moved, called off, owed again or withdrawn. The mail has no names or dates.
- Each relative's mail is sent in the order that things happened. A mail that's refused, or can't be sent for three days, is tried again when they next have news, and goes first.
- Above the queue, staff are told which families to phone and why, with the longest wait first. The news of rule 16 is *urgent*.
- A family is listed while any mail to a relative who can be emailed is still unsent after an hour, including one that was refused, unless it's been marked as phoned about that news. Its mail is still tried after the call.
- A family that has urgent news and no such relative is listed at once. It stays until it's marked as phoned, even if a relative can be emailed later.
- The same goes if its last such relative is removed or disabled while their own urgent mail is unsent, unless it has been phoned about that. So it does if others are left, but none has been sent that news or will be, as when they accepted after it.
- The question before a mark names the family's latest news as it opens, and its time. The mark covers that and all earlier news. Newer news lists the family by the rules above.
- Mail that an older release left unsent counts too. If it has no time, it counts as late, and if it says that a visit is off, it counts as urgent, even if the place was given back.

### Moving a visit
- A liaison is offered the other sessions that the visit could be given if its place were taken back, soonest first, with those after the deadline marked. Another room at the same time will do. If there are none, they're told so. A move takes one confirmation, and only asks for a reason if it's out of turn.
- The old place is freed, and goes to nobody by itself. The new one is an ordinary booking, and the family's ticks stay as they are.
- A move's turn and warnings are those that the new place would have once the old one was taken back. But a move to another room at the same time ignores the prisoner's other visits, which can't have that time either way.
- Staff and the family see one history entry, with the day, time and room of both sessions. Relatives get one mail, "A replacement visit has been moved", which asks them to check its day, time and room. No mail or warning says that it's off.
- Nothing moves if the new place has gone, or if the booking has changed since the liaison opened the list, even if it has been changed back. They're told why.

### The plan
- A plan proposes places for all waiting visits, by the queue and the chances as they stand. Visits *fit* if some arrangement gives each a session that it's allowed and that's open to its family, with none overfilled, and each prisoner in one place at a time. Each step goes in queue order, and a visit joins if it fits with all that have joined.
  1. Visits with no chances join, allowed any session. Each one's day is found as step 4 would if only these had joined. From then on, it's allowed no session more than the *extra wait* after that day.
  2. Visits with chances join, allowed only their chances.
  3. Those still out join, allowed late sessions too.
  4. Each that joined is fixed at the soonest session with which all still fit. Of sessions that start together, the first listed wins.
- The user chooses the extra wait, from 0 to 300 whole days. It starts at 14.
- Staff see every waiting visit in queue order, with its day, time, room and any days late, or else why it has no place: no upcoming session is ticked, or there's no room. Totals give the visits in time, late and without a place, and the days late in all.
- A plan is only given while the steps yield just the places that were shown. A place includes its room, so renaming that stops it. Other changes, such as to the order of the queue, don't. One with no places can't be given.
- A plan stays on screen as it was. If anything in it has changed, staff are told, and offered the new one.
- Each of a plan's places gets one history entry and the usual mail, and is then an ordinary booking. Staff see in that entry that it came from a plan, and the extra wait.
- With 2,000 visits, 100 sessions of 10 places and 10 ticks a family, looking and giving each take five seconds at most.
