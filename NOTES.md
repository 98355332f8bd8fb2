# Notes

## Open questions
The brief leaves these open. Each says what the app does today.

1. **What makes a cancellation the oldest?** The day on which the visit should have happened, and not the day on which staff typed it in. If that ties too, the one that was recorded first wins. Within one closure, that's the order in which staff picked the families.
2. **Is the order binding?** Nearly. A liaison can pass over a family that comes first, but only by giving a reason, which stays on the record. But a turn is only judged at that moment. A liaison who first unticks the family ahead, or adds a place and then removes it, needs no reason, and neither change is in any history.
3. **Where do families with no chances go?** To the top, since none is the fewest. That includes those past their deadline, and those who haven't ticked anything. So a family can move up by ticking less, at the risk of getting nothing. And an overdue family that could come on other days is in turn for the last place of one that has a single chance. The liaison is warned of that, but needs no reason.
4. **Can a visit be made up after its deadline?** Yes, since it stays owed. Such a session doesn't count as a chance, and the visit is marked as late.
5. **What if a family is owed several visits?** Each is ranked by its own deadline, and needs a session of its own.
6. **What's a place?** Room for one family's visit, however many people come.
7. **May two households that visit one prisoner be booked for the same time?** They can be, with no warning, even in different rooms. The app only keeps each family to one place at a time.
8. **How long is a session?** It has no length, so only sessions that start together clash. One room can be listed for 14:00 and 14:15, and one family booked for both.
9. **Does recording a closure cancel that day's spare sessions?** No. Their families still see "Booked" until staff cancel each one. A visit that's canceled in advance can also be made up before its original date.
10. **May a relative be made staff?** Staff can't be added to a family, but an admin can give a relative a staff role, and they stay in their family. As a liaison they could give it places.
11. **Should staff be told when a mail can't be delivered?** They aren't. It's only in the server's log, so phone a family whose replacement is off.
12. **May a family learn how many others a closure hit?** A visit's id, which is in its address, shows roughly how many were recorded before it in that closure. It doesn't show who they are.

## Who may see and do what
| Person | Sees | Does |
|-|-|-|
| Relative | Their own family's details and visits, and the spare sessions | Ticks the sessions that they can travel to, and gives back a place |
| Staff | Every family, visit and session, and the queue | Adds families, invites relatives, records canceled visits, lists and cancels sessions, ticks for a family that phones, and records whether a replacement took place |
| Liaison | The same | Also gives places and takes them back, and withdraws and reopens visits |
| Admin | The same | Also invites staff and gives out roles |

## Rules that must always hold
1. Relatives see only their own family's visits.
2. A session never has more families than places, even if two people fill its last place at once.
3. Those with the fewest chances left come first, and ties go to the oldest cancellation.
4. A visit stays owed past its deadline. It's only settled when staff record that its replacement took place, or a liaison withdraws it. It's never deleted.
5. A visit's original date and its deadline never change, even if its replacement is canceled.
6. Only a liaison gives a place, and only at a session that the family has ticked, and that hasn't started.
7. Nobody is left holding a place at a canceled session, and such a session never comes back or changes.
8. A family is never given two places for the same time, at one session or in different rooms.
9. A session's day and time never change, since families have ticked it for those.
10. Only a family's own relatives, or staff, change its ticks.
11. Each step that a visit takes adds one entry to its history, which names that step, the person, the time and the session. The history is never rewritten.
12. A family is never owed two visits for the same day, so that two people can't record one closure twice. A visit that was made up counts, and one that was withdrawn doesn't.
13. A place can't be given back or taken back once its session has started. A family that gives one back loses its tick for that session too.
14. A place that's out of turn needs a reason, and one that's in turn doesn't.
15. Relatives are never told which member of staff took a step, or why a place was given out of turn.

## Other rules that a user would notice
- A chance is a session that the family has ticked, on or before the deadline, that hasn't started, isn't canceled or full, and at whose time the family has no place yet, in any room.
- A place is out of turn if it wouldn't leave one for each family ahead that needs that session. A family only needs a session after its deadline if it has no chance before it.
- A visit is past its deadline from the day after it, by the prison's clock.
- Nobody joins by themselves. Staff invite each relative to a family, and one person may be in several.
- A visit that's recorded wrongly is withdrawn and recorded again.
- A booked visit is still owed until staff say that it took place. The queue lists booked visits by the day and time of their replacements.
- Relatives aren't shown their position in the queue. They can see that a session is full, and why a place was taken back, a session canceled, or a visit withdrawn or reopened.
- A visit warns that its replacement is off until its next step, unless the family has another place at that time.
- Relatives who have accepted their invitation are emailed when a visit is recorded, booked, called off, owed again or withdrawn. The mail has no names or dates. Nobody is emailed about a new session or a change of room.
- Each relative's mail is sent in the order that things happened. A mail that's refused, or can't be sent for three days, is tried again when they next have news, and goes first.
- A session can't be canceled once a visit has been confirmed at it, and a room can't be listed twice for one time.
- A visit's dates have to be within five years of today, and its deadline can't come before it.
- A session can be listed up to 300 days ahead.
