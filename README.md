# Family Visits Owed

A record of the family visits that a prison has canceled, which offers replacements first to the families with the fewest chances left.

- **Staff** record a closure for all the families that it hit, list spare sessions, and confirm that replacements took place. They're shown which sessions a closure may stop, and whom to phone when mail can't be sent, until they mark that family as phoned.
- **Relatives** see what they're owed, tick the sessions that they can travel to, and are emailed when a visit is booked, moved or called off.
- **The liaison** works down the queue. Each place that could be given says whom it would pass over, and whose last chance it would take. Going out of turn takes a reason, and a prisoner is only given one place at a time, whichever household visits. They can move a booked visit to another session in one step, from its own screen.
- **A plan** proposes places for the whole queue, and keeps deadlines in queue order. Any of the staff can look it over, and a liaison gives it in one go.

NOTES.md has the rules, and the questions that are still open.

## Limits
- **A plan may fall short where a prisoner's households have different rooms open at one start time.** The rule is that the steps use just the rooms of the first household in the queue that needs that time, or if none does, the first that has it open. A household that lacks any of those rooms only gets that time if it's left over.
  - Leftovers are handed out after step 4, in queue order, to any visit that has no place or a later one. So nobody is shown "no room" while a session is still open to them.
  - Such a household can lose its place, or its deadline, to a family that's behind it. To avoid that, give its place by hand first, or have the households tick the same rooms.
- **A session has no length,** so only sessions that start together clash. One room can be listed for 14:00 and 14:15, and one family or prisoner booked for both, with no warning.
- **A visit's id gives away a count.** It's in the visit's address, and shows its family roughly how many visits were recorded before theirs in that closure. It doesn't show whose they are.

## Starting it

    ADMIN_EMAIL=you@example.com ADMIN_PASSWORD=a-long-password stet run --watch

Sign in at http://127.0.0.1:8081. Invite staff under People, and relatives from their family's screen. With no mail settings, each email is printed instead. The server starts without those two settings too, but then nobody can sign in. Any admin can demote or disable any other.

To check a change, run `stet prove --thorough` and `stet test --thorough --scripts`. The tests and `--watch` need Node 22.15 or later, and the tests need Chromium and Python 3 too. After changing a saved type, run `stet accept`.

## What's proved

The proofs are about the server, and about calls that don't panic. They trust Stet's store, and that sign-in finds the right person.

### What's saved
These are proved for every mutation, and checked again before each save:
- No session has more families than places, and a canceled one has none. A family has at most one place at a session, and is never given one in another room at the same time.
- A family is never given a place at a time when another household has one with the same prisoner, and a change of prison number never double-books a time that's still to come. Double bookings that were already saved can stay. That prison numbers match whatever their case is only tested.
- A canceled session never comes back or changes, and no session's time ever changes.
- A visit is never deleted, and its family, original date and deadline never change. A family has at most one visit for a day, apart from any that are withdrawn.
- A visit only stops being owed when staff confirm its booking after the session has started, or when a liaison withdraws it.
- Only a liaison or an admin gives a place or moves a visit, to a session that the family has ticked and that hasn't started.
- Until its session starts, a place can be moved or taken back by a liaison, or given back by that family's relatives or staff, which also removes the tick. After that, staff can mark it as missed. The only other way to lose a booking is for its session to be canceled.
- Recording a visit, and each change of its status, adds just one entry to its history, with the right step, person, time and session. A move adds one too, which also names the session that it left. Nothing else changes a history.
- Each tick that staff set or remove, each change to a session's places, and each change of prison number adds just one entry, with who, when and what changed. Nothing else adds one, and none is ever changed or removed.
- Only a family's own relatives or staff change its ticks. Only staff change families, their relatives and sessions, or mark a family as phoned.

A server that refused everything would keep those rules too. Apart from giving a single place and moving a visit, it's only tested that a valid request is accepted. Apart from those and giving a plan, it's only tested that it saves what was asked for. Two rules aren't proved, but are checked before each save: only staff set someone else's name, and a family's mail is only queued for its own relatives.

### What's sent and decided
- **The queue** that staff are sent has every owed visit just once, overdue or not, and no other. Each has its saved dates, and is marked overdue from the day after its deadline. A waiting visit's number of chances is that of all the sessions open to it by its deadline. The fewest come first, then the oldest cancellation, and then the first recorded.
  - Only tested: that staff get an answer at all, the days shown for those chances, the order of the booked visits, the total of free places, and what day it is at the prison.
- **Turns.** A liaison who asks for a place gets it just when the visit is waiting, the session is open to its family, and either it's in turn or they give a reason. It's in turn if it leaves a place for each other family ahead that needs the session, however many places there are, and no other household of its prisoner is ahead and needs a session at that time. A session isn't open to a family while another of those households has a place at its time. The reason for going out of turn is saved. The places on offer are just those that are open, and each passes someone over just when it's out of turn.
  - The two functions that find who is passed over, and who would lose their last chance, name all such families in the queue that they're given, and no others. That an offer shows those families' names is only tested, as is the line on a session's own screen.
  - Turns aren't a rule of the store. Any code that books through `history.advance` has to prove that it has a reason or is in turn, but code that wrote the row itself wouldn't have to. A plan's places count as in turn, and only the mutation that gives a plan may book that way.
  - A turn goes by the ticks and places as they are at that moment, and on prison numbers, and staff can change all three. Those changes are listed on the family's screen and the session's.
- **Moving a visit.** A liaison's move is accepted just when the visit has taken no step since they looked, its session hasn't started, a different one is asked for that would be open to the family if its place were taken back, and either that place would then be in turn or they give a reason. A change of room at the same time ignores the prisoner's other visits for its turn. The visit is then booked there and nowhere else, the reason for going out of turn is saved, and no other visit or tick changes. The sessions on offer are just those that it could be moved to.
  - Only tested: the order of those sessions, their marks for being late or out of turn, that the page sends back the booking that the list was opened on, the words of a refusal, and the mail. That a refusal or a crash saves nothing rests on Stet's store, and is tested.
- **Giving a plan.** If it succeeds, the caller is a liaison or an admin, and the places that they sent are just those that the planner yields at that moment. Each of those visits was waiting and is booked there, with one history entry that has the extra wait, and no other visit changes. Only staff are sent a plan.
  - That it overfills no session and gives no prisoner two places for one time is checked on every call, a place at a time. What's proved is that those checks are enough.
  - Only tested: the planner itself, and so that a plan follows the steps and costs nobody a deadline for a visit behind them. So are that the page sends back the places that it shows, that a plan which hasn't changed is accepted, and its mail. That a refusal or a crash saves nothing rests on Stet's store, and is tested.
- **Warnings.** A family is never warned that a replacement is off while it has a place at that time. That the other warnings are given is only tested.
- **Day, time and room.** A relative is sent a booking just when their visit has one, with the day, time and room of that session. So it is with the session in a warning, in each step of a history, and in the list to tick. How the page writes them out is only tested, as are the days of a waiting visit's chances.
- **Privacy.** Apart from the store's rules and indexes, only `access.open` can read a saved family or visit, and it does so just for staff and that family's relatives. A relative's home screen is sent all of their own families' visits, and no others. The history that they're sent doesn't say who took a step or why a place was given or moved out of turn, and has no plan's extra wait. Their list of sessions never has the mark that staff see as "Prisoner has another visit". The only note that a visit's summary takes from its history is why a replacement was called off.
  - Only tested: that nothing leaks by another route, a count, a tick or a refusal. That includes another household's place, that a place came from a plan, and the lists of changes to ticks, places and prison numbers. Those tests play a scene with and without a secret, and compare all that a relative is sent.
  - Not checked: what can be guessed from a reply's timing, and what staff type into a reason that the family reads.

## What's only tested

Everything else, including all that the page shows, the searchable record, a closure's sessions, whom to phone, when staff see "Prisoner has another visit", how the changes to ticks, places and prison numbers are listed, the limits on dates, time zones, accounts and email.

- src/long_runs.tests takes random runs of up to 300 steps by relatives, staff and a liaison, while days pass and the server is killed. The server has to accept, refuse and show just what the plain model in src/model.tests does.
- src/planner.tests compares plans for thousands of small prisons with that model, which tries every arrangement. It also checks that no visit misses a deadline that it would keep with nobody behind it.
- test/largest_plan.py looks at a plan of 2,000 visits on the built server and gives it, and then moves a visit, in five seconds each at most. By hand, looking and giving each took from 0.3 to 1.5 s, and listing a visit's moves or making one about 0.05 s. With 6,000 visits for 3,000 places each took nearly 6 s, and the server stops a request after ten.
- src/state.tests breaks each of the store's rules on purpose, since a rule that allowed too much would be proved too.
- src/places.tests, src/households.tests, src/moves.tests, src/plans.tests and src/races.tests have people act at once, as when liaisons race for a last place. Each race is only tried in some of its possible orders.
- src/people.tests takes random steps on an account, which must never have both a staff role and a family. It's proved that one function sets every role but a first admin's, and its check is only tested.
- src/news.tests takes random steps while the mail relay fails, and expects each relative to get all their news in order.
- The rest cover out-of-date screens, lost replies, crashes, and each role calling what it shouldn't.

## Reading the code

Start with src/records.stet and src/state.stet for the data, src/rules.stet and src/access.stet for the rules, src/ranking.stet for who comes first, and src/planner.stet for a plan's steps. src/queue_spec.stet says what the claims mean by a chance, a turn and a move, and src/plan_spec.stet by a plan that's given. The screens are in site/src/.

The page uses Stet's look, data tables, dialogs, tabs, menus, toasts and MultiSelect. The queue and a session's families are plain lists and not extra/data_table, since the queue's order is the rule and mustn't be sorted away, and a session has only a few families. Nor are the changes to ticks, places and prison numbers, which are timelines like a visit's history. A plan is a data table with its sorting turned off.

## Putting it online
Stet's pages are experimental, and `stet doc KNOWN.pages` lists their known bugs.

For a hosting service, run `stet release --verify --target x86_64-linux-gnu` and then `stet deploy docker`, which adds a Dockerfile and out/backup. Ship everything in out/, and give it these settings. `stet doc DEPLOY BACKUPS` has the rest.
- HOST=0.0.0.0 serves other machines, and PORT is 8080 by default. HOSTS lists the names that people call it by, separated by commas, such as notes.example.com or a router's nas.lan or nas.fritz.box. The server refuses any other, apart from an address or a local name such as localhost.
- STET_BEHIND_PROXY=https says that a proxy in front of it handles TLS. With no proxy, as on a local network, set it to `none`. Passwords and cookies then travel unencrypted.
- DATA is the folder that it saves in, which has to be on a disk that lasts. After the first start, set DATA_THERE=1, so that it won't start empty if that disk is missing. Back it up with `out/backup --from FOLDER --to NEW_FOLDER`, and never with cp.
- TZ is the prison's time zone, such as Europe/London, or else the machine's is used. Set it before listing sessions, since each one's start is fixed then.
- ADMIN_EMAIL and ADMIN_PASSWORD add an admin. Use an address that's yours, since its mail can reset the password. If no admin can sign in, a new address adds another.
- SMTP is the mail relay's HOST:PORT, and SMTP_LOGIN is user:password@HOST if it needs a login. MAIL_FROM is the sender's address, and SITE_URL is where a mail's links lead.
