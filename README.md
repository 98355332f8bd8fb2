# Family Visits Owed

A record of the family visits that a prison has canceled, which offers replacements first to the families with the fewest chances left.

- **Staff** record a closure for all the families that it hit, list spare sessions, and confirm that replacements took place. They're shown which sessions a closure may stop, and whom to phone when a family can't be emailed or its mail is held up, until they mark that family as phoned.
- **Relatives** see what they're owed in all their families, tick the sessions that they can travel to, and are emailed when a visit is booked, moved or called off.
- **The liaison** works down the queue. Each place that could be given says whom it would pass over, and whose last chance it would take. Going out of turn takes a reason, and a prisoner is only given one place at a time, whichever household visits. They can move a booked visit to another session in one step, from its own screen.
- **A plan** proposes places for the whole queue, and keeps deadlines in queue order. Any of the staff can look it over, and a liaison gives it in one go.

NOTES.md has the rules.

## Limits
- **A plan may fall short where a prisoner's households have different rooms open at one start time.** The rule is that the steps use just the rooms of the first household in the queue that needs that time, or if none does, the first that has it open. A household that lacks any of those rooms only gets that time if it's left over.
  - Leftovers are handed out after step 4, in queue order, to any visit that has no place or a later one. So nobody is shown "no room" while a session is still open to them.
  - Such a household can lose its place, or its deadline, to a family that's behind it. To avoid that, give its place by hand first, or have the households tick the same rooms.
  - Another family can lose a place too, if a household takes its room when one that's left empty would have done. The plan doesn't point out either case.
- **Prison numbers only match apart from case and spaces.** Any other difference, such as a hyphen or the letter O for a zero, makes another prisoner, who can be booked for the same time with no warning. The searches go by a number as it was typed.
- **A session has no length,** so only sessions that start together clash. One room can be listed for 14:00 and 14:15, and one family or prisoner booked for both, with no warning.
- **A visit's id gives away a count.** It's in the visit's address, and shows its family roughly how many visits were recorded before theirs in that closure. It doesn't show whose they are.

## Starting it

    ADMIN_EMAIL=you@example.com ADMIN_PASSWORD=a-long-password stet run --watch

Sign in at http://127.0.0.1:8081. Invite staff under People, and relatives from their family's screen. With no mail settings, each email is printed instead. The server starts without those two settings too, but then nobody can sign in. Any admin can demote or disable any other.

To check a change, run `stet prove --thorough` and `stet test --thorough --scripts`. The tests and `--watch` need Node 22.15 or later, and the tests need Chromium and Python 3 too. After changing a saved type, run `stet accept`.

## What's proved

The proofs are about the server, and about calls that don't panic. They trust Stet's store, and that sign-in finds the right person with the right role. These are only tested, for every rule below:
- **The page and the mail.** What's proved is what the server saves and replies. It's only tested that the page shows that truly, and sends back what was on screen.
- **The prison's clock:** what day it is there, and when a session with a given day and time starts.
- **Which families share a prisoner,** by matching their prison numbers.
- **That a valid request is accepted,** apart from giving a single place and moving a visit. A server that refused everything else would keep these rules.
- **That a refusal or a crash saves nothing.**

### What's saved
These are proved for every request that changes anything, and checked again before each save:
- No session has more families than places, and a canceled one has none. A family has at most one place at a session, and is never given one in another room at the same time.
- A family is never given a place at a time when another household has one with the same prisoner, and a change of prison number never double-books a time that's still to come. Double bookings that were already saved can stay.
- A canceled session never comes back or changes, and no session's time ever changes.
- A visit is never deleted, and its family, original date and deadline never change. A family has at most one visit for a day, apart from any that are withdrawn.
- A visit only stops being owed when staff confirm its booking after the session has started, or when a liaison withdraws it.
- Only a liaison or an admin gives a place or moves a visit, to a session that the family has ticked and that hasn't started.
- Before its session starts, a place is only lost if a liaison moves it or takes it back, or if the family or staff give it back, which also removes the tick. Afterward, it's only lost if staff mark it as missed. Canceling the session ends it at any time.
- Recording a visit, and each change of its status, adds just one entry to its history, with the right step, person, time and session. A move adds one too, which also names the session that it left. Nothing else changes a history.
- Each tick that staff set or remove, each change to a session's places, and each change of prison number adds just one entry, with who, when and what changed. Nothing else adds one, and none is ever changed or removed.
- Only a family's own relatives or staff change its ticks. Only staff change families, their relatives and sessions, or mark a family as phoned.

It's only tested that what's saved is what was asked for, such as the dates that staff typed. Giving a place, moving a visit and giving a plan are the exceptions, below. Three more rules are checked before each save, but aren't proved: only staff set someone else's name, a family's mail is only queued for its own relatives, and a family that couldn't be emailed stays due a call until it's marked as phoned about that news.

### Who gets a place
A session is *open* to a family if they've ticked it, it has room, it hasn't started or been canceled, and their prisoner has no place at that time. A visit *needs* the open sessions up to its deadline, which are its chances, or the later ones if it has no chances. A place is *in turn* if it leaves one for each other family ahead that needs the session, and no other household of its prisoner is ahead and needs a session at that time.

- **The queue** has every owed visit just once, and no other. Each has its saved dates and its true number of chances, and is overdue from the day after its deadline. The fewest chances come first, then the oldest cancellation, and then the first recorded.
  - Only tested: the order of the booked visits, and the total of free places.
- **Giving a place.** A liaison's request is accepted just when the visit is waiting, the session is open to its family, and either it's in turn or they give a reason. That visit is then booked there, any reason that was needed is saved, and no other visit changes. The sessions on offer are just those that are open, and each is marked just when it's out of turn.
  - Finding the families that a place would pass over, or leave with no chance, is proved. That an offer names them, and so that it warns of a last chance at all, is only tested. So is "Next in turn" on a session's screen.
  - A turn goes by the ticks, places and prison numbers at that moment, and staff can change all three. Those changes are listed on the family's screen and the session's.
  - Turns aren't checked before each save. New code has to prove them if it books through `history.advance`, but not if it writes the visit itself.
- **Moving a visit.** A liaison's move is accepted just when the visit hasn't changed since they looked, its session hasn't started, and it could be given the new session by the rule above once its old place was freed. A change of room at the same time ignores the prisoner's other visits for its turn. The visit is then booked there and nowhere else, any reason that was needed is saved, and no other visit or tick changes. The sessions on offer are just those that it could be moved to.
  - Only tested: the order of those sessions, their marks for being late or out of turn, and the words of a refusal.
- **Giving a plan.** Only staff are sent a plan, and only a liaison or an admin gives one. It's only accepted if its places are just those that the planner yields at that moment, and they count as in turn. Each of those visits was waiting and is then booked there, with one history entry that has the extra wait, and no other visit changes.
  - That it overfills no session and gives no prisoner two places for one time is checked on every call, a place at a time. What's proved is that those checks are enough.
  - Only tested: the planner itself, and so that a plan follows the steps in NOTES.md and costs nobody a deadline for a visit behind them.

### What a family is sent
- **Their own visits.** Only staff and a family's own relatives can read its saved details and visits. A relative's home screen is sent all of their own families' visits, and no others.
- **Day, time and room.** A relative is sent a booking just when their visit has one, with the day, time and room of that session. The sessions in a warning, a history and the list to tick have their true day, time and room too.
  - Only tested: a visit's label, such as "Booked", its days left, and the days of its chances. So is that the list to tick has every upcoming session, and the right ones ticked or full.
- **Warnings.** A visit never warns that a replacement is off while its family has a place at that time. The reason in a warning is the one that staff gave for calling it off.
  - Only tested: that a warning is given when one is due.
- **What's kept from relatives.** The history that they're sent doesn't say who took a step or why a place was given or moved out of turn, and has no plan's extra wait. Their list of sessions never has the mark that staff see as "Prisoner has another visit".
  - Only tested: that no secret leaks some other way, such as in the rest of a visit's details, a count, a tick or a refusal. That covers a reason for going out of turn, another household's place, that a place came from a plan, and the lists of changes to ticks, places and prison numbers. Those tests play a scene with and without a secret, and compare all that a relative is sent.
  - Not checked: what can be guessed from a reply's timing, and what staff type into a reason that the family reads.

### Whom to phone
- **Marking a family as phoned** covers the news that the request names and all before it. It covers nothing newer or of another family, and undoes no earlier mark. Newer goes by the order of the store's ids.
  - Only tested: that the question names the family's latest news as it opens, and sends that back. So is who is on the list, and that within an hour of a booking, a move, a place taken back or a canceled session, a relative has been mailed or staff have been told to phone.

## What's only tested

Everything else, including all that the page shows, the searchable record, a closure's sessions, whom to phone, when staff see "Prisoner has another visit", how the changes to ticks, places and prison numbers are listed, the limits on dates, time zones, accounts and email.

- src/long_runs.tests takes random runs of up to 300 steps by relatives, staff and a liaison, while days pass and the server is killed. The server has to accept, refuse and show just what the plain model in src/model.tests does.
- src/planner.tests compares plans for thousands of small prisons with that model, which tries every arrangement. It also checks that no visit misses a deadline that it would keep with nobody behind it.
- test/largest_plan.py looks at a plan of 2,000 visits on the built server and gives it, and then moves a visit and marks one of 1,000 families as phoned, in five seconds each at most. By hand, looking and giving each took from 0.3 to 1.5 s, and listing a visit's moves or making one about 0.05 s. With 6,000 visits for 3,000 places each took nearly 6 s, and the server stops a request after ten.
- src/state.tests breaks each of the store's rules on purpose, since a rule that allowed too much would be proved too.
- src/places.tests, src/households.tests, src/moves.tests, src/plans.tests and src/races.tests have people act at once, as when liaisons race for a last place. Each race is only tried in some of its possible orders.
- src/people.tests takes random steps on an account, which must never have both a staff role and a family. It's proved that one function sets every role but a first admin's, and its check is only tested.
- src/news.tests takes random steps while the mail relay fails, and expects each relative to get all their news in order.
- src/phone_runs.tests takes random steps while relatives come and go, the relay fails and the question about a call is left open. Who is mailed, and when the family is listed to phone, has to match a plain model.
- src/upgrade.tests starts on data that an earlier build saved, with a prisoner who is booked twice and mail that's unsent.
- The rest cover out-of-date screens, lost replies, crashes, and each role calling what it shouldn't.

## Reading the code

Start with src/records.stet and src/state.stet for the data, src/rules.stet and src/access.stet for the rules, src/ranking.stet for who comes first, and src/planner.stet for a plan's steps. src/queue_spec.stet says what the claims mean by a chance, a turn and a move, and src/plan_spec.stet by a plan that's given. The screens are in site/src/.

The page uses Stet's look, data tables, dialogs, tabs, menus, toasts and MultiSelect. The queue and a session's families are plain lists and not extra/data_table, since the queue's order is the rule and mustn't be sorted away, and a session has only a few families. Nor are the changes to ticks, places and prison numbers, which are timelines like a visit's history. A plan is a data table with its sorting turned off.

## Putting it online
Stet's pages are experimental, and `stet doc KNOWN.pages` lists their known bugs.

For a hosting service, run `stet release --verify --target x86_64-linux-gnu` and then `stet deploy docker`, which adds a Dockerfile and out/backup. Ship everything in out/, and give it these settings. `stet doc DEPLOY BACKUPS` has the rest.
- HOST=0.0.0.0 serves other machines, and PORT is 8080 by default. HOSTS lists the names that people call it by, separated by commas, such as notes.example.com or a router's nas.lan or nas.fritz.box. The server refuses any other, apart from an address or a local name such as localhost.
- STET_BEHIND_PROXY=https says that a proxy in front of it handles TLS. With no proxy, as on a local network, set it to `none`. Passwords and cookies then travel unencrypted.
- DATA is the folder that it saves in, which has to be on a disk that lasts. After the first start, set DATA_THERE=1, so that it won't start empty if that disk is missing. Back it up with `out/backup --from FOLDER --to NEW_FOLDER`, and never with cp.
- TZ is the prison's time zone, such as Europe/London, or else the machine's is used. Set it before listing sessions, since each one's start is fixed then.
- ADMIN_EMAIL and ADMIN_PASSWORD add an admin. Use an address that's yours, since its mail can reset the password. If no admin can sign in, a new address adds another.
- SMTP is the mail relay's HOST:PORT, and SMTP_LOGIN is user:password@HOST if it needs a login. MAIL_FROM is the sender's address, and SITE_URL is where a mail's links lead.
