# Family Visits Owed

When a prison cancels a family's visit, it owes them another. This web app keeps the record of those visits, and offers replacements first to the families with the fewest chances left.

Staff record each closure and list spare sessions. Relatives sign in to see what they're owed, and tick the sessions that they can travel to. Each ticked session that's still open to a family by its deadline is a *chance*. A family liaison then gives out places, one at a time or as a plan for the whole queue, and can move a booked visit. Relatives are emailed when their visit changes, and where that can't be done, staff are told to phone.

NOTES.md has the rules, and says who may do what.

## Try it

You need Stet and Node 22.15 or later. Start the app from this folder:

    ADMIN_EMAIL=you@example.com ADMIN_PASSWORD=a-long-password stet run --watch

It saves its data in data/, and prints each email instead of sending it.

1. **Sign in** at http://127.0.0.1:8081 with that address and password. You're an admin, who can do all that staff and a liaison can. The queue says "Nobody is waiting for a place."
2. **Add two families.** Under Families, choose "Add a family". Enter Adams, who visit Sam Adams, with the prison number A1, and choose "Add family". Do the same for Baker, who visit Joe Baker, with the number B2.
3. **List a session.** Under Sessions, choose "List a session". Enter tomorrow as the day and 1 place, and choose "List it". It shows "1 of 1 place free".
4. **Record a closure.** Under Queue, choose "Record canceled visits". Type Adams and press Enter, and then do the same for Baker. Choose "2 weeks", give Lockdown as the reason, and choose "Record as owed". Both families are now in the queue, with 0 chances.
5. **Tick the session for each family,** as you would if they phoned. Under Families, open Adams, and tick it under "Sessions they can travel to". Do the same for Baker.
6. **Read the queue.** Each family now has 1 chance. They lost the same day, so Adams is first for having been recorded first.
7. **Give a place.** Choose "Give a place" beside Adams. You're warned that it "Takes the last chance from Baker". Choose "Give this place".

Adams is now under "Booked, but not yet made up". They have no relative to email, so a notice above the queue tells you to phone them. Baker is still owed a visit, and has 0 chances and "No room at the sessions they ticked".

To go on, invite a relative from their family's screen, or staff under People. The link that they'd be emailed is printed in your terminal.

## Limits

- **A plan may fall short where two households of one prisoner have different rooms open at one time.** For that time, it uses just the rooms of the first household in the queue that needs it, or if none does, the first that has it open. A household that lacks any of those rooms only gets the time if it's left over. Leftovers go in queue order to any visit that has no place or a later one, so nobody is shown "no room" while a session is still open to them.
  - Such a household can lose its place or its deadline to a family that's behind it. Another family can lose a place too, if a household takes its room when an empty one would have done. The plan doesn't point out either case, so give those places by hand first.
- **Prison numbers only match apart from case and spaces.** A hyphen, or the letter O for a zero, makes another prisoner, who can be booked for the same time with no warning. The searches go by a number as it was typed.
- **Families under one placeholder prison number count as one prisoner's,** so only one of them can be booked at a time. With a thousand of them, a plan misses the five seconds that NOTES.md allows it.
- **Staff can change ticks off the record** by inviting a second address of their own as a relative. A relative's ticks aren't listed, and nor is adding or removing a relative.
- **A session has no length.** One room can be listed for 14:00 and 14:15, and one family or prisoner booked for both, with no warning.
- **A place needs no notice,** and can be given or planned until its session starts.
- **Nobody is emailed about a new session or a renamed room.**
- **Mail that the very first release left unsent** may arrive out of order, and lists nobody to phone.
- **A visit's id gives away a count.** It's in the visit's address, and shows its family roughly how many visits were recorded before theirs in that closure, though not whose.

## What's proved

The proofs are about what the server saves and replies, in calls that don't panic. They trust Stet's store and sign-in. They take as given the prison's clock, and which prison numbers match. NOTES.md says when a session is *open* and a place is *in turn*.

- **Nobody is overbooked.** No session has more families than places, and a canceled one has none. No family or prisoner is given two places for one time, and a change of prison number double-books no time that's still to come.
- **A promise isn't lost.** A visit is never deleted, and keeps its family and dates. It only stops being owed when staff confirm it after its session has started, or a liaison withdraws it. No family is owed two visits for one day.
- **Sessions stay put.** A session's time never changes, and a canceled one never changes at all.
- **Only the right people make changes.** Only staff change families, relatives and sessions, and only staff or a family's relatives change its ticks or give its place back. Only a liaison gives, moves or takes back a place. A place is only given at a ticked session that hasn't started.
- **The record is kept.** One entry, with who and when, is added for each step of a visit, each tick that staff change, and each change of places or of prison number. No entry is ever rewritten.
- **The queue is right.** It has every owed visit once, with its saved dates. Those that are waiting have their true number of chances, and the fewest come first, then the oldest cancellation, and then the first recorded.
- **Turns are kept.** A liaison can give a waiting visit a place just when the session is open to its family, and either it's in turn or they give a reason, which is saved. The same goes for moving a visit, if its own session hasn't started and it hasn't changed since they looked. They're offered just the sessions that they could choose, and no other visit changes.
- **A plan is given as it was shown.** It's only accepted if the planner still yields those places, and no other visit changes. Each of its places is checked for overbooking on every call.
- **Relatives see only their own.** Only staff and a family's relatives can read its saved details and visits. A relative is sent all of their own visits, with each booking's true day, time and room, and isn't warned off a time at which they have a place. Their history has no staff names, no reason for going out of turn, and no plan's extra wait. Their sessions are never marked "Prisoner has another visit".
- **Marking a family as phoned** covers the news that the request names and all before it, and nothing newer or of another family.

Three more rules aren't proved, but are checked before each save. Only staff set someone else's name, a family's mail is only queued for its own relatives, and a call stays due until it's marked as made.

## What's only tested

Everything else is only tested. That includes:

- all that the page shows and sends, the mail, accounts, and who is listed to phone;
- the planner, and so that a plan follows its steps and costs nobody a deadline for a visit behind them;
- that a warning is shown when it's due, such as that a place takes a last chance or that a replacement is off;
- that a valid request is accepted and saved as it was typed, apart from giving a single place and moving a visit;
- that a refusal or a crash saves nothing, and that older data still opens;
- that no secret reaches a relative some other way, such as in a count or a refusal. Nothing checks what a reply's timing gives away, or what staff type into a reason that the family reads.

Most tests run the real server and page on a simulated network, disk and clock. Long random runs and thousands of small plans are compared with plain models. Other tests race people against each other in some of the possible orders, crash the server, and break each of the store's rules on purpose. test/largest_plan.py times a plan of 2,000 visits on the built server, where looking and giving each took about half a second. With 6,000 visits each took nearly 6 seconds, and the server stops a request after ten.

## Changing it

Read AGENTS.md first. To check a change, run `stet prove --thorough` and then `stet test --thorough --scripts`, which needs Chromium and Python 3 too. After changing a saved type, run `stet accept`.

The data is in src/records.stet and src/state.stet, and its rules are in src/rules.stet and src/access.stet. src/ranking.stet decides who comes first, src/planner.stet makes a plan, and src/news.stet tells a family what has changed. The files that end in _spec.stet say what the claims mean. The screens are in site/src/.

The page uses Stet's look, data tables, dialogs, tabs, menus, toasts and MultiSelect. The queue isn't an extra/data_table, since its order is the rule and mustn't be sorted away. Nor are a session's few families, or the lists of changes, which are timelines.

## Putting it online

Stet's pages are still experimental. Run `stet release`, adding `--target x86_64-linux-gnu` if you're building for a Linux server on another kind of machine. Ship everything in out/, and run out/main with these settings.

- HOST=0.0.0.0 serves other machines, and PORT is 8080 by default. HOSTS lists the names that people call it by, separated by commas. The server refuses any other, apart from an address or a local name such as localhost.
- STET_BEHIND_PROXY=https says that a proxy in front of it handles TLS. With no proxy, as on a local network, set it to `none`. Passwords and cookies then travel unencrypted.
- DATA is the folder that it saves in, which has to be on a disk that lasts. After the first start, set DATA_THERE=1, so that it won't start empty if that disk is missing. To back it up, stop the server and copy the whole folder. Never copy it while the server is running. A full download of Stet has `stet deploy docker` too, which adds a Dockerfile and a backup tool, `out/backup --from FOLDER --to NEW_FOLDER`.
- TZ is the prison's time zone, such as Europe/London, or else the machine's is used. Set it before listing sessions, since each one's start is fixed then.
- ADMIN_EMAIL and ADMIN_PASSWORD add an admin, without whom nobody can sign in to a new server. Use an address that's yours, since its mail can reset the password. If no admin can sign in, a new address adds another.
- SMTP is the mail relay's HOST:PORT, and SMTP_LOGIN is user:password@HOST if it needs a login. MAIL_FROM is the sender's address, and SITE_URL is where a mail's links lead.
