# Family Visits Owed

A record of the family visits that a prison has canceled, which offers replacements first to the families with the fewest chances left.

- **Staff** record a closure for all the families that it hit, list spare sessions, and confirm that replacements took place.
- **Relatives** see what they're owed, tick the sessions that they can travel to, and are emailed when a visit is booked or called off.
- **The liaison** works down the queue. Each place that could be given says whom it would pass over, and whose last chance it would take. Going out of turn takes a reason.

NOTES.md has the rules, and the questions that the brief left open.

## Starting it

    ADMIN_EMAIL=you@example.com ADMIN_PASSWORD=a-long-password stet run --watch

Sign in at http://127.0.0.1:8081. Invite staff under People, and relatives from their family's screen. With no mail settings, each email is printed instead. The server starts without those two settings too, but then nobody can sign in. Any admin can demote or disable any other.

To check a change, run `stet prove --thorough` and `stet test --thorough --scripts`. The tests and `--watch` need Node 22.15 or later. After changing a saved type, run `stet accept`.

## What's proved

These are proved for every mutation, and checked again before each save:
- No session has more families than places, and a canceled one has none.
- A visit is never deleted, and its family, original date and deadline never change.
- A visit's status only stops being owed when staff confirm its booking after the session has started, or when a liaison withdraws it.
- Only a liaison or an admin gives a place, at a session that the family has ticked and that hasn't started.
- Each change of status adds to the visit's history, and earlier entries never change.
- Only a family's own relatives or staff change its ticks, or give up its place. Only staff change families, their relatives and sessions, and a session's time never changes.

These are proved of one function each:
- **Privacy.** Apart from those rules, only `access.open` can read a saved family or visit, and it does so just for staff and that family's relatives. That nothing leaks by a count, a tick or a history note is only tested.
- **Ranking.** Of the visits that it's given, none is dropped, those with the fewest chances come first, and ties go to the oldest cancellation. Whether one session is open to a family is proved too. Gathering the waiting visits and their sessions is only tested.
- **Turns.** If a session's last place is a chance for a family that's ahead in the queue, that family is named as passed over. That a reason is then demanded is only tested.

## What's only tested

Everything else, including all that the page shows, what counts as overdue, time zones, email, and that a family has at most one place at a session. The tests also cover liaisons racing for a last place, out-of-date screens, lost replies, crashes, and each role calling what it shouldn't.

## Reading the code

Start with src/records.stet and src/state.stet for the data, src/rules.stet and src/access.stet for the rules, and src/ranking.stet for who comes first. The screens are in site/src/.

The page uses Stet's look, data tables, dialogs, tabs, menus, toasts and MultiSelect. The queue and a session's families are plain lists and not extra/data_table, since the queue's order is the rule and mustn't be sorted away, and a session has only a few families.

## Putting it online
Stet's pages are experimental, and `stet doc KNOWN.pages` lists their known bugs.

For a hosting service, run `stet release --verify --target x86_64-linux-gnu` and then `stet deploy docker`, which adds a Dockerfile and out/backup. Ship everything in out/, and give it these settings. `stet doc DEPLOY BACKUPS` has the rest.
- HOST=0.0.0.0 serves other machines, and PORT is 8080 by default. HOSTS lists the names that people call it by, separated by commas, such as notes.example.com or a router's nas.lan or nas.fritz.box. The server refuses any other, apart from an address or a local name such as localhost.
- STET_BEHIND_PROXY=https says that a proxy in front of it handles TLS. With no proxy, as on a local network, set it to `none`. Passwords and cookies then travel unencrypted.
- DATA is the folder that it saves in, which has to be on a disk that lasts. After the first start, set DATA_THERE=1, so that it won't start empty if that disk is missing. Back it up with `out/backup --from FOLDER --to NEW_FOLDER`, and never with cp.
- TZ is the prison's time zone, such as Europe/London, or else the machine's is used. Set it before listing sessions, since each one's start is fixed then.
- ADMIN_EMAIL and ADMIN_PASSWORD add an admin. Use an address that's yours, since its mail can reset the password. If no admin can sign in, a new address adds another.
- SMTP is the mail relay's HOST:PORT, and SMTP_LOGIN is user:password@HOST if it needs a login. MAIL_FROM is the sender's address, and SITE_URL is where a mail's links lead.
