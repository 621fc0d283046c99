# Common Lot

When repairs force a choice, a campus's facilities manager posts the options, and the people who use the building volunteer. At the published time the app draws a panel of students, teachers and staff by lot. They accept or decline, talk it over, and vote with reasons. Anyone can see the panel's makeup, its empty seats and its decision, and their browser checks the draw against a seal that was shown beforehand. NOTES.md has the rules.

## Starting it
    ADMIN_EMAIL=you@example.com ADMIN_PASSWORD=… stet run --watch    # http://127.0.0.1:8081

Sign in as that admin, add a building, and post a question. Others join with a code by email, which `stet run` prints. Make facilities managers on the People screen. There's no button for the draw, so to try one, set it a few minutes ahead. `stet run` and `stet test` need Node 22.15 or later.

Admins can disable any account, including each other's, so give that role to someone outside the maintenance department.

## What's proved
`stet prove` shows these for every change that the server can save, and they're also checked on each save (src/rules.stet):
- A draw is never made early, and is never redrawn, edited or removed. Its seed and seal never change, and nobody joins or leaves it after its time.
- No account is offered two seats on one panel, and no group holds more than its seats.
- A seat is offered only to someone in the drawn order, once everyone of their group who is ahead of them has been asked. Until voting ends, no seat is left empty while someone of its group is waiting.
- Nobody accepts or declines for someone else, and an invitation doesn't lapse before its deadline.
- A vote is cast only by someone in a seat, for themselves and in time, and is never changed or removed.
- Only its manager edits or withdraws a question, and only before the draw. Once a ticket has been issued, the only edit is to postpone it. A question that has ended never changes.

Two more things are proved of the functions that decide them:
- Of the ballots that it's given, the count chooses an option exactly when that has more votes than any other. Gathering the ballots, and naming the options in a tie, are only tested.
- The only code that can open the saved seeds, ballots and discussions is four functions in src/access.stet. They give a seed only from the draw's time, a ballot only to its voter or once the panel has finished, and a discussion only to someone seated. That their callers pass the real time and user is only tested.

The proofs take Stet's store on trust, and say nothing about the page.

## What's checked on every save, but not proved
That a draw has every ticket, in the order of the sealed seed. That people volunteer only themselves, in their own group, and never for a question that they posted. That a seat which has voted isn't passed on. And who may change names, groups, buildings and discussions.

## What's only tested
Everything else, including that the order is evenly random, that draws and deadlines happen on time and survive a restart, that a volunteer has ticked the building, that outsiders can't tell who is on a panel or how they voted, the mail, and what each screen shows.

Whoever can read the server's data can see a seed before its draw, and who voted for what.

## Finding your way
- src/state.stet has what's saved, src/rules.stet what every change must keep, and src/access.stet who may see and do what.
- share/lottery.stet orders the tickets, src/panel.stet fills the seats, src/tally.stet counts the votes, and src/proceedings.stet moves a question along.
- site/ is the page, which starts in site/src/app.stet. The .tests files beside the server's code open it for several people at once.

The page uses Stet's look, data tables, dialogs, avatars, icons and relative times. It leaves out the combobox, since a campus's buildings fit in a select or a list of checkboxes, and extra/sortable, since a question has at most six options. It has no toasts or tabs, as each result shows in place and a question reads as one page. There's no part for charts, so the seats are drawn in SVG.

## Putting it online
Stet's pages are experimental, and `stet doc KNOWN.pages` lists their known bugs.

For a hosting service, run `stet release --verify --target x86_64-linux-gnu` and then `stet deploy docker`, which adds a Dockerfile and out/backup. Ship everything in out/, and give it these settings. `stet doc DEPLOY BACKUPS` has the rest.
- HOST=0.0.0.0 serves other machines, and PORT is 8080 by default. HOSTS lists the names that people call it by, separated by commas, such as notes.example.com or a router's nas.lan or nas.fritz.box. The server refuses any other, apart from an address or a local name such as localhost.
- STET_BEHIND_PROXY=https says that a proxy in front of it handles TLS. With no proxy, as on a local network, set it to `none`. Passwords and cookies then travel unencrypted.
- DATA is the folder that it saves in, which has to be on a disk that lasts. After the first start, set DATA_THERE=1, so that it won't start empty if that disk is missing. Back it up with `out/backup --from FOLDER --to NEW_FOLDER`, and never with cp.
- ADMIN_EMAIL and ADMIN_PASSWORD add an admin. Use an address that's yours, since its mail can reset the password. If no admin can sign in, a new address adds another.
- SMTP is the mail relay's HOST:PORT, and SMTP_LOGIN is user:password@HOST if it needs a login. MAIL_FROM is the sender's address, and SITE_URL is where a mail's links lead. Nobody can join without them. To print mail instead, set SMTP=log.
