# Common Lot

Common Lot is a web app that lets a campus's maintenance department hand a disputed choice to the people who use the building. When repairs force a choice, such as closing the library for a month or working nights for a term, a facilities manager posts the options. Students, teachers and staff volunteer, and at the published time the app draws a small panel of them by lot. Those who are drawn accept or decline, talk it over, and vote with reasons. Anyone can see the panel's makeup, its empty seats and its decision, and their browser checks that nobody chose the order of the draw.

## From an empty server to a decision
This takes about ten minutes. You need Stet, and Node 22.15 or later. Start the server from this folder:

    ADMIN_EMAIL=admin@example.com ADMIN_PASSWORD=plum-kettle-harbor stet run --watch

It saves its data in data/, and prints its mail in the terminal instead of sending it.

1. **Sign in.** Open http://127.0.0.1:8081, choose "Sign in", and give that address and password. You're now an admin, who can do all that a facilities manager can.
2. **List a building.** Choose "Buildings", and add one called Library.
3. **Post a question.** Choose "Post", pick the Library, and write a question and two options. Set "The draw" to five minutes from now, and press "Post the question".
4. **Join as a student.** Admins and managers can't volunteer, so open the same address in a private window. Choose "Sign in" and then "Create an account". Give a name, ann@example.com and a password, and press "Join". Enter the code that the terminal prints, and press "Join" again.
5. **Volunteer.** As Ann, open the question. Choose "Student", and press "Save my group", "Yes, I use it" and "Volunteer". She gets ticket 1.
6. **Wait for the draw.** It happens by itself at the time that you set. Ann is the only volunteer, so she's offered a seat, and the other seats stay empty.
7. **Vote.** Press "Accept the seat", choose an option, and give a reason. Press "Vote", and then "Cast my vote".

A panel finishes when every seat has voted or is empty, or else when voting ends. So the question's page now shows the decision and Ann's reason, and "See the drawn order" shows the draw. With more volunteers than seats, a seat that's declined or not answered in time goes to the next person from the same group.

## Running it for a campus
Anyone with an email address can join, and each mailbox gets one account. An admin makes someone a facilities manager or an admin on the People screen. NOTES.md has the rules in full.

Admins can disable any account, including each other's, so give that role to someone outside the maintenance department. An admin who posts a question can't change accounts, send or delete invitations, or load a roll until it has ended, so make a second admin first. A question's page counts the tickets that admins removed or moved, and in the end the people who were disabled in their seats.

### The campus's roll
Until an admin loads a roll, people state their own group and buildings, and nobody checks them. From then on those come from the roll alone, and only people on it can volunteer. Everyone whom it lists for a building is mailed when a question is posted there, even if they haven't joined.

List the buildings first, and then give the Roll screen a CSV file of 1 to 30,000 people. This one needs a Library and a Pool:

    Name,Group,Email,Buildings
    "Lee, Ann",student,ann@example.com,Library; Pool
    Cy,teacher,cy@example.com,Library
    Gil,staff,gil@example.com,

The file needs the columns email, group and buildings, in any order, and other named columns are ignored. So keep all of a person's buildings in one cell, with semicolons between them. You see how many people would be added, dropped and changed before you confirm.

A load replaces the whole roll. To correct one line, download the roll, edit it and load it again. In the draws that are still to come, a ticket that doesn't fit the new roll is removed or moved, and its owner is mailed.

### After an upgrade
If an earlier release loaded your roll, load it again, with each mailbox on it once. That release may have taken two spellings of one address for two people, such as ida@bücher.example and ida@xn--bcher-kva.example. An upgrade removes no ticket, so until that load Ida may be off the roll, or hold two tickets in one draw.

## What's proved
`stet prove` shows that the server never saves a change that breaks these rules. Most are in src/rules.stet, which also checks each save as it runs. A question is *under way* until it has finished or been withdrawn.

- **Questions.** Only its manager edits or withdraws a question, and only before the draw. Once anyone has volunteered, the only edit is to postpone it. No post or edit lets voting end more than 366 days after posting. No post or edit gives a question the building and title of another that's under way. Which titles count as the same is only tested. A question that has ended never changes.
- **Volunteering.** People volunteer only themselves, in their own group, and for a building that they use. Until there's a roll, looking up their group and buildings is only tested. A manager or an admin can't volunteer. Whoever posted a question never holds a ticket for it, and never changes or removes anyone else's.
- **Tickets.** Each ticket gets the next number and keeps it, so no two in a draw share one. Nobody joins or leaves a draw after its time. Removing someone else's ticket, or moving it to another group, raises its question's count of that, and neither count ever goes down. That a count rises by exactly one for each ticket is only tested.
- **The draw.** A question's secret seed never changes, and nor does its seal, which is the seed's public hash. The draw has every ticket once and no others, in the order that this seed gives. It's never made early, and is never redrawn, edited or removed.
- **Seats.** No account is offered two seats on one panel, and no group holds more than its seats. A seat is offered only to someone in the drawn order, once everyone of their group who is ahead of them has been asked. From the draw until voting ends, no seat is left empty while someone of its group hasn't been asked.
- **Invitations to a seat.** Each runs for the question's whole time to answer, or until voting ends if that's sooner. Its deadline never moves, it doesn't run out before then, and it can't be declined afterward. Nobody accepts or declines for someone else, and whoever declined or stepped down stays out.
- **Accepting late.** Only the person whose invitation ran out can, while the panel is sitting and before voting ends. It never gives their group more than its seats, takes anyone's seat or invitation, or passes over someone who is still in line. It moves no deadline and changes no vote.
- **Votes.** A vote is cast only by someone in a seat, for themselves, for one of the options and in time. It's never changed or removed, and its voter keeps the seat. A panel doesn't finish until every seat has voted or is empty, or voting has ended.
- **Discussions.** Only someone seated writes there, in their own name and before voting ends. A message is never edited or removed.
- **People and buildings.** Only an admin sets someone else's name or group, or changes a group once it's chosen. Only a manager or an admin changes the list of buildings. Nobody ticks or unticks a listed building for someone else.
- **An admin whose question is under way** can't invite anyone, resend or delete an invitation, disable or enable an account, or change its role or name.
- **The roll.** Only an admin's load changes it, and never while a question of theirs is under way. Once there's a roll, there's always one, and nobody sets a group or ticks a building by hand. Every ticket for a draw still to come then has its own line on the roll, with that group and that building. Once a question's draw is due, or it's withdrawn, no load changes it or its tickets, and what it says of the roll is fixed. Reading the file, choosing each line's account, that no two lines are one mailbox, and that a load keeps the tickets that do fit are only tested.

These are proved of what the server sends:
- **The decision** on a question's page is the count of its saved votes, and isn't sent until the panel has finished. An option is chosen exactly when it has more votes than any other, and a tie names just the options that share the lead.
- **The counts of admins' changes** on a question's page are the saved ones, whoever asks. The count of people who were disabled in their seats is sent exactly when the panel has finished, and never goes down. Finding those people is only tested.
- **The roll's totals and count of loads** on a question's page are the ones saved with it. That they're counted right is only tested.
- **The order is secret until the draw.** A seed is 32 random bytes. Once it's saved, only the draw is given it, and only when its time has come. What a screen is sent before then would be the same with any other saved seed (src/secrecy.stet). That proof leaves out the admins' list of people, the mail and the log.
- **Votes and discussions are private.** The only code that can open them for a reply is in src/access.stet. It gives a vote only to its voter, or once the panel has finished, and a discussion only to someone seated on that panel. That nothing else in a reply gives them away is only tested.

### Where the proofs stop
- They say what's never saved. It's only tested that a fair request is accepted, such as accepting late when a seat is empty, and that draws and deadlines do happen. So is that what's saved is what was sent, such as the option that a voter chose.
- The rest of what a visitor is sent is only tested: the panel's makeup and empty seats, the drawn order, the reasons under each option, and the results in the lists of questions.
- They're about accounts, and not people.
- They don't stop an admin from swaying a panel. One who didn't post the question can remove its tickets or disable its panelists, though its page then says so.
- They take Stet's store, its sign-in and the clock on trust, and say nothing about the code in the browser, or about how long a reply takes.
- They go by the app's own functions for a seal and a lot. That those are SHA-256, as the page says, is only tested. That a seal doesn't give its seed away rests on SHA-256.
- Some need the saved rows to agree with each other (src/consistency.stet). Every change is proved to keep that true. Rows from an earlier release are checked when a new one first starts, and it doesn't start if they fail.

## What's checked on every save, but not proved
- Joining or inviting never adds an account at a mailbox that has one. ADMIN_EMAIL can, and accounts that already share one stay. Which addresses are one mailbox is only tested.
- A building that the roll names stays listed, and no account is matched with two of its lines.
- No two tickets in a draw have the same lot, which would take a collision in SHA-256.

## What's only tested
Everything else is only tested, by `stet test`. That includes the following.
- The order of a draw is evenly random, and draws and deadlines happen on time and survive a restart.
- Outsiders can't tell who is on a panel or how they voted, and only admins can see other people's lines of the roll.
- A crash leaves a load whole or undone.
- Any spelling of an address signs in, and the forms take any address that a roll does.
- The right people get each mail, including any that an earlier release left waiting.
- Admins' changes to accounts take effect, a new building's name has no semicolon, and each screen shows what it should.

src/whole_question.tests compares generated runs of a panel with a plain model, src/roll_tickets.tests does the same for loads of the roll, and src/state.tests tries to break each rule. `stet test --scripts` also takes the largest roll through the built server, which needs Python 3. One test of layout needs Chromium, and only runs with `stet test --browser`.

## Known limits
- An admin can keep someone from volunteering, or from accepting late, and no page counts that.
- A panel can finish at the moment that a latecomer's seat empties, so they never get to accept it.
- A roll loads even if its last line is cut short, or if two stray quotes hide the rows between them. One Windows-1252 byte makes all of it read that way. It can't name an old building by typing the semicolon in its name.
- Look-alike letters and U+2800, the blank Braille pattern, make titles, options and buildings count as different. So a question can get a second panel that way, as it can by rewording its title.
- Two panelists can have the same name, and someone with two real mailboxes can hold two seats.
- A disabled manager's question can't be withdrawn, and a disabled admin's invitations still work.
- Until someone volunteers, a draw can be brought forward with no mail.
- Whoever can read the server's data can see a seed before its draw, and who voted for what. A small or unanimous panel gives its votes away too.
- In a window that's 900 px wide, an admin's header cuts off "Sign out".

## Finding your way
- src/state.stet has what's saved, src/rules.stet what every change must keep, and src/access.stet who may see and do what.
- share/lottery.stet orders the tickets, src/panel.stet fills the seats, src/tally.stet counts the votes, and src/proceedings.stet moves a question along.
- src/admin_changes.stet has what a change to an account, or a load of the roll, does to a question.
- src/roll_file.stet reads and writes a roll, src/roll.stet loads it, src/matching.stet chooses each line's account, and src/roll_lines.stet finds a line.
- src/mailboxes.stet says which addresses are one mailbox, src/directory.stet finds their accounts, and src/email_fields.stet reads one from a form.
- site/ is the page, which starts in site/src/app.stet. The .tests files beside the server's code open it for several people at once, and share the helpers in src/helpers/.

The page uses Stet's look, data tables, dialogs, uploads, avatars, icons and relative times. It leaves out the combobox, since a campus's buildings fit in a select or a list of checkboxes, and extra/sortable, since a question has at most six options. It has no toasts or tabs, as each result shows in place and a question reads as one page. There's no part for charts, so the seats are drawn in SVG.

## Putting it online
Stet's pages are experimental, and `stet doc KNOWN.pages` lists their known bugs.

One network address can sign up 600 people an hour. If the whole campus shares one, raise `max_hourly_sign_ups_per_ip` in src/state.stet's `members.Options` before you announce the app.

For a hosting service, run `stet release --verify --target x86_64-linux-gnu` and then `stet deploy docker`, which adds a Dockerfile and out/backup. Ship everything in out/, and give it these settings. `stet doc DEPLOY BACKUPS` has the rest.
- HOST=0.0.0.0 serves other machines, and PORT is 8080 by default. HOSTS lists the names that people call it by, separated by commas, such as lot.example.edu. The server refuses any other, apart from an address or a local name such as localhost.
- STET_BEHIND_PROXY=https says that a proxy in front of it handles TLS. With no proxy, as on a local network, set it to `none`. Passwords and cookies then travel unencrypted.
- DATA is the folder that it saves in, which has to be on a disk that lasts. After the first start, set DATA_THERE=1, so that it won't start empty if that disk is missing. Back it up with `out/backup --from FOLDER --to NEW_FOLDER`, and never with cp.
- ADMIN_EMAIL and ADMIN_PASSWORD add an admin. Don't reuse the password above. Use an address that's yours, since its mail can reset the password. If no admin can sign in, a new address adds another.
- SMTP is the mail relay's HOST:PORT, and SMTP_LOGIN is user:password@HOST if it needs a login. MAIL_FROM is the sender's address, and SITE_URL is where a mail's links lead. Nobody can join without them. To print mail instead, set SMTP=log.
- The relay has to support SMTPUTF8 (RFC 6531) if any address has an accent or another script before its @, such as zoë@example.com. Otherwise that person gets no mail, and so can't join. An ordinary domain with an accent needs nothing more, since it's sent in its ASCII form.
