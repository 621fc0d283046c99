# Notes

## Rules that must always hold

### Who may see and do what
- **A visitor** sees every question, its panel's makeup and empty seats, the drawn order by ticket number, and in the end the decision with its reasons. They change nothing.
- **A member** is a student, a teacher or one of the staff. They volunteer for questions about the buildings that they use. If they're drawn, they accept or decline, and then vote and give their reasons.
- **A facilities manager** lists buildings and posts questions. They can edit or withdraw only their own, and only before the draw. They can't volunteer, and see no more of a panel than a visitor does, unless they were in its draw before they were promoted.
- **An admin** can do what a manager can. Only admins invite people, give roles, correct groups, load the roll and disable accounts, since those can knock someone off a panel.
- **An admin whose question is under way** can't add, change or remove anyone else's account or invitation, or load a roll. They can list people, and read or preview a roll.

### Accounts
- Nobody gets a second account by joining or being invited at a mailbox that has one, even a disabled or invited one. Two addresses are one mailbox if they differ only in spelling, or from the first + up to the @.
- Spelling is case, whether an accent is encoded as one character or two, and whether a domain is in its accented form, its ASCII form or full-width letters. The accent itself counts, so bucher isn't bücher.
- Only an admin, or someone who enters the code that was mailed there, learns that a mailbox has an account.

### The roll
- Once there's a roll, groups and buildings come from it alone. Nobody chooses, ticks or corrects them by hand, and there's no going back to having none.
- An account is matched by its mailbox, whenever it joins or is invited. Where accounts share a mailbox, at most one is on the roll. It has to have the roll's address, with the same + part, and one that has the roll's own spelling comes first.
- Every ticket for a draw still to come belongs to someone whom the roll lists in that group and for that building, and no line has two tickets there. So a load removes a ticket whose owner is off the roll, doesn't use the building, or is now in a group with no seats. Any other follows its owner's group, and a later load brings none back.
- Once a question's draw is due, or it's withdrawn, no load changes it, its tickets, its seats or what its page says about the roll.
- A load replaces the whole roll, and is saved whole or not at all. It never changes a role, or enables or disables anyone. A building that the roll names stays listed.
- Only admins see the roll. Anyone else learns just their own line and the totals. A preview says nothing about tickets.

### The draw
- Each question gets one random ordering of its volunteers. It has every volunteer once, and is the one that the sealed seed gives. Nobody can redraw it, edit it or remove it.
- Nobody can find out the ordering before the draw, short of reading the server's data.
- No post or edit gives a question the building and title of another that's under way.
- A ticket keeps its number, and no two in a draw share one.
- The draw never happens before its published time, and nobody joins it, leaves it or changes group in it after that time.
- Once anyone has volunteered, the question, its options and its seats stay as they are, and its dates can only move later.
- The manager who posted a question is never in its draw.
- Whenever an admin's change or a load of the roll removes a ticket, or moves one to another group, its question's public count of that goes up. No count ever goes down.

### The seats
- A group never holds more seats than were set for it.
- A declined seat goes to the next person from the same group, and so does one whose invitation has run out. Nobody is skipped.
- A seat stays empty only if its group has nobody left or voting has ended, and it never goes to another group.
- No account holds two seats on a panel, and nobody who has passed is asked again. Whoever declined or stepped down stays out.
- Nobody accepts or declines for someone else.
- Everyone who is invited gets the whole time to answer, unless voting ends first. Nobody answers after their deadline, except to accept late.
- Only someone whose invitation ran out can accept late, and only while the panel is sitting. They take any empty seat of their group, if they're the first to ask, and never one that someone else holds, has been offered or is next in line for. It moves no deadline, changes no vote and sends no mail, and they no longer count as having passed up a seat.

### The vote
- No post or edit lets voting end more than 366 days after posting.
- Only someone who has accepted a seat can vote. They vote once, in time, and with a reason.
- A vote is never changed or removed.
- Nobody sees another person's vote until the panel has finished.
- The decision is the option with more votes than any other.
- A panel never finishes while there's time left and someone who holds a seat hasn't voted. A finished panel never changes.
- Nobody writes in a discussion as someone else.
- Until a panel has finished, nobody is told how many of its people were disabled.
- Names of volunteers and panelists aren't shown to visitors or managers. Only those seated on a panel see each other's names, and its discussion.

## Other rules that a user would notice

### Accounts
- Any address that a roll accepts can be typed to join, be invited, sign in or reset a password. Spaces around it are ignored, and what isn't an address is refused with a reason.
- A mailbox that has an account is refused just as an address in use is. Only ADMIN_EMAIL can add a second account there.
- Any spelling of an account's address signs in, resets its password or resends its invitation, but another + part doesn't. If several accounts have that address, each goes by its own spelling. Mail goes to the address that the account joined with.
- With no roll, a member chooses their group once. After that, only an admin can change it.

### The roll
- Someone who isn't on the roll can join, but has no group or buildings, and is told to ask an admin.
- A missing column, a bad address, an unknown group, an unlisted building or a repeated mailbox refuses the whole roll. So does one of its three columns named twice, a value to the right of the buildings with no column name above it, or a quote that isn't closed. The first 100 problems are shown, each with the line of the file on which its row starts.
- A roll's file may be up to 64 MB, in UTF-8 or Windows-1252, with commas, semicolons or tabs between its columns. A row of empty cells is a blank line, cells that a row leaves off are empty, and a building that's named twice on a line counts once.
- A preview goes by mailbox. A person is changed if their group, their buildings or the + part of their address is. If another load has altered its three numbers by the time that the admin confirms, nothing is saved and they're shown the new ones.
- The roll that an admin gets back has just the three columns, in order of mailbox.
- A mailbox is matched again when ADMIN_EMAIL adds an account there, or an invitation there is deleted. Someone whom that takes off the roll loses their tickets as they would by a load.
- A question's page says whether its volunteers are checked against a roll or state their own group. With a roll, it says how many of each group are listed for the building, even if that's 0, counting those who are disabled or haven't joined. It also says how many times a roll was loaded while it took volunteers, unless that's 0. Loading the same roll again counts.

### Questions and buildings
- A question has 2 to 6 options, and up to 12 seats for each group. A group may have none, but the panel needs at least one. A title has up to 140 characters.
- The time to answer is 1 to 336 hours, and voting ends no sooner than that after the draw. The draw can be at any time that hasn't passed, since some repairs are urgent.
- Two options, or two buildings, can't differ only in case, spacing or invisible marks, and questions' titles are compared in the same way. The invisible marks are just those that Unicode calls default ignorable, so U+2800 or a look-alike letter does make a difference.
- A new building's name can't have a semicolon, since a roll separates buildings by them. A building that has had a question stays listed.
- A withdrawn question stays public, with the manager's reason.
- A question can be posted again once it has finished or been withdrawn. Questions with the same building and title link to each other's pages, whatever their stage.

### Tickets and seats
- A volunteer can leave until the draw, and gets a new number if they come back. Unticking a building doesn't take back a ticket.
- Before a draw, a ticket follows a corrected group, and is dropped if that group has no seats, or its owner is disabled or made a manager or an admin.
- Someone whose invitation has run out has no part in the panel, and it doesn't wait for them. Their page offers "Accept late", or says that their group has no empty seat. Pressing "Accept the seat" on a page that was left open is accepting late too.
- Someone who has accepted can step down until they vote, which counts as declining.
- Someone who is disabled or promoted after the draw keeps their place or seat. A disabled one can't answer or vote, and a seat that they had accepted isn't passed on. A promoted one takes part as any member does.
- Once a panel has finished, its page says how many people were disabled at any time while they held an invitation, or a seat from which they hadn't voted. That includes a reserve who was still disabled when their turn came. Like the counts of tickets that admins removed or moved, it names nobody, and is left out if it's zero.
- If the server is down at a deadline, it catches up when it starts. No deadline is extended, so if it's down from the draw until voting ends, the question ends as "Nobody voted".

### Discussion and result
- A panelist can write up to 100 messages, and can't edit them. Someone who steps down can no longer read the discussion, though their messages stay.
- One vote is enough for a decision, and the result says how many of the seats voted. A tie is published as a tie.
- Reasons are published as they were written, under the option that they were given for, with no name or group. They aren't taken down.

### Mail
- People are emailed when a question is posted about a building that they use or is moved to one, and when they're offered a seat. A volunteer is emailed when their question ends, when its draw or the end of its voting is put off, and each time that an admin's change or a load removes or moves their ticket. Its manager is emailed when the panel finishes.
- With a roll, the call for volunteers goes once to each person whom it lists for the building, unless they're dropped while the mail waits. It goes to the account that's on the roll, or else to the roll's address, saying how to join.
- A disabled account gets none of that mail, except about its tickets. Someone who is enabled while their invitation to a seat is open is mailed it then, even if they've had it before. Their deadline doesn't move.
- If the relay is down or refuses a mail, an invitation is tried again for as long as it's open, and the others for three days.

### What an earlier release saved
- Its roll may list one mailbox in two spellings. Until the next load, both lines are in the totals and the download, but only one is called to volunteer, and only one account there is on the roll. An upgrade removes no ticket, so the other account keeps its tickets until that load, or until ADMIN_EMAIL adds an account.
- A question whose voting ends over 366 days after posting can be withdrawn, but an edit has to bring it within the limit, which can't be done once anyone has volunteered.
- If it kept no counts of admins' changes, its questions start at zero.
