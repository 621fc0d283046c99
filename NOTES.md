# Notes

## Open questions for the owner
- A roll that an earlier release loaded may list one mailbox in two spellings, each with an account and a ticket. The ticket keeps every ticket, and allows only one such account on the roll. So the other is off the roll at once, but its ticket stays in the draw until the next load, and one person could get two seats. Should the upgrade remove that ticket instead? Loading the roll again after upgrading avoids this.

## Rules that must always hold

### Who may see and do what
- **A visitor** sees every question, its panel's makeup and empty seats, the drawn order by ticket number, and in the end the decision with its reasons. They change nothing.
- **A member** is a student, a teacher or one of the staff. They volunteer for questions about the buildings that they use. If they're drawn, they accept or decline, and then vote and give their reasons.
- **A facilities manager** lists buildings and posts questions. They can edit or withdraw only their own, and only before the draw. They can't volunteer, and see no more of a panel than a visitor does, unless they were in its draw before they were promoted.
- **An admin** can do what a manager can. They also invite people, give roles, correct groups, load the roll and disable accounts. A manager can do none of that, since it would let them knock someone off a panel. For the same reason, an admin whose question is under way can't add, change or remove anyone else's account, or load a roll. That includes sending, resending or deleting an invitation, though those that they sent earlier still work. They can list people, and read or preview a roll.

### Accounts
- Nobody gets a second account by joining or being invited at a mailbox that has one, even a disabled or invited one, however its address is spelled. Two addresses are one mailbox if they differ only in spelling, or from the first + up to the @.
- Spelling is case, whether an accent is encoded as one character or two, and whether a domain is in its accented form, its ASCII form or full-width letters. The accent itself counts, so bucher isn't bücher.
- Only an admin, or someone who enters the code that was mailed there, learns that a mailbox has an account.

### The roll
- Once there's a roll, groups and buildings come from it alone. Nobody chooses, ticks or corrects them by hand, and there's no going back to having none.
- Once there's a roll, every ticket for a draw still to come belongs to someone whom it lists in that group and for that building, and no line of it has two tickets there.
- An account is matched by its mailbox, whenever it joins. Where accounts share a mailbox, at most one is on the roll. It has to have the roll's address, with the same + part, and one that has the roll's own spelling comes first.
- A load replaces the whole roll, and is saved whole or not at all. It never changes a question whose draw's time has come, or that has been withdrawn.
- The roll never changes a role, or enables or disables anyone. A building that it names stays listed.
- Only admins see the roll. Anyone else learns just their own line and the totals. A preview says nothing about tickets.
- What a question's page says about the roll is fixed once its draw's time comes or it's withdrawn.

### The draw
- Each question gets one random ordering of its volunteers. Nobody can redraw it, edit it or remove it.
- No post or edit gives a question the building and title of another that's under way.
- That ordering has every volunteer once, and is the one that the sealed seed gives. A ticket keeps its number, and no two in a draw share one.
- Nobody can find out the ordering before the draw, short of reading the server's data.
- The draw never happens before its published time, and nobody joins or leaves it after that time.
- Once anyone has volunteered, the question, its options and its seats stay as they are, and its dates can only move later.
- The manager who posted a question is never in its draw.
- Whenever an admin's change or a load of the roll removes a ticket, or moves one to another group, its question's public count of that goes up. No count ever goes down.

### The seats
- A group never holds more seats than were set for it.
- A declined seat goes to the next person from the same group. Nobody is skipped.
- A seat stays empty only if its group has nobody left or voting has ended, and it never goes to another group.
- No account holds two seats on a panel, and nobody who has passed is asked again.
- Nobody accepts or declines for someone else.
- Everyone who is invited gets the whole time to answer, unless voting ends first. Nobody answers after their deadline, except to accept late.
- Only the person whose invitation ran out can accept it late, and only while the panel is sitting. Whoever declined or stepped down stays out.
- Accepting late takes only an empty seat, and never one that someone else holds, has been offered or is next in line for. It moves no deadline, and changes no vote, so a reserve who has been invited keeps their whole time to answer.

### The vote
- No post or edit lets voting end more than 366 days after posting.
- Only someone who has accepted a seat can vote. They vote once, in time, and with a reason.
- A vote is never changed or removed.
- Nobody sees another person's vote until the panel has finished.
- The decision is the option with more votes than any other.
- A panel never finishes while there's time left and someone who holds a seat hasn't voted. A finished panel never changes.
- Nobody writes in a discussion under another's name.
- Until a panel has finished, nobody is told how many of its people were disabled.
- Names of volunteers and panelists aren't shown to visitors or managers. Only those seated on a panel see each other's names, and its discussion.

## Other rules that a user would notice
- Anyone with an email address may join. Until a roll is loaded, they state their own group and buildings, and nobody checks those. After that, someone who isn't on it has neither, can't volunteer, and is told to ask an admin.
- Any address that a roll accepts can be typed to join, be invited, sign in or reset a password. Spaces around it are ignored, and what isn't an address is refused with a reason.
- A mailbox that has an account is refused just as an address in use is. Mail goes to an address with its + part. ADMIN_EMAIL can add an admin at any mailbox, and accounts that share one all work, so an invitation to one of them can be sent again.
- Any spelling of an account's address signs in, resets its password or resends its invitation, but another + part doesn't. If several accounts have that address, each goes by its own spelling. An account keeps the spelling that it joined with.
- A roll that an earlier release loaded stays as it is until the next load, which matches everyone afresh. If it lists one mailbox in two spellings, both lines are in its totals and its download, but only one is called to volunteer. If each has an account, only one of those is on the roll. The other can't volunteer, but keeps its tickets until that load, or until ADMIN_EMAIL adds an account.
- With no roll, a member chooses their group once. After that, only an admin can change it.
- A roll has 1 to 30,000 people. A missing column, a bad address, an unknown group, an unlisted building or a repeated mailbox refuses all of it. So does one of its three columns named twice, a value to the right of the buildings column with no column name above it, or a quote that isn't closed. The first 100 problems are shown, each with the line of the file on which its row starts.
- A roll's file may be up to 64 MB, in UTF-8 or Windows-1252, with commas, semicolons or tabs between its columns. A row of empty cells is a blank line, cells that a row leaves off are empty, and a building that's named twice on a line counts once.
- A preview goes by mailbox. A person is changed if their group, their buildings or the + part of their address is. If another load has altered those three numbers by the time that the admin confirms, nothing is saved and they're shown the new ones.
- The roll that an admin gets back has just the three columns, in order of mailbox.
- An invited account is matched with the roll as any other is. A mailbox is matched again when ADMIN_EMAIL adds an account there, or an invitation there is deleted. Someone whom that takes off the roll loses their tickets as they would by a load.
- An admin may post questions, so that a small campus can run the app with one account.
- A question has 2 to 6 options with different titles, and up to 12 seats for each group. A group may have none, but the panel needs at least one.
- Two options, or two buildings, can't differ only in case, spacing or invisible marks. Questions' titles are compared in the same way.
- A new building's name can't have a semicolon, since a roll separates buildings by them. One that an earlier release saved stays listed, and can have questions.
- A question can be posted again once it has finished or been withdrawn. Two that were saved alike before that was refused can still be postponed or otherwise edited.
- Questions with the same building and title link to each other's pages, whatever their stage.
- Voting ends no sooner than the time to answer after the draw.
- A question that an earlier release saved with voting ending over 366 days after posting runs its course. It can be withdrawn, but an edit has to bring it within the limit, which can't be done once anyone has volunteered.
- There's no shortest time to volunteer, since some repairs are urgent.
- Nothing is called off after the draw. A withdrawn question stays public, with the manager's reason. A building that has had a question stays listed.
- Each volunteer gets a numbered ticket. They can leave until the draw, and get a new number if they come back. Unticking a building doesn't take back a ticket.
- Before a draw, a ticket follows a corrected group, and is dropped if that group has no seats, or its owner is disabled or made a manager or an admin. After the draw, it stays as it was.
- Before a draw, a load removes a ticket whose owner is off the roll, doesn't use the building, or is now in a group with no seats. Otherwise the ticket follows its owner's group and keeps its number. A later load doesn't bring one back. Someone who is dropped after the draw's time keeps their place or seat.
- A question's page says whether its volunteers are checked against a roll or state their own group. With a roll, it says how many of each group are listed for the building, even if that's 0, counting those who are disabled or haven't joined. It also says how many times a roll was loaded while it took volunteers, unless that's 0. Loading the same roll again counts.
- A question's page says how many times admins removed one of its tickets, and how many times they moved one, whether by changing an account or by loading a roll. The ticket's owner is mailed each time, even if they're disabled.
- Once a panel has finished, its page also says how many people were disabled at any time while they held an invitation, or a seat from which they hadn't voted. That includes a reserve who was still disabled when their turn came, but not someone who is disabled after their invitation ran out.
- Those three counts name no person or ticket, and a count of zero is left out. A question that was saved before the app kept them starts at zero.
- Each question sets a time to answer an invitation. After that it has run out, and the seat is passed on as if they had declined. They have no part in the panel, and it doesn't wait for them.
- While the panel is sitting and their group has an empty seat, someone whose invitation ran out is offered "Accept late" on the question's page. It needn't be the seat that they missed, and if several could take it, the first to accept does. While the group has none, the page says so. A later roll or a promotion makes no difference.
- Whoever accepts late is seated like anyone else, and no longer counts as having passed up a seat. Nobody is mailed about it. Pressing "Accept the seat" after the deadline, on a page that was left open, is accepting late.
- Someone who has accepted can step down until they vote. That counts as declining.
- A panelist who is disabled or promoted keeps their seat. A disabled one can't answer or vote, and a seat that they had accepted isn't passed on. A promoted one still votes, and sees the panel's names and discussion.
- No invitation to a seat is mailed to a disabled account. Someone who goes from disabled to enabled while theirs is open is mailed it then, even if they've had it before. Their deadline doesn't move, and they're still counted as disabled.
- An invitation ends when voting does, if that's sooner than the time to answer.
- If the server is down at a deadline, it catches up when it starts. The ordering is the same either way. No deadline is extended, so if it's down from the draw until voting ends, the question ends as "Nobody voted".
- A panelist can vote as soon as they've accepted. The panel finishes when every seat has voted or is empty, or else when voting ends.
- One vote is enough for a decision, and the result says how many of the seats voted. A tie is published as a tie.
- Reasons are published as they were written, under the option that they were given for, with no name or group. They aren't taken down. Whoever runs the server can still find out who voted for what, and a small or unanimous panel gives it away.
- People are emailed when a question is posted about a building that they use or is moved to one, when they're offered a seat, and when a question that they volunteered for ends, or has its draw or the end of its voting put off. Its manager is emailed when the panel finishes. If the relay is down or refuses a mail, an invitation is tried again for as long as it's open, and the others for three days.
- With a roll, the call for volunteers goes once to each person whom it lists for the building: at their account's address, or else at the roll's, saying how to join. That includes a mailbox whose accounts all lack the roll's address, where joining is refused and they have to ask an admin. A disabled account gets none, and nor does someone who is dropped while the mail waits. Moving a question is a new call, to everyone listed for its new building. Loading a roll sends no call.
- A panelist can write up to 100 messages in the discussion, and can't edit them. Someone who steps down can no longer read it, though their messages stay.
