# Notes

## Open questions for the owner
The brief is silent on these. Each line says what the app does today.

- **Who checks that someone is a teacher, or uses a building?** Nobody does. People say so themselves, and anyone with an email address can join. An admin can correct a group or disable a second account. To admit only people whom the campus knows, turn off `anyone_may_join`.
- **What if someone who is drawn never answers?** Each question sets a time to answer. After that, silence counts as declining.
- **What settles a tie?** Nothing. It's published as a tie.
- **How many have to vote?** One vote is enough for a decision. The result says how many of the seats voted.
- **Can a question be called off after the draw?** No, since a manager could then discard a panel that they disliked. They can post the same choice again, but the first panel and its decision stay public.
- **May an admin post questions?** Yes, so that a small campus can run it with one account. They can't change accounts until their question has ended, but they can still invite another admin, which could be themselves at a second address. Only keeping the role out of the maintenance department stops that.
- **Can an offensive reason be taken down?** No. Reasons are published as they were written.

## Rules that must always hold

### Who may see and do what
- **A visitor** sees every question, its panel's makeup and empty seats, the drawn order by ticket number, and in the end the decision with its reasons. They change nothing.
- **A member** is a student, a teacher or one of the staff. They volunteer for questions about the buildings that they use. If they're drawn, they accept or decline, and then vote and give their reasons.
- **A facilities manager** lists buildings and posts questions. They can edit or withdraw only their own, and only before the draw. They can't volunteer, and see no more of a panel than a visitor does.
- **An admin** can do what a manager can. They also invite people, give roles, correct groups and disable accounts. A manager can do none of that, since it would let them knock someone off a panel. For the same reason, an admin who has posted a question can only invite people until it has ended.

### The draw
- Each question gets one random ordering of its volunteers. Nobody can redraw it, edit it or remove it.
- That ordering has every volunteer once, and is the one that the sealed seed gives. A ticket keeps its number, and no two in a draw share one.
- Nobody can find out the ordering before the draw, short of reading the server's data.
- The draw never happens before its published time, and nobody joins or leaves it after that time.
- Once anyone has volunteered, the question, its options and its seats stay as they are, and its dates can only move later.
- The manager who posted a question is never in its draw.

### The seats
- A group never holds more seats than were set for it.
- A declined seat goes to the next person from the same group. Nobody is skipped.
- A seat stays empty only if its group has nobody left or voting has ended, and it never goes to another group.
- Nobody holds two seats on a panel, and nobody who has passed is asked again.
- Nobody accepts or declines for someone else.
- Everyone who is invited gets the whole time to answer, unless voting ends first. Nobody answers after their deadline.

### The vote
- Only someone who has accepted a seat can vote. They vote once, in time, and with a reason.
- A vote is never changed or removed.
- Nobody sees another person's vote until the panel has finished.
- The decision is the option with more votes than any other.
- A panel never finishes while there's time left and someone who holds a seat hasn't voted. A finished panel never changes.
- Nobody writes in a discussion under another's name.
- Names of volunteers and panelists aren't shown to visitors or managers. Only those seated on a panel see each other's names, and its discussion.

## Other rules that a user would notice
- A member chooses their group once. After that, only an admin can change it.
- A question has 2 to 6 options with different titles, and up to 12 seats for each group. A group may have none, but the panel needs at least one.
- Two options, or two buildings, can't differ only in case, spacing or invisible marks.
- Voting ends within a year of posting, and no sooner than the time to answer after the draw.
- A withdrawn question stays public, with the manager's reason. A building that has had a question stays listed.
- Each volunteer gets a numbered ticket. They can leave until the draw, and get a new number if they come back. Unticking a building doesn't take back a ticket.
- Before a draw, a ticket follows a corrected group, and is dropped if that group has no seats, or its owner is disabled or made a manager or an admin. After the draw, it stays as it was.
- Someone who has accepted can step down until they vote. That counts as declining.
- An invitation ends when voting does, if that's sooner than the time to answer.
- If the server is down at a deadline, it catches up when it starts. The ordering is the same either way, and no deadline is extended.
- A panelist can vote as soon as they've accepted. The panel finishes when every seat has voted or is empty, or else when voting ends.
- Reasons are published under the option that they were given for, with no name or group. Whoever runs the server can still find out who voted for what, and a small or unanimous panel gives it away.
- People are emailed when a question is posted about a building that they use or is moved to one, when they're offered a seat, and when a question that they volunteered for ends. Its manager is emailed when the panel finishes. If the relay is down or refuses a mail, an invitation is tried again for as long as it's open, and the others for three days.
- A panelist can write up to 100 messages in the discussion, and can't edit them. Someone who steps down can no longer read it, though their messages stay.
