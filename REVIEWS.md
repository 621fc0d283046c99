# Reviews

## 2027-01-09, of bdb458c
I read the server and the page, and tried the built server, scenes and Chromium. I found four bugs, and none of them is in the draw, the passing on of seats, accepting late or the count.

These all held up:
- Strangers, repeated and simultaneous accepts and votes, a kill across the draw's time, and a lost reply to a vote.
- A ballot that's half typed during a restart, an edit that's left until the question locks, and an account that's disabled while its page is open.
- 30,000 accounts, with which joining took 40 ms and the list of people 0.1 s.
- A call to 30,000 people, of whom the relay refused one in twenty. The rest got it within 20 s, and an invitation wasn't held up.
- Rolls with an unclosed quote, a nickname in quotes, the same content twice, or in UTF-16. Each was read rightly or refused.

### Bugs, worst first
**1. An admin whose question is under way can change accounts, and keep people out of its draw unseen.**
- *Input.* The roll lists di@example.com for the Library, and she hasn't joined. Gil has been invited as a manager, and hasn't accepted. The admin posts a Library question. They then invite Di as a facilities manager, invite Gil again as an admin under another name, and delete Gil's invitation.
- *Right answer.* README.md says that such an admin "can't change accounts", and NOTES.md that they "can only invite people", so that they can't knock anyone off a panel. So Gil's role should stay, and so should his account. An invitation shouldn't let them bar Di from their own draw either.
- *What it did.* All three succeeded. Di got the call for volunteers, but joining was refused with "You've already been invited". Her invitation named no role. Once she had used it, volunteering was refused with "Facilities managers can't volunteer". The question counted no change, and still listed her among its students. This works on anyone on the roll who hasn't joined.

**2. A building that's typed in the next cell is dropped from the roll, and its owner's ticket is removed.**
- *Input.* Bo is listed for `Library; Pool`, and has a ticket for a Pool question. The admin loads this, which is how a spreadsheet saves a row that has one cell more than the header:

      email,group,buildings,
      bo@example.com,student,Library,Pool
      cy@example.com,student,Pool,

- *Right answer.* It's refused at line 2. NOTES.md says that "a value beyond the header's last column" refuses a roll, and that's what happens if the header lacks its last comma. The ticket asks for CSV "as a spreadsheet saves it".
- *What it did.* The preview said only that 1 person was changed. The load listed Bo for the Library alone, and removed his ticket, which a later load doesn't bring back. Under the header `email;group;buildings;`, the line `ann@example.com;student;Library; Pool` lost the Pool too.

**3. One mailbox takes two seats if its domain has an accent.**
- *Input.* With no roll, join as ann@bücher.example and then as ann@xn--bcher-kva.example, which is that domain's ASCII form. Volunteer with both.
- *Right answer.* The second is refused. SPEC.md says that nobody holds two seats, and README.md that each mailbox gets one account. The test of a mailbox in NOTES.md doesn't mention this, but the server itself gave the relay the very same recipient for both.
- *What it did.* Both joined, both invitations went to ann@xn--bcher-kva.example, and the two accounts took both student seats.

**4. Someone is off the roll if it encodes the accent in their address the other way.**
- *Input.* Zoë joins as zoë@example.com, with ë as U+00EB. The roll lists that address with e and U+0308, which looks the same.
- *Right answer.* She's on the roll. NOTES.md says that an account is matched by its mailbox, and joining treats the two as one address.
- *What it did.* Volunteering was refused with "You aren't on the campus's roll". Joining with the roll's spelling was refused with "That email address already has an account".

### Gaps for the owner to decide
README.md or NOTES.md allows each of these. I tried them, and each could hurt someone.

- **An admin can narrow a draw, and its page counts nothing.** I disabled Di before she had volunteered, and enabled her after the draw. I also loaded a roll without Bo, and then posted a question from the same account. Only the roll's total showed that.
- **An admin can stop someone from accepting late, uncounted.** I disabled Cy once her invitation had run out, and the finished panel's count of people disabled was 0. NOTES.md asks about this.
- **The admin who posted can invite a second admin, who may be themselves.** That account then disabled a volunteer. The page counted the ticket, but doesn't say who removed it.
- **A latecomer can be left out though their seat ends up empty.** The reserve declined after everyone else had voted, so the panel finished at that moment, with over two days left. The latecomer's page had said "If one is left empty while the panel is sitting, you can accept it here". Likewise, if everyone misses their invitation, the question ends at once as "Nobody voted".
- **A roll that's cut short in its last line loads.** `ann@example.com,student` was read as having no buildings, which removed her ticket.
- **A roll can't name an old building by typing its name, if that has a semicolon.** "Arts; Crafts" is refused as two unlisted buildings, so its users can't be listed to volunteer.

You've settled these before, and they still work as described:
- A draw can be set a few seconds after posting.
- "Roof" gets a second panel while "Roof?" is under way, and the same goes for "Roof ?".
- An outage from the draw until voting ends gives "Nobody voted".
- Disabling one of two panelists lets the other decide alone, though the page then counts it.
