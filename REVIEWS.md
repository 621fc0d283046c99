# Reviews

## 2027-01-09, of bdb458c
I read the server and the page, and tried the built server, scenes and Chromium. I found four bugs, and none of them is in the draw, the passing on of seats, accepting late or the count.

These all held up:
- Strangers, repeated and simultaneous accepts and votes, a kill across the draw's time, and a lost reply to a vote.
- A ballot that's half typed during a restart, an edit that's left until the question locks, and an account that's disabled while its page is open.
- 30,000 accounts, with which joining took 40 ms and the list of people 0.1 s.
- A call to 30,000 people, of whom the relay refused one in twenty. The rest got it within 20 s, and an invitation wasn't held up.
- Rolls with an unclosed quote, a nickname in quotes, the same content twice, or in UTF-16. Each was read rightly or refused.

### Bugs, worst first
**1. An admin whose question is under way can change accounts, and keep people out of its draw unseen.**
- *Input.* The roll lists di@example.com for the Library, and she hasn't joined. Gil has been invited as a manager, and hasn't accepted. The admin posts a Library question. They then invite Di as a facilities manager, invite Gil again as an admin under another name, and delete Gil's invitation.
- *Right answer.* README.md says that such an admin "can't change accounts", and NOTES.md that they "can only invite people", so that they can't knock anyone off a panel. So Gil's role should stay, and so should his account. An invitation shouldn't let them bar Di from their own draw either.
- *What it did.* All three succeeded. Di got the call for volunteers, but joining was refused with "You've already been invited". Her invitation named no role. Once she had used it, volunteering was refused with "Facilities managers can't volunteer". The question counted no change, and still listed her among its students. This works on anyone on the roll who hasn't joined.

**2. A building that's typed in the next cell is dropped from the roll, and its owner's ticket is removed.**
- *Input.* Bo is listed for `Library; Pool`, and has a ticket for a Pool question. The admin loads this, which is how a spreadsheet saves a row that has one cell more than the header:

      email,group,buildings,
      bo@example.com,student,Library,Pool
      cy@example.com,student,Pool,

- *Right answer.* It's refused at line 2. NOTES.md says that "a value beyond the header's last column" refuses a roll, and that's what happens if the header lacks its last comma. The ticket asks for CSV "as a spreadsheet saves it".
- *What it did.* The preview said only that 1 person was changed. The load listed Bo for the Library alone, and removed his ticket, which a later load doesn't bring back. Under the header `email;group;buildings;`, the line `ann@example.com;student;Library; Pool` lost the Pool too.

**3. One mailbox takes two seats if its domain has an accent.**
- *Input.* With no roll, join as ann@bücher.example and then as ann@xn--bcher-kva.example, which is that domain's ASCII form. Volunteer with both.
- *Right answer.* The second is refused. SPEC.md says that nobody holds two seats, and README.md that each mailbox gets one account. The test of a mailbox in NOTES.md doesn't mention this, but the server itself gave the relay the very same recipient for both.
- *What it did.* Both joined, both invitations went to ann@xn--bcher-kva.example, and the two accounts took both student seats.

**4. Someone is off the roll if it encodes the accent in their address the other way.**
- *Input.* Zoë joins as zoë@example.com, with ë as U+00EB. The roll lists that address with e and U+0308, which looks the same.
- *Right answer.* She's on the roll. NOTES.md says that an account is matched by its mailbox, and joining treats the two as one address.
- *What it did.* Volunteering was refused with "You aren't on the campus's roll". Joining with the roll's spelling was refused with "That email address already has an account".

### Gaps for the owner to decide
README.md or NOTES.md allows each of these. I tried them, and each could hurt someone.

- **An admin can narrow a draw, and its page counts nothing.** I disabled Di before she had volunteered, and enabled her after the draw. I also loaded a roll without Bo, and then posted a question from the same account. Only the roll's total showed that.
- **An admin can stop someone from accepting late, uncounted.** I disabled Cy once her invitation had run out, and the finished panel's count of people disabled was 0. NOTES.md asks about this.
- **The admin who posted can invite a second admin, who may be themselves.** That account then disabled a volunteer. The page counted the ticket, but doesn't say who removed it.
- **A latecomer can be left out though their seat ends up empty.** The reserve declined after everyone else had voted, so the panel finished at that moment, with over two days left. The latecomer's page had said "If one is left empty while the panel is sitting, you can accept it here". Likewise, if everyone misses their invitation, the question ends at once as "Nobody voted".
- **A roll that's cut short in its last line loads.** `ann@example.com,student` was read as having no buildings, which removed her ticket.
- **A roll can't name an old building by typing its name, if that has a semicolon.** "Arts; Crafts" is refused as two unlisted buildings, so its users can't be listed to volunteer.

You've settled these before, and they still work as described:
- A draw can be set a few seconds after posting.
- "Roof" gets a second panel while "Roof?" is under way, and the same goes for "Roof ?".
- An outage from the draw until voting ends gives "Nobody voted".
- Disabling one of two panelists lets the other decide alone, though the page then counts it.

## 2027-01-09, a second review, of 0447c23
I looked where the review above didn't, with the built server, a scene and Chromium. I found four more bugs, and none of them is in the drawn order, the passing on of seats, accepting late or the count. The code hasn't changed, so the first review's four are still open.

These all held up:
- A draw of 29,990 volunteers, whose order I worked out again myself. Its page checked it in under a second, 500 people then declined in turn, and everyone was mailed the result.
- The largest panel, with 36 seats, six options and 3,600 messages of 2,000 characters. Its page opened in about 3 s.
- Data from three earlier builds, with a panel sitting and mail waiting. Each upgrade kept the draws, votes and discussion, and took a roll. A data file that was cut short stopped the server, which said why.
- Editing a question whose draw is in the hour that clocks repeat, editing from two tabs, and a reload after removing an option.
- Typing while a message is being sent, and saving a roll's file again between its preview and its load.
- Markup and control characters in a title, on the page and in mail, and reasons that are only Unicode spaces.
- A relay that puts off some addresses with 450 or 452. With one in twenty of 30,000 put off, the rest had their call within a minute, and invitations weren't held up. With one in three, the call took about nine minutes.

### Bugs, worst first
**1. Someone on the roll whose domain has an accent is off it once they've joined.**
- *Input.* The roll lists ida@bücher.example for the Library, and a question is posted there. In Chromium, she does as her call says, and creates an account by typing exactly that address.
- *Right answer.* She can volunteer. NOTES.md says that an account is matched by its mailbox, and her mail said "You're on the campus's roll" and to "give this email address".
- *What it did.* Her account was saved as ida@xn--bcher-kva.example. The question's page said "You aren't on the campus's roll, so you can't volunteer", and the admins' list had her as off it. Unlike the first review's bug 3, this takes no odd spelling, and would happen to everyone at that domain who joins in that browser.

**2. Someone on the roll whose address has an accent before the @ can't join, be invited or sign in.**
- *Input.* The roll lists zoë@example.com for the Library, and a question is posted there. In Chromium, she does as her call says.
- *Right answer.* She joins and volunteers. The roll took her address as a good one, and the server mailed her there to say how to join. If the app can't serve such an address, the roll should be refused at her line.
- *What it did.* The form said "A part followed by '@' should not contain the symbol 'ë'", and no code was mailed. Her mail says to ask an admin, whose "Invite someone" was refused in the same words. When I made her account by calling the server directly, it could volunteer, but "Sign in" and "Forgot your password?" refused her too.

**3. A reserve who is disabled when their turn comes is never mailed their invitation, even once they're enabled.**
- *Input.* A question has one student seat, two volunteers and 12 hours to answer. After the draw, an admin disables the reserve, the first student declines, and a minute later the admin enables the reserve again.
- *Right answer.* The reserve is mailed, since nearly all of their 12 hours are left. NOTES.md says that people are emailed "when they're offered a seat", and leaves out a disabled account only for the call for volunteers. A reserve's page says "we'll email you".
- *What it did.* The seat was kept for them, but no mail came. The invitation ran out, and the question ended as "Nobody voted". Their next mail was "A panel has finished". The page did count one person as disabled.

**4. A title with an invisible mark gets a second panel, and neither page links to the other.**
- *Input.* While "Roof" is under way for the Library, post "Roof" followed by U+2800, the blank Braille pattern.
- *Right answer.* It's refused, as it is with U+200B. NOTES.md says that titles "can't differ only in case, spacing or invisible marks". README.md allows for rewording, but a reader can see that.
- *What it did.* Both were drawn, and they decided differently. Their titles look the same in Chromium, and neither question lists the other as a namesake. The same mark got a second option "Close" and a second building "Library". "Rоof" with a Cyrillic о was accepted too, and also looks the same.

### Gaps for the owner to decide
I tried each of these, and each could hurt someone.

- **Two panelists can write under one name.** A student joined as "Dr Cy Young", which was the teacher's name, and their messages looked alike. Once the student had stepped down, the discussion listed only the teacher, above both messages. The rule that nobody writes under another's name holds only of accounts.
- **A question whose manager has left can't be called off.** I disabled its manager, with the draw 200 days away. An admin could neither withdraw it nor post the same title.
- **Disabling an admin leaves their invitations open.** One invited a second address as an admin, and was then disabled. The link still worked, and gave an admin's account.
- **A draw can be brought forward with no mail.** Before anyone had volunteered, I moved one from a week away to two minutes away. The call gives no date, so whoever had read the page and meant to come back would miss it.
- **The first review's bug 3 may not need a domain with an accent.** With no roll, ann@example.com joined again as ann@ｅxample.com and ann@exａmple.com, which have full-width letters. The relay was given those as they were written, so they reach her only if it maps them to example.com, as IDNA does. My relay didn't test that.
- **The first review's bug 2 also happens if the last column has a name.** Under `email,group,buildings,note`, the line `ann@example.com,student,Library,Pool` lost the Pool and her ticket. That's a valid file, and the preview doesn't say who is changed, or how.
- **Two stray quotes hide the people between them.** With `"new` in one row's note and `27"` two rows down, a roll of three loaded as one person. That's valid CSV too.
- **One Windows-1252 byte changes how a whole UTF-8 roll is read,** even if it has a byte-order mark. After I appended a row for René in that encoding, zoë@example.com was loaded as zoÃ«@example.com.
