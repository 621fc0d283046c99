// Which account each line of the roll stands for.
import server/members { Member }
import server/saved_state { Tx }
import ./access
import ./mailboxes
import ./roll_file { Entry }
import ./state { RollLine, State }
import ./volunteering

// Returns the id of the account that's on the roll, among all those at this entry's mailbox.
pub fn holder(entry: Entry, accounts: [Member]) -> Text? {
  if accounts is [only] { return copy only.id }
  accounts.first_where(account => mailboxes.is_same_address(account.name, entry.address))?.id
}

// Joining, inviting and deleting an invitation call this, with all the accounts now at that
// mailbox.
pub fn rematch(edit db: State, address: Str, accounts: [Member]) {
  displaced = set_holder(edit db, address, accounts) else return
  if not db.tickets.all_with_key(it => it.member, displaced).keys().is_empty() {
    panic("only an invitee loses their line this way, and they have no tickets")
  }
}

// ADMIN_EMAIL may come to share a volunteer's mailbox, which can take them off the roll.
pub fn rematch_for_new_admin(edit db: State, edit tx: Tx, address: Str) {
  if not db.has_roll() { return }
  if not access.is_admin_with_no_question(db, tx) { panic("a new admin has posted nothing") }
  _ = set_holder(edit db, address, mailboxes.accounts_at(tx.members, address))
  volunteering.follow_roll(edit db, edit tx)
}

// Returns the account that has lost this mailbox's line, if any.
fn set_holder(edit db: State, address: Str, accounts: [Member]) -> Text? {
  mailbox = mailboxes.key(address)
  was = try db.roll.get(mailbox)
  member_id = holder(was.entry, accounts)
  if member_id == was.member_id { return none }
  db.roll.put(mailbox, RollLine { ..was, member_id })
  was.member_id
}
