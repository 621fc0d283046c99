// Which account each line of the roll stands for.
import server/members { Member }
import server/saved_state { Tx }
import ./access
import ./admin_changes
import ./directory
import ./mailboxes
import ./roll_file { Entry }
import ./state { RollLine, State }

// Returns the id of the account that's on the roll, among all those at this entry's mailbox.
pub fn holder(entry: Entry, accounts: [Member]) -> Text? {
  if accounts is [only] { return copy only.id }
  directory.owner_of(entry.address, accounts)?.id
}

// Matches this mailbox's line, unless it has an account already. Joining, inviting and deleting an
// invitation call this, with all the accounts now at that mailbox.
pub fn fill_line(edit db: State, address: Str, accounts: [Member]) {
  (line_key, line) = db.line_at(mailboxes.key(address)) else return
  if line.member_id is not none { return }
  db.roll.put(line_key, RollLine { ..line, member_id: holder(line.entry, accounts) })
}

pub fn remove_invitee(edit db: State, member_id: Str) {
  if not db.tickets.all_with_key(it => it.member, member_id).keys().is_empty() {
    panic("an invitee has no tickets")
  }

  vacate_line(edit db, member_id)
}

// ADMIN_EMAIL may come to share a volunteer's mailbox, which can take them off the roll.
pub fn rematch_for_new_admin(edit db: State, edit tx: Tx, address: Str) {
  if not db.has_roll() { return }
  if not access.is_admin_with_no_question(db, tx) { panic("a new admin has posted nothing") }
  accounts = directory.accounts_at(tx.members, address)
  for account in accounts { vacate_line(edit db, account.id) }
  fill_line(edit db, address, accounts)
  admin_changes.follow_roll(edit db, edit tx)
}

fn vacate_line(edit db: State, member_id: Str) {
  (line_key, line) = db.roll.find(it => it.member, member_id) else return
  db.roll.put(line_key, RollLine { ..line, member_id: none })
}
