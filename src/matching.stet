// Which account each line of the roll stands for.
import server/members { Member }
import ./mailboxes
import ./roll_file { Entry }
import ./state { State }

// Returns the id of the account that's on the roll, among all those at this entry's mailbox.
pub fn holder(entry: Entry, accounts: [Member]) -> Text? {
  if accounts is [only] { return copy only.id }
  accounts.first_where(account => mailboxes.is_same_address(account.name, entry.address))?.id
}

// Any change that adds or removes an account calls this, with all those now at its mailbox.
pub fn rematch(edit db: State, address: Str, accounts: [Member]) {
  _ = db.roll.update(mailboxes.key(address), line => {
    line.member_id = holder(line.entry, accounts)
  })
}
