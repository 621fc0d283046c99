// Finds accounts by their address or their mailbox, however those are spelled.
import unicode
import server/members { Member, Members }
import ./mailboxes

// Returns the account that has this address in any spelling. If several do, it's the one that has
// this spelling.
pub fn owner_of(address: Str, accounts: [Member]) -> Member? {
  owners = accounts.filter(member => mailboxes.is_same_address(member.name, address))
  spelling = unicode.nfc(address)
  owners.first_where(member => unicode.equals_no_case(unicode.nfc(member.name), spelling))
    else owners.first()
}

// Stet finds an account by the form of the domain that it was saved with, so this returns that.
pub fn as_saved(everyone: Members, address: Str) -> Text? {
  owner_of(address, accounts_at(everyone, address))?.name
}

// The name to sign in with, or to reset the password of. Stet limits the tries at each name, so an
// address has one name even if it has no account, or those limits would tell that it hasn't.
pub fn sign_in_name(everyone: Members, address: Str) -> Text {
  as_saved(everyone, address) else mailboxes.normal_address(address)
}

// Returns the accounts at this address's mailbox, including any that are disabled or invited.
pub fn accounts_at(everyone: Members, address: Str) -> List<Member> {
  // Each sign-in calls this, and a domain is the slow part of a key.
  (mailbox, local) = (mailboxes.key(address), mailboxes.local_key(address))
  everyone.list().items.filter(
    member => mailboxes.local_key(member.name) == local and mailboxes.key(member.name) == mailbox
  )
}

// The same for every mailbox that has an account.
pub fn all_accounts(everyone: Members) -> Map<Text, List<Member>> {
  var accounts = Map<Text, List<Member>>()
  for member in everyone.list().items {
    accounts.get_or_insert(mailboxes.key(member.name), []).push(member)
  }

  accounts
}

pub fn shared_with(everyone: Members, member: Member) -> List<Member> {
  accounts_at(everyone, member.name).filter(other => other.id != member.id)
}
