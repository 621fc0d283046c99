// A mailbox gets one account, so that its owner can't take several seats.
import error
import unicode
import server/members { Member, Members }

// Two addresses have the same key if they differ only in case, or from the first + up to the @.
pub fn key(address: Str) -> Text {
  (local, domain) = address.cut('@')
  unicode.fold_simple("{local.cut('+').0}@{domain else panic("an address has an @")}")
}

pub fn is_same_address(a: Str, b: Str) -> Bool { unicode.fold_simple(a) == unicode.fold_simple(b) }

// Returns the accounts at this address's mailbox, including any that are disabled or invited.
pub fn accounts_at(everyone: Members, address: Str) -> List<Member> {
  mailbox = key(address)
  everyone.list().items.filter(member => key(member.name) == mailbox)
}

// The same for every mailbox that has an account.
pub fn all_accounts(everyone: Members) -> Map<Text, List<Member>> {
  var accounts = Map<Text, List<Member>>()
  for member in everyone.list().items { accounts.get_or_insert(key(member.name), []).push(member) }
  accounts
}

pub fn shared_with(everyone: Members, member: Member) -> List<Member> {
  accounts_at(everyone, member.name).filter(other => other.id != member.id)
}

// The next two are for the change that adds an account. They refuse it just as Stet refuses an
// address that's in use.
pub fn check_inviting(everyone: Members, invitee: Member) {
  if not shared_with(everyone, invitee).is_empty() {
    fail error.conflict("That name or email address already has an account.", code: "taken")
  }
}

pub fn check_joining(everyone: Members, newcomer: Member) {
  holder = shared_with(everyone, newcomer).first() else return
  if not holder.invited {
    fail error.bad_request(
      "That email address already has an account. If it's yours, sign in.",
      code: "taken",
    )
  }

  if holder.disabled { fail error.forbidden("That account has been disabled.") }
  fail error.bad_request(
    "You've already been invited. To choose a password, open the link in your invitation. If that's lost or has expired, ask to be invited again.",
    code: "invited",
  )
}
