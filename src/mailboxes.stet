// A mailbox gets one account, so that its owner can't take several seats.
import error
import unicode
import server/members { Member, Members }

// Two addresses have the same key if they differ only in case, or from the first + up to the @.
pub fn key(address: Str) -> Text {
  (local, domain) = address.cut('@')
  unicode.fold_simple("{local.cut('+').0}@{domain else panic("an address has an @")}")
}

// Returns the other accounts at this one's mailbox, including any that are disabled or invited.
pub fn shared_with(everyone: Members, member: Member) -> List<Member> {
  mailbox = key(member.name)
  everyone.list().items.filter(other => other.id != member.id and key(other.name) == mailbox)
}

// The next two are for the change that adds an account. They refuse it just as Stet refuses an
// address that's in use.
pub fn check_inviting(everyone: Members, invitee: Member) {
  if not shared_with(everyone, invitee).is_empty() {
    fail error.conflict("That name or email address already has an account.", code: "taken")
  }
}

pub fn check_joining(everyone: Members, newcomer: Member) {
  holder = shared_with(everyone, newcomer).first() else return
  if not holder.invited {
    fail error.bad_request(
      "That email address already has an account. If it's yours, sign in.",
      code: "taken",
    )
  }

  if holder.disabled { fail error.forbidden("That account has been disabled.") }
  fail error.bad_request(
    "You've already been invited. To choose a password, open the link in your invitation. If that's lost or has expired, ask to be invited again.",
    code: "invited",
  )
}
