// A mailbox gets one account, so that its owner can't take several seats.
import unicode
import server/members { Member, Members }

// Two addresses have the same key if they differ only in case, or from the first + up to the @.
fn key(address: Str) -> Text {
  (local, domain) = address.cut('@')
  unicode.fold_simple("{local.cut('+').0}@{domain else panic("a member's name is an address")}")
}

// Returns the other accounts at this one's mailbox, including any that are disabled or invited.
pub fn shared_with(everyone: Members, member: Member) -> List<Member> {
  mailbox = key(member.name)
  everyone.list().items.filter(other => other.id != member.id and key(other.name) == mailbox)
}
