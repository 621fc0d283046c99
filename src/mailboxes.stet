// A mailbox gets one account, so that its owner can't take several seats.
import calls
import error
import smtp
import unicode
import server/account as server_account
import server/members { Member, Members }
import ./domains

// The roll and the forms share this test, so that whoever is listed can join and be mailed.
pub fn is_address(text: Str) -> Bool {
  server_account.is_email(text) and smtp.Address.parse_international(text) is not none
}

// For what's typed in a form, where a phone's keyboard may add a space.
pub fn read_address(typed: Str) -> Text {
  address = unicode.trim(typed)
  if not is_address(address) { fail not_an_address() }
  address
}

fn not_an_address() -> calls.CallError {
  calls.invalid("That isn't a valid email address.", field: "email")
}

// Two addresses have the same key if they differ only in spelling, or from the first + up to the @.
pub fn key(address: Str) -> Text { "{untagged(address)}@{normal_domain(address)}" }

pub fn is_same_address(a: Str, b: Str) -> Bool { normal_address(a) == normal_address(b) }

fn normal_address(address: Str) -> Text {
  "{caseless(address.cut('@').0)}@{normal_domain(address)}"
}

fn untagged(address: Str) -> Text { caseless(address.cut('@').0.cut('+').0) }

// This is the accented form, since only that shows that σ and ς are one letter. NFKC turns
// full-width letters into plain ones, as IDNA does.
fn normal_domain(address: Str) -> Text {
  domain = address.cut('@').1 else panic("an address has an @")
  caseless(domains.accented(unicode.nfkc(domain)))
}

// This ignores how accents are encoded too.
fn caseless(text: Str) -> Text {
  if text.is_ascii() { return text.lower_ascii() }
  unicode.nfc(unicode.fold_simple(unicode.nfd(text)))
}

// Returns the account that has this address in any spelling. If several do, it's the one that has
// this spelling.
pub fn owner_of(address: Str, accounts: [Member]) -> Member? {
  owners = accounts.filter(member => is_same_address(member.name, address))
  spelling = unicode.nfc(address)
  owners.first_where(member => unicode.equals_no_case(unicode.nfc(member.name), spelling))
    else owners.first()
}

// Stet finds an account by the form of the domain that it was saved with, so this returns that.
pub fn as_saved(everyone: Members, address: Str) -> Text? {
  owner_of(address, accounts_at(everyone, address))?.name
}

// The name to sign in with, or to reset the password of. Stet limits the tries at each name, so an
// address has one name even if it has no account, or those limits would tell that it hasn't.
pub fn sign_in_name(everyone: Members, typed: Str) -> Text {
  // This asks less than `is_address`, since ADMIN_EMAIL may be one that can't be mailed.
  address = unicode.trim(typed)
  if not server_account.is_email(address) { fail not_an_address() }
  as_saved(everyone, address) else normal_address(address)
}

// Returns the accounts at this address's mailbox, including any that are disabled or invited.
pub fn accounts_at(everyone: Members, address: Str) -> List<Member> {
  // Each sign-in calls this, and a domain is the slow part of a key.
  (mailbox, user) = (key(address), untagged(address))
  everyone.list().items
    .filter(member => untagged(member.name) == user and key(member.name) == mailbox)
}

// The same for every mailbox that has an account.
pub fn all_accounts(everyone: Members) -> Map<Text, List<Member>> {
  var accounts = Map<Text, List<Member>>()
  for member in everyone.list().items { accounts.get_or_insert(key(member.name), []).push(member) }
  accounts
}

pub fn shared_with(everyone: Members, member: Member) -> List<Member> {
  accounts_at(everyone, member.name).filter(other => other.id != member.id)
}

// The next two are for the change that adds an account. They refuse it just as Stet refuses an
// address that's in use.
pub fn check_inviting(everyone: Members, invitee: Member) {
  if not shared_with(everyone, invitee).is_empty() {
    fail error.conflict("That name or email address already has an account.", code: "taken")
  }
}

pub fn check_joining(everyone: Members, newcomer: Member) {
  holder = shared_with(everyone, newcomer).first() else return
  if not holder.invited {
    fail error.bad_request(
      "That email address already has an account. If it's yours, sign in.",
      code: "taken",
    )
  }

  if holder.disabled { fail error.forbidden("That account has been disabled.") }
  fail error.bad_request(
    "You've already been invited. To choose a password, open the link in your invitation. If that's lost or has expired, ask to be invited again.",
    code: "invited",
  )
}
