// What's an address, and which addresses are one mailbox. A mailbox gets one account, so that its
// owner can't take several seats.
import smtp
import unicode
import server/account as server_account
import ./domains

// The roll and the forms share this test, so that whoever is listed can join and be mailed.
pub fn is_address(text: Str) -> Bool {
  server_account.is_email(text) and smtp.Address.parse_international(text) is not none
}

// Two addresses have the same key if they differ only in spelling, or from the first + up to the @.
pub fn key(address: Str) -> Text { "{local_key(address)}@{normal_domain(address)}" }

pub fn is_same_address(a: Str, b: Str) -> Bool { normal_address(a) == normal_address(b) }

// The same for every spelling of an address. Unlike a mailbox, it keeps the + part.
pub fn normal_address(address: Str) -> Text {
  "{caseless(address.cut('@').0)}@{normal_domain(address)}"
}

// What a key has before its @.
pub fn local_key(address: Str) -> Text { caseless(address.cut('@').0.cut('+').0) }

// This is the accented form, since only that shows that σ and ς are one letter. NFKC turns
// full-width letters into plain ones, as IDNA does.
fn normal_domain(address: Str) -> Text {
  domain = address.cut('@').1 else panic("an address has an @")
  caseless(domains.accented(unicode.nfkc(domain)))
}

// This ignores how accents are encoded too.
fn caseless(text: Str) -> Text {
  if text.is_ascii() { return text.lower_ascii() }
  unicode.nfc(unicode.fold_simple(unicode.nfd(text)))
}
