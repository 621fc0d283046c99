// Reads what's typed in the four forms that take an email address.
import calls
import unicode
import server/account as server_account
import ./mailboxes

// For joining, inviting someone, and asking for a link to reset a password.
pub fn address_to_mail(typed: Str) -> Text { read(typed, mailboxes.is_address) }

// This asks less, since ADMIN_EMAIL may be an address that can't be mailed.
pub fn address_to_sign_in(typed: Str) -> Text { read(typed, server_account.is_email) }

fn read(typed: Str, is_valid: fn(Str) -> Bool) -> Text {
  address = unicode.trim(typed)  // A phone's keyboard may add a space.
  if not is_valid(address) {
    fail calls.invalid("That isn't a valid email address.", field: "email")
  }

  address
}
