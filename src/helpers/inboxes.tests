// How scenes read the mail that the server has sent.
import smtp
import server/scenarios { Checkpoint, becomes_true, last_as_reply, wait }

// These are written out apart from notices.stet, so that a slip there is noticed.
pub const call_subject = "A panel needs volunteers"
pub const drawn_subject = "You've been drawn for a panel"
pub const finished_subject = "A panel has finished"
pub const withdrawn_subject = "A question has been withdrawn"
pub const postponed_subject = "A question has been postponed"
pub const removed_subject = "Your ticket has been taken out of a draw"
pub const moved_subject = "Your ticket has been moved to another group"

// The subjects of the mail that someone has been sent.
pub fn subjects(name: Str, since: Checkpoint) -> List<Text> {
  wait(30s)
  since.outgoing_calls("MAIL {name}@example.com").map(call => call.header("subject"))
}

pub fn mailed_code(name: Str, since: Checkpoint) -> Text { code_at("{name}@example.com", since) }

// Returns the code in the newest mail to them, which starts with that or with a link that ends in
// it.
pub fn code_at(address: Str, since: Checkpoint) -> Text {
  expect becomes_true(20s, () => not mails_to(address, since).is_empty())
  line = copy last_as_reply(mails_to(address, since)).body.lines()[0]
  Text(line.cut('#').1 else line)
}

// A domain is given to the relay in ASCII, if that makes the whole address so.
fn mails_to(address: Str, since: Checkpoint) -> List<scenarios.OutgoingCall> {
  recipient = smtp.Address.parse_international(address) else panic("that isn't an address")
  to_them = "MAIL {recipient.with_ascii_domain().smtp_text()}".lower_ascii()
  since.outgoing_calls("MAIL").filter(it => it.text.lower_ascii().starts_with(to_them))
}
