// Mail that tells people when a question needs them or has ended, or their part in it has changed.
// A notice is queued in the change that causes it, so a crash can't lose it.
import error
import json { Json }
import smtp
import server/jobs
import server/mail
import server/saved_state { Tx }
import ../share/groups { Group }
import ./mail_settings
import ./question { Question }
import ./state { database, State }

pub type Occasion =
  | posted
  | drawn
  | ended
  | ticket_removed
  | ticket_moved
  | postponed
  | removed_by_roll
  | moved_by_roll

Occasion is Json { is_saved = true }

fn Occasion.is_about_ticket(self) -> Bool {
  self is :ticket_removed | :ticket_moved | :removed_by_roll | :moved_by_roll
}

// A call to someone on the roll is for their line, since they may join while it waits.
type Addressee = member(id: Text) | line(line_key: Text)
Addressee is Json

data Notice { occasion: Occasion, question_id: Text, to: Addressee }

Notice is Json {
  is_saved = true
  version = 2

  fn upgrade(take old: NoticeV1) -> Notice {
    to: Addressee = if old.mailbox is some(line_key) {
      :line(line_key)
    } else {
      :member(old.member_id)
    }

    Notice { occasion: old.occasion, question_id: old.question_id, to }
  }
}

// What an earlier release may have left waiting. Its `mailbox` is a line key.
data NoticeV1 { occasion: Occasion, question_id: Text, member_id: Text, mailbox: Text? = none }
NoticeV1 is Json

data Notices {}

Notices is jobs.Queue {
  name = "notices"
  Value = Notice
}

// Each occasion's mail takes turns with the others', so an invitation doesn't wait behind a
// mailing.
pub fn queue(edit tx: Tx, occasion: Occasion, question_id: Str, member_ids: [Text]) {
  for member_id in member_ids {
    Notices {}.add(edit tx, occasion.name, Notice { occasion, question_id, to: :member(member_id) })
  }
}

pub fn call_for_volunteers(db: State, edit tx: Tx, question_id: Str, building_id: Str) {
  if not db.has_roll() {
    user_ids = db.building_users.all().under(building_id).keys().map(key => copy key.1)
    return queue(edit tx, :posted, question_id, user_ids)
  }

  for group in Group.all {
    for line_key in db.roll.all_with_key(it => it.building, (building_id, group.name)).keys() {
      notice = Notice { occasion: :posted, question_id, to: :line(line_key) }
      Notices {}.add(edit tx, notice.occasion.name, notice)
    }
  }
}

pub fn volunteer_ids(db: State, question_id: Str) -> List<Text> {
  db.tickets.all().under(question_id).keys().map(key => copy key.1)
}

// Sends notices until the server stops. account_mail.stet logs what's wrong with the settings.
pub fn send_all() {
  mailer = mail_settings.mailer() catch _ { return }
  site_url = mail_settings.site_url() catch _ { return }

  // A relay's refusal may only mean a full mailbox or a sending limit, so it's tried again for as
  // long as the notice is worth sending.
  Notices {}.run_calls(
    database,
    :one_peer,
    job => send(mailer, site_url, job.value, waited: Clock.now() - job.added_at),
    options: jobs.Options { give_up: :not_ever },
  )
}

data Recipient { address: Text, has_account: Bool }

// Returns none if there's no longer anyone to tell.
fn recipient_of(notice: Notice) -> Recipient? {
  member_id = match notice.to {
    :member(id) => copy id
    :line(line_key) => {
      line = try database.state().follow_line(line_key)
      line.member_id else return Recipient { address: line.entry.address, has_account: false }
    }
  }

  member = try database.members().get(member_id)
  if member.disabled and not notice.occasion.is_about_ticket() { return none }
  Recipient { address: member.name, has_account: true }
}

fn send(mailer: mail_settings.Mailer, site_url: Href, notice: Notice, waited: Duration) {
  recipient = recipient_of(notice) else return
  saved = database.state().questions.get(notice.question_id) else return
  if not is_worth_sending(notice, saved, waited) { return }

  address = smtp.Address.parse_international(recipient.address)
    else fail jobs.give_up(error.other("bad address"))
  link: Href = "{site_url}/questions/{notice.question_id}"
  (headline, text) = wording(notice, saved)
  joining = if recipient.has_account { "" } else { "\n\n{how_to_join}" }
  message = smtp.Mail {
    sender: smtp.Mailbox { name: "Common Lot", address: mailer.sender },
    to: [smtp.Mailbox { name: "", address }],
    subject: headline,
    text: "{saved.terms.title}\n\n{text}{joining}\n\n{link}\n",
  }

  with mail.Transport = mailer.relay { jobs.require_sent(mail.try_send("", message)) }
}

const how_to_join = "You're on the campus's roll. To join, open the link, choose “Sign in to volunteer” and then “Create an account”, and give this email address. If that doesn't work, ask an admin."

// This keeps an address that's gone for good from being tried forever.
const longest_delay = 72h

// A notice may have waited through an outage. An invitation is sent for as long as it's open.
fn is_worth_sending(notice: Notice, saved: Question, waited: Duration) -> Bool {
  match notice.occasion {
    :posted => saved.stage is :volunteering
      and waited < longest_delay
      and uses_building(notice.to, saved.terms.building_id)
    :drawn => notice.to is :member(id) and saved.panel.offer_to(id)?.standing == :invited
    :ended | :ticket_removed | :ticket_moved | :postponed | :removed_by_roll | :moved_by_roll =>
      waited < longest_delay
  }
}

fn uses_building(addressee: Addressee, building_id: Str) -> Bool {
  db = database.state()
  match addressee {
    :member(id) => db.uses_building(id, building_id)
    :line(line_key) =>
      db.follow_line(line_key) is some(line) and line.entry.building_ids.has(building_id)
  }
}

// The server doesn't know the reader's time zone, so deadlines are left to the page.
fn wording(notice: Notice, saved: Question) -> (Text, Text) {
  match (notice.occasion, saved.stage) {
    (:posted, _) => (
      "A panel needs volunteers",
      "This is about a building that you use. Put your name in before the draw, and you may be one of those who decide.",
    )
    (:drawn, _) => (
      "You've been drawn for a panel",
      "Please accept or decline your seat soon. You have {saved.terms.reply_hours.with_noun("hour", "hours")} at most, and the page gives your deadline.",
    )
    (:ended, :withdrawn(_, reason)) =>
      ("A question has been withdrawn", "There will be no draw. The manager's reason: {reason}")
    (:ended, _) =>
      ("A panel has finished", "The result is now public, with any reasons that the panel gave.")
    (:ticket_removed, _) => (
      "Your ticket has been taken out of a draw",
      "An admin changed your group or your role, or disabled your account, and that removed your ticket. If you can still volunteer, you may do so again before the draw.",
    )
    (:ticket_moved, _) => (
      "Your ticket has been moved to another group",
      "An admin changed your group, so your ticket is now for that group's seats. It keeps its number.",
    )
    (:removed_by_roll, _) => (
      "Your ticket has been taken out of a draw",
      "Your ticket was checked against the campus's roll, which didn't list your account for this building in a group that has seats. If that's wrong, ask an admin. Once it's corrected, you may volunteer again before the draw.",
    )
    (:moved_by_roll, _) => (
      "Your ticket has been moved to another group",
      "An admin loaded a campus roll that lists you in another group, so your ticket is now for that group's seats. It keeps its number.",
    )
    (:postponed, _) => (
      "A question has been postponed",
      "Its manager has put off the draw, or the end of voting, or both. The page gives the new dates.",
    )
  }
}
