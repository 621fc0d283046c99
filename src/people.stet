// What admins do to other people's accounts. They can also demote or disable each other. Nobody can
// change their own, so an admin is always left. An export that takes `Staff` is only for admins.
// One who has a question under way can only list people.
//
// Nothing here sets a password or an address, since whoever can do that can sign in as anyone, and
// read what's private to them. People choose their own passwords, by a link that's mailed to them.
import calls
import error
import server/backend { After, Staff, Tx }
import server/members { Member, Members }
import server/password_reset
import ../share/groups { Group }
import ./access
import ./account
import ./account { UserName }
import ./account_mail
import ./admin_changes
import ./directory
import ./email_fields
import ./matching
import ./roles
import ./roles { Role }
import ./state { database, State }

// If the role went to whoever joined first, a stranger could take over a new server. If no admin
// can sign in, a new ADMIN_EMAIL adds another, who can then disable the old ones.
pub fn add_first_admin() {
  members.add_admin_from_env_with(
    "ADMIN_EMAIL",
    "ADMIN_PASSWORD",
    database,
    Role.admin.rank(),
    (draft, admin) => {
      draft.state.names.insert(admin.id, "Admin")
      matching.rematch_for_new_admin(edit draft.state, edit draft.tx, admin.name)
    },
  )
}

pub data Person {
  key id: Text,
  name: Text,
  email: Text,
  role: Role,
  group: Group?,
  is_on_roll: Bool?,  // none until there's a roll
  is_invited: Bool,
  is_disabled: Bool,
  may_change: Bool,
}

export query list(staff: Staff) -> List<Person> {
  db = database.state()
  database.members().list().items.map(member => {
    group = db.group_of(member.id)  // With a roll, just those who are on it have one.
    Person {
      id: member.id,
      name: account.name_of(db, member.id),
      email: member.name,
      role: roles.with_rank(member.role),
      group,
      is_on_roll: if db.has_roll() { group is not none } else { none },
      is_invited: member.invited,
      is_disabled: member.disabled,
      may_change: member.id != staff.id,
    }
  })
}

// Adds a member, and mails them a link. Until they've used it, inviting them again sends a new one.
// Checking the mail settings needs a port, which a transaction can't use. So this returns `After`,
// and Invitation's `save` is the transaction.
export mutation invite(_: Staff, name: UserName, email: Text, role: Role) -> After<Invitation, ()> {
  account_mail.check_can_send()
  After(Invitation { name, email: email_fields.address_to_mail(email), role })
}

data Invitation { name: UserName, email: Text, role: Role }

Invitation is backend.Change {
  fn save(self, staff: Staff, edit db: State, edit tx: Tx) {
    permission = access.over_accounts(db, tx, staff)
    address = directory.as_saved(tx.members, @email) else @email
    member = password_reset.invite(edit tx, address, permission, database)

    // Inviting someone again adds no account.
    if not db.names.has(member.id) {
      check_mailbox_free(tx.members, member)
      matching.fill_line(edit db, member.name, [copy member])
    }

    members.set_role(edit tx, member.id, @role.rank(), permission, database)
    db.names.put(member.id, @name)
  }
}

// A mailbox that has an account is refused in the words that Stet has for an address in use.
fn check_mailbox_free(everyone: Members, invitee: Member) {
  if not directory.shared_with(everyone, invitee).is_empty() {
    fail error.conflict("That name or email address already has an account.", code: "taken")
  }
}

// Removes someone who hasn't accepted, which ends their link and frees their address.
export mutation withdraw(staff: Staff, edit db: State, edit tx: Tx, id: Text) {
  permission = access.over_accounts(db, tx, staff)
  invitee = tx.members.get(id)
  members.withdraw_invitation(edit tx, id, permission, database)
  db.names.remove(id)
  db.groups.remove(id)
  matching.remove_invitee(edit db, id)
  if invitee is some(gone) {
    matching.fill_line(edit db, gone.name, directory.accounts_at(tx.members, gone.name))
  }
}

export mutation set_role(staff: Staff, edit db: State, edit tx: Tx, id: Text, role: Role) {
  permission = access.over_accounts(db, tx, staff)
  members.set_role(edit tx, id, role.rank(), permission, database)
  if role is not :member { admin_changes.drop_open_tickets(edit db, edit tx, id) }
}

export mutation set_group(staff: Staff, edit db: State, edit tx: Tx, id: Text, group: Group) {
  _ = access.over_accounts(db, tx, staff)
  access.check_no_roll(db)
  if not db.names.has(id) { fail calls.not_found("That account is gone.") }
  db.groups.put(id, group)
  admin_changes.regroup_open_tickets(edit db, edit tx, id, group)
}

// For someone who has left. They're signed out and can't sign in, and they leave any draw to come.
export mutation set_disabled(
  staff: Staff,
  edit db: State,
  edit tx: Tx,
  id: Text,
  is_disabled: Bool,
) {
  permission = access.over_accounts(db, tx, staff)
  if is_disabled {
    members.disable(edit tx, id, permission, database)
    admin_changes.drop_open_tickets(edit db, edit tx, id)
    admin_changes.record_shut_out(edit db, id, tx.now)
  } else {
    was_disabled = tx.members.get(id)?.disabled == true
    members.enable(edit tx, id, permission, database)
    if was_disabled { admin_changes.mail_open_invitations(db, edit tx, id) }
  }
}
