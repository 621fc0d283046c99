// Joining, signing in, and a user's own account.
import error
import server/backend { Password, Session, User }
import server/members { Member, Members }
import ./access
import ./account_mail
import ./directory
import ./email_fields
import ./matching
import ./state { database, State }

pub type UserName = state.UserName

pub fn name_of(db: State, user_id: Str) -> Text { db.names.get(user_id) else "" }

pub data Me { name: Text, is_manager: Bool, is_admin: Bool }

// Returns none for a visitor.
export query me(user: User?, db: State) -> Me? by anyone {
  member = try user
  Me {
    name: name_of(db, member.id),
    is_manager: access.is_manager(member),
    is_admin: access.is_admin(member),
  }
}

// The page calls this twice: the first call mails a code, and the second brings it. Without that, a
// stranger could take someone's address, and be given their records by an admin who goes by it. The
// function that's passed last runs in the transaction that adds the user. It can refuse them or
// save rows.
export mutation join(
  edit session: Session,
  name: UserName,
  email: Text,
  password: Password,
  code: Text?,
) by anyone {
  safe to repeat

  account_mail.check_can_send()
  address = email_fields.address_to_mail(email)
  backend.sign_up_with_code(edit session, address, password, code, database, (draft, user) => {
    member = user.to_member()
    check_mailbox_free(draft.tx.members, member)
    draft.state.names.insert(user.id, name)
    matching.fill_line(edit draft.state, member.name, [copy member])
  })
}

// A mailbox that has an account is refused in the words that Stet has for an address in use.
fn check_mailbox_free(everyone: Members, newcomer: Member) {
  holder = directory.shared_with(everyone, newcomer).first() else return
  if not holder.invited {
    fail error.bad_request(
      "That email address already has an account. If it's yours, sign in.",
      code: "taken",
    )
  }

  if holder.disabled { fail error.forbidden("That account has been disabled.") }
  fail error.bad_request(
    "You've already been invited. To choose a password, open the link in your invitation. If that's lost or has expired, ask to be invited again.",
    code: "invited",
  )
}

export mutation sign_in(edit session: Session, email: Text, password: Password) by anyone {
  safe to repeat

  name = directory.sign_in_name(database.members(), email_fields.address_to_sign_in(email))
  backend.sign_in(edit session, name, password, database)
}

export mutation change_password(
  edit session: Session,
  user: User,
  old_password: Password,
  new_password: Password,
) {
  backend.change_password(edit session, user, old_password, new_password, database, (_, _) => {})
}
