// Joining, signing in, and a user's own account.
import calls
import server/backend { Password, Session, User }
import ./access
import ./account_mail
import ./mailboxes
import ./matching
import ./state { database, State }

pub type UserName = state.UserName

pub fn name_of(db: State, user_id: Str) -> Text { db.names.get(user_id) else "" }

pub data Me { name: Text, is_manager: Bool, is_admin: Bool }

// Returns none for a visitor.
export query me(user: User?, db: State) -> Me? by anyone {
  member = try user
  Me {
    name: name_of(db, member.id),
    is_manager: access.is_manager(member),
    is_admin: access.is_admin(member),
  }
}

// The page calls this twice: the first call mails a code, and the second brings it. Without that, a
// stranger could take someone's address, and be given their records by an admin who goes by it. The
// function that's passed last runs in the transaction that adds the user. It can refuse them or
// save rows.
export mutation join(
  edit session: Session,
  name: UserName,
  email: Text,
  password: Password,
  code: Text?,
) by anyone {
  safe to repeat

  account_mail.check_can_send()
  address = mailboxes.read_address(email)
  backend.sign_up_with_code(edit session, address, password, code, database, (draft, user) => {
    member = user.to_member()
    mailboxes.check_joining(draft.tx.members, member)
    draft.state.names.insert(user.id, name)
    matching.fill_line(edit draft.state, member.name, [copy member])
  })
}

export mutation sign_in(edit session: Session, email: Text, password: Password) by anyone {
  safe to repeat

  name = mailboxes.sign_in_name(database.members(), email)
  backend.sign_in(edit session, name, password, database)
}

export mutation change_password(
  edit session: Session,
  user: User,
  old_password: Password,
  new_password: Password,
) {
  backend.change_password(edit session, user, old_password, new_password, database, (_, _) => {})
}
