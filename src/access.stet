// Who may see and do what. Queries and mutations ask these functions, and don't test the user
// themselves.
import calls
import server/backend { User }
import ./question { Question }
import ./roles { Role }
import ./state { State }

pub fn is_manager(user: User) -> Bool { user.role >= Role.manager.rank() }
pub fn is_admin(user: User) -> Bool { user.role >= Role.admin.rank() }

pub fn check_manager(user: User) {
  if not is_manager(user) {
    fail calls.forbidden("Only a facilities manager can do that.")
  }
}

// Anyone may know of any question. Its panel has members' ids, which mustn't be sent on.
pub fn question(db: State, id: Str) -> Question {
  db.questions.get(id) else fail calls.not_found("There's no such question.")
}

pub fn owns(user: User, saved: Question) -> Bool {
  is_manager(user) and saved.manager_id == user.id
}

pub fn own_question(db: State, user: User, id: Str) -> Question {
  check_manager(user)
  saved = question(db, id)
  if not owns(user, saved) {
    fail calls.forbidden("Only the manager who posted this question can change it.")
  }

  saved
}
