// Proves that no reply gives away anything about the order of a draw that's still to come, not even
// a place in line. Nothing calls this code.
import calls
import error
import server/backend { Now, Staff, User }
import server/private_rows { Private }
import ./account
import ./buildings
import ./draws
import ./manage
import ./parts
import ./profile
import ./questions
import ./roll
import ./room
import ./state { State }

// Every query that's given the saved data, apart from the admins'. Add a field for each new one.
data Replies {
  me: Outcome<account.Me?>,
  buildings: Outcome<List<buildings.Building>>,
  record: Outcome<draws.Record>,
  part: Outcome<parts.OwnPart>,
  parts: Outcome<Map<Text, parts.Part>>,
  report: Outcome<questions.Report>,
  namesakes: Outcome<List<questions.Namesake>>,
  current: Outcome<List<questions.Report>>,
  recently_ended: Outcome<List<questions.Report>>,
  archive: Outcome<List<questions.Ending>>,
  room: Outcome<room.Room?>,
  choices: Outcome<List<buildings.Building>>,
  editable: Outcome<manage.Editable>,
  profile: Outcome<profile.Profile>,
}

// `caller` may be a visitor. `member` asks the queries that need someone to be signed in.
fn replies_to(db: State, caller: User?, member: User, now: Now, id: Text) -> Replies {
  Replies {
    me: outcome(() => account.me(caller, db)),
    buildings: outcome(() => buildings.list(caller, db)),
    record: outcome(() => draws.record(caller, db, id)),
    part: outcome(() => parts.in_question(caller, db, id)),
    parts: outcome(() => parts.in_current(caller, db)),
    report: outcome(() => questions.get(caller, db, id)),
    namesakes: outcome(() => questions.namesakes(caller, db, id)),
    current: outcome(() => questions.current(caller, db)),
    recently_ended: outcome(() => questions.recently_ended(caller, db)),
    archive: outcome(() => questions.archive(caller, db)),
    room: outcome(() => room.get(caller, db, id)),
    choices: outcome(() => manage.buildings_to_choose(member, db)),
    editable: outcome(() => manage.to_edit(member, db, now, id)),
    profile: outcome(() => profile.mine(member, db)),
  }
}

fn replies_to_admin(db: State, admin: Staff) -> (Outcome<Int>, Outcome<Text>) {
  (outcome(() => roll.size(admin, db)), outcome(() => roll.download(admin, db)))
}

// Whoever asks, and whatever they ask about, another seed would get them the same answers and the
// same refusals. A draw saves its own copy of the seed, which is the one that's then shown.
pub fn seed_changes_no_reply(
  edit db: State,
  caller: User?,
  member: User,
  admin: Staff,
  now: Now,
  asked_id: Text,
  id: Str,
  other_seed: Text,
) -> ProofOnly<Bool> fails nothing {
  claim result

  before = (replies_to(db, caller, member, now, asked_id), replies_to_admin(db, admin))
  db.seeds.put(id, Private(id, other_seed))
  after = (replies_to(db, caller, member, now, asked_id), replies_to_admin(db, admin))
  proof_only(identical(before, after))
}

type Outcome<T> = replied(T) | refused(calls.CallError) | failed(error.Error)

fn outcome<T>(ask: fn() -> T fails calls.CallError | error.Error) -> Outcome<T> {
  reply = ask() catch failure {
    return match failure {
      calls.CallError(refusal) => :refused(refusal)
      error.Error(cause) => :failed(cause)
    }
  }

  :replied(reply)
}
