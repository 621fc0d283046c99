// The server's routes.
import server/backend
import server/http
import server/jobs
import ./account
import ./account_mail
import ./buildings
import ./draws
import ./manage
import ./notices
import ./parts
import ./people
import ./proceedings
import ./profile
import ./questions
import ./reset
import ./roll
import ./room
import ./seats
import ./state { database }
import ./volunteering
import ./votes

// To keep one user from filling the server, add `calls_per_tenant` (`stet doc OVERLOAD`).
pub fn config() -> http.Config {
  http.Config {
    logged_params: ["id"],  // The log shows each mutation's id, so it mustn't be a secret.
  }
}

// The usual limits would refuse a full roll that lists everyone for a hundred buildings.
const roll_options = http.Options { memory: 2 << 30, cpu: 60s }

// A file's add_routes serves its queries and mutations.
pub fn add(edit router: backend.Router) {
  account.add_routes(edit router)
  buildings.add_routes(edit router)
  draws.add_routes(edit router)
  manage.add_routes(edit router)
  parts.add_routes(edit router)
  people.add_routes(edit router)
  profile.add_routes(edit router)
  questions.add_routes(edit router)
  reset.add_routes(edit router)
  router.with(roll_options, group => roll.add_routes(edit group))
  room.add_routes(edit router)
  seats.add_routes(edit router)
  volunteering.add_routes(edit router)
  votes.add_routes(edit router)
  backend.add_sign_out(edit router, database)
  router.background(
    () => jobs.when_due(database, db => db.questions.times(it => it.due), proceedings.advance)
  )
  router.background(() => notices.send_all())
  router.background(() => account_mail.send_codes(database))
  router.background(() => account_mail.send_links(database))
}

// Says who sent each request.
pub fn identify(request: backend.Credentials) -> backend.Identity {
  backend.identify(request, database.members())
}
