// What's true of all the saved rows at once. rules.stet proves that every change keeps it true, and
// tests it of the rows that an earlier release saved.
import server/private_rows
import ../share/lottery
import ./conditions
import ./state { State }

pub spec fn holds(db: State) -> Bool {
  tickets_are_issued(db) and numbers_differ(db) and seeds_are_sealed(db) and voters_are_seated(db)
}

pub proof fn holds_of_a_new_server() { claim holds(State {}) }

// This reads every row, so it's only for a release's first start, or a server with no questions.
pub fn check_all(db: State) -> Bool {
  claim if result { holds(db) }

  check_issued(db) and check_numbers(db) and check_seeds(db) and check_voters(db)
}

// A ticket is filed under its owner, who isn't the question's manager. It has been counted, so the
// question's options and seats are locked.
pub spec fn tickets_are_issued(db: State) -> Bool {
  every key: (Text, Text) {
    if db.tickets.row(key) is some(ticket) {
      db.questions.row(key.0) is some(saved)
        and ticket.member_id == key.1
        and saved.manager_id != key.1
        and 1 <= ticket.number <= saved.tickets_issued
    }
  }
}

fn check_issued(db: State) -> Bool {
  claim if result { tickets_are_issued(db) }

  db.tickets.all().to_list().all(((key, ticket)) => {
    saved = db.questions.get(key.0) else return false
    ticket.member_id == key.1
      and saved.manager_id != key.1
      and 1 <= ticket.number <= saved.tickets_issued
  })
}

// No two tickets in one draw have the same number.
pub spec fn numbers_differ(db: State) -> Bool {
  every a: (Text, Text) {
    every b: (Text, Text) {
      if a.0 == b.0 and db.tickets.row(a) is some(first) and db.tickets.row(b) is some(second) {
        a == b or first.number != second.number
      }
    }
  }
}

fn check_numbers(db: State) -> Bool {
  claim if result { numbers_differ(db) }

  rows = db.tickets.all().to_list()
  holders = Map.of(rows, ((key, ticket)) => ((copy key.0, ticket.number), copy key.1))
  rows.all(((key, ticket)) => holders.get((key.0, ticket.number)) == key.1)
}

// Each question has a seed, and its seal is that seed's.
pub spec fn seeds_are_sealed(db: State) -> Bool {
  every id: Text {
    if db.questions.row(id) is some(saved) {
      db.seeds.row(id) is some(sealed)
        and sealed.read(private_rows.read_as(id)) is some(seed)
        and lottery.seal_of(seed) == saved.seal
    }
  }
}

fn check_seeds(db: State) -> Bool {
  claim if result { seeds_are_sealed(db) }

  db.questions.all().to_list().all(((id, saved)) => conditions.has_seed_for(db, id, saved.seal))
}

// Whoever has voted still has their seat, so no seat is passed on to vote a second time.
pub spec fn voters_are_seated(db: State) -> Bool {
  every key: (Text, Text) {
    if db.ballots.row(key) is some(sealed) {
      sealed.owner == key.1
        and db.questions.row(key.0) is some(saved)
        and any offer in saved.panel.offers {
          offer.member_id == key.1 and offer.standing is :seated
        }
    }
  }
}

fn check_voters(db: State) -> Bool {
  claim if result { voters_are_seated(db) }

  db.ballots.all().to_list().all(((key, sealed)) => {
    saved = db.questions.get(key.0) else return false
    sealed.owner == key.1 and saved.panel.offer_to(key.1)?.standing == :seated
  })
}
