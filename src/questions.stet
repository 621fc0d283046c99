// What anyone can read about the questions, whether or not they're signed in.
import fields
import server/backend { User }
import ../share/groups { Group }
import ../share/terms { Terms }
import ./access
import ./account
import ./likeness
import ./question { Headcount, Question, Stage }
import ./state { State }
import ./votes
import ./votes { Verdict }

// How one group stands in a question. Its seats are `seated`, `invited` or `empty`. `passed` counts
// the people who declined or didn't answer.
pub data Makeup {
  key group: Group,
  seats: Int,
  volunteers: Int,
  seated: Int,
  invited: Int,
  empty: Int,
  passed: Int,
}

pub data Report {
  key id: Text,
  terms: Terms,
  building: Text,
  manager: Text,
  posted_at: Moment,
  stage: Stage,
  makeup: List<Makeup>,
  tickets_removed: Int,
  tickets_moved: Int,
  shut_out: Int?,       // none until the panel has finished
  on_roll: Headcount?,  // none if its volunteers state their own group
  roll_loads: Int,
  votes_cast: Int,
  verdict: Verdict?,
  may_edit: Bool,
}

export query get(user: User?, db: State, id: Text) -> Report by anyone {
  // The decision that's sent is this question's, counted over all of its options.
  claim if succeeds {
    db.questions.row(id) is some(saved)
      and result.verdict == votes.verdict(db, id, saved.terms.options.size)
  }

  // Whoever asks is told what admins have done to its tickets, and in the end to its panel.
  claim if succeeds {
    db.questions.row(id) is some(saved)
      and result.tickets_removed == saved.tickets_removed
      and result.tickets_moved == saved.tickets_moved
      and (result.shut_out is not none) == (saved.stage is :finished(_))
      and if result.shut_out is some(count) { count == saved.shut_out_ids.size }
  }

  // They're told what the question has saved about the roll, and not what a later one says.
  claim if succeeds {
    db.questions.row(id) is some(saved)
      and result.on_roll == saved.on_roll
      and result.roll_loads == saved.roll_loads
  }

  report(db, user, id, access.question(db, id))
}

pub data Namesake { key id: Text, posted_at: Moment, stage: Stage }

// The other questions that have this one's building and title, oldest first.
export query namesakes(_user: User?, db: State, id: Text) -> List<Namesake> by anyone {
  terms = access.question(db, id).terms
  topic = likeness.topic(terms)
  var found = List<Namesake>()
  for row in db.questions.all_with_key(it => it.building, terms.building_id) {
    other = row.value()
    if row.key() != id and likeness.topic(other.terms) == topic {
      found.push(Namesake { id: row.key(), posted_at: other.posted_at, stage: other.stage })
    }
  }

  found
}

// The questions that are taking volunteers or have a panel sitting, newest first.
export query current(user: User?, db: State) -> List<Report> by anyone {
  db.questions
    .all_by(it => it.current)
    .reversed()
    .map(row => report(db, user, row.key(), row.value()))
}

export query recently_ended(user: User?, db: State) -> List<Report> by anyone {
  newest = db.questions.all_by(it => it.ended).reversed().limit(4)
  newest.map(row => report(db, user, row.key(), row.value()))
}

// A question that has ended, in one line.
pub data Ending {
  id: Text,
  title: Text,
  building: Text,
  result: Text,
  votes: Int,
  seats: Int,
  ended_at: Moment,
}

pub Ending is fields.Fields  // for the page's table

export query archive(_user: User?, db: State) -> List<Ending> by anyone {
  db.questions.all_by(it => it.ended).map(row => ending(db, row.key(), row.value()))
}

fn ending(db: State, id: Str, saved: Question) -> Ending {
  Ending {
    id,
    title: saved.terms.title,
    building: db.building_of(saved),
    result: match votes.verdict(db, id, saved.terms.options.size)?.outcome {
      some(:chosen(option)) => saved.terms.options[option].title
      some(:tied(_)) => "Tied"
      some(:no_votes) => "Nobody voted"
      none => "Withdrawn"
    },
    votes: db.ballots.count_under(id),
    seats: saved.terms.seats.total(),
    ended_at: saved.ended_at() else panic("only a question that has ended is in that index"),
  }
}

fn report(db: State, user: User?, id: Str, saved: Question) -> Report {
  // Any sooner, and an admin could find out who is on the panel by disabling people one at a time.
  claim if result.shut_out is not none { saved.stage is :finished(_) }

  Report {
    id,
    terms: saved.terms,
    building: db.building_of(saved),
    manager: account.name_of(db, saved.manager_id),
    posted_at: saved.posted_at,
    stage: saved.stage,
    makeup: Group.all.map(group => makeup_of(db, id, saved, group)),
    tickets_removed: saved.tickets_removed,
    tickets_moved: saved.tickets_moved,
    shut_out: if saved.stage is :finished(_) { saved.shut_out_ids.size } else { none },
    on_roll: saved.on_roll,
    roll_loads: saved.roll_loads,
    votes_cast: db.ballots.count_under(id),
    verdict: votes.verdict(db, id, saved.terms.options.size),
    may_edit: saved.stage is :volunteering and user is some(member) and access.owns(member, saved),
  }
}

fn makeup_of(db: State, id: Str, saved: Question, group: Group) -> Makeup {
  (panel, seats) = (saved.panel, saved.terms.seats.for_group(group))
  Makeup {
    group,
    seats,
    volunteers: db.tickets.count_by(it => it.group, (id, group.name)),
    seated: panel.count_with(group, :seated),
    invited: panel.count_with(group, :invited),
    empty: seats - panel.seats_held(group),
    passed: panel.count_with(group, :declined) + panel.count_with(group, :lapsed),
  }
}
