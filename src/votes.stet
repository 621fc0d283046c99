// Voting, and the result that's published once a panel has finished.
import calls
import server/backend { Tx, User }
import server/private_rows { Private }
import ../share/terms { Reason }
import ./access
import ./proceedings
import ./state { State }
import ./tally
import ./tally { Ballot, Outcome }

// The options can't have changed since the voter saw them, since the first volunteer locks them.
export mutation cast(
  user: User,
  edit db: State,
  edit tx: Tx,
  id: Text,
  option: Int,
  reason: Reason,
) {
  saved = access.question(db, id)
  if db.ballots.has((id, user.id)) {
    fail calls.forbidden("You've already voted, and a vote is final.")
  }

  if access.held_seat(user, saved, tx.now).standing is not :seated {
    fail calls.forbidden("Accept your seat before you vote.")
  }

  if saved.terms.options.get(option) is none {
    fail calls.invalid("Choose one of the options.", field: "option")
  }

  db.ballots.insert((id, user.id), Private(user.id, Ballot { option, reason }))
  proceedings.settle(edit db, edit tx, id, saved)
}

// `reasons` has a list for each option, with one reason for each of its votes.
pub data Verdict { outcome: Outcome, reasons: List<List<Text>> }

// Returns none until the panel has finished.
pub fn verdict(db: State, id: Str, option_count: Size) -> Verdict? {
  // The result is the count of this question's saved ballots, and waits until its panel has
  // finished.
  claim match (result, access.published_ballots(db, id)) {
    (some(shown), some(ballots)) => shown.outcome == tally.outcome(option_count, ballots)
    (shown, ballots) => shown is none and ballots is none
  }

  ballots = try access.published_ballots(db, id)
  Verdict {
    outcome: tally.outcome(option_count, ballots),
    reasons: List.filled_by(option_count, option => reasons_for(ballots, option)),
  }
}

// They're sorted so that their order doesn't say who wrote them.
fn reasons_for(ballots: [Ballot], option: Int) -> List<Text> {
  ballots.filter(ballot => ballot.option == option).map(ballot => Text(ballot.reason)).sorted()
}
