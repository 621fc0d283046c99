// Counting a panel's votes.
import ../share/terms { Reason }

// `option` is a position in the question's options.
pub data Ballot { option: Int, reason: Reason }

pub type Outcome = chosen(option: Int) | tied(options: List<Int>) | no_votes

pub fn outcome(option_count: Size, ballots: [Ballot]) -> Outcome {
  // An option is chosen if, and only if, it has votes, and more of them than any other.
  claim every option in 0..option_count {
    (result == :chosen(option))
      == (votes_for(ballots, option) > 0 and every other in 0..option_count {
        other == option or votes_for(ballots, other) < votes_for(ballots, option)
      })
  }

  // Nothing is chosen that wasn't on offer, and no vote is passed off as silence.
  claim if result is :chosen(option) { 0 <= option < option_count }
  claim (result is :no_votes) == every option in 0..option_count { votes_for(ballots, option) == 0 }

  // A tie names just the options that share the lead.
  claim if result is :tied(options) {
    every option: Int {
      options.has(option)
        == (0 <= option < option_count and every other in 0..option_count {
          votes_for(ballots, other) <= votes_for(ballots, option)
        })
    }
  }

  counts = List.filled_by(option_count, option => ballots.count(ballot => ballot.option == option))
  most = counts.max() else 0
  if most == 0 { return :no_votes }
  first = counts.find(most) else panic("the most is one of the counts")
  last = counts.find_last_where(count => count == most) else panic("the most is one of the counts")
  prove votes_for(ballots, first) == most and votes_for(ballots, last) == most
  prove every option in 0..option_count { votes_for(ballots, option) <= most }
  if first == last { return :chosen(first) }
  :tied(List.filled_by(option_count, option => option).filter(option => counts[option] == most))
}

spec fn votes_for(ballots: [Ballot], option: Int) -> Int {
  ballots.count(ballot => ballot.option == option)
}
