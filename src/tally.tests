fn outcome_of(votes: [Int]) -> Outcome {
  outcome(3, votes.map(option => Ballot { option, reason: "Why not?" }))
}

test "the most votes win, even without a majority" {
  expect outcome_of([2, 0, 2, 1]) == :chosen(2)
  expect outcome_of([1]) == :chosen(1)
}

test "a tie names just the options that share the lead" {
  expect outcome_of([2, 0, 1, 0, 2]) == :tied([0, 2])
  expect outcome_of([0, 1, 2]) == :tied([0, 1, 2])
}

test "no votes aren't a tie" { expect outcome_of([]) == :no_votes }
