fn ordered(seed: Str, tickets: [Int]) -> List<Int> { order(seed, tickets, ticket => ticket) }

// These answers were worked out with Python's hashlib.
test "the order is the one that another program's SHA-256 gives" {
  expect seal_of("acorn") == "84f0ceca5ebebf54c45888a573b1c2380ec7e8b35289290af603644f04fb1e21"
  expect ordered("acorn", [1, 2, 3, 4, 5, 6]) == [4, 6, 1, 3, 2, 5]
  expect ordered("acorn", [6, 5, 4, 3, 2, 1]) == [4, 6, 1, 3, 2, 5]
}

test "the check refuses a swap, a repeated ticket and another seed" {
  seal = seal_of("acorn")
  expect is_true_order(seal, "acorn", [4, 6, 1, 3, 2, 5])
  expect not is_true_order(seal, "acorn", [6, 4, 1, 3, 2, 5])
  expect not is_true_order(seal, "acorn", [4, 4])
  expect not is_true_order(seal, "olive", ordered("olive", [1, 2, 3]))
}

test "every draw passes the check, even with nobody in it" (seed: Text, count: u8) {
  tickets = List.filled_by(count, i => i + 1)
  expect is_true_order(seal_of(seed), seed, ordered(seed, tickets))
}

test "each order of three tickets comes up about as often as the others" {
  var counts = Map<List<Int>, Int>()
  for seed in 0..3_000 { counts.get_or_insert(ordered("{seed}", [1, 2, 3]), 0) += 1 }

  // Each should come up 500 times, with a standard deviation of 20.
  expect counts.size == 6 and counts.all((_, count) => 430 <= count <= 570)
}
