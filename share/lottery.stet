// How a question's volunteers are put in order. A secret seed is chosen when the question is
// posted, and only its seal is shown. At the draw the seed is shown too, so anyone can work the
// order out again and see that nobody chose it.
import codec
import sha256

// The seal commits the server to a seed without giving it away.
pub fn seal_of(seed: Str) -> Text { digest(seed) }

// A ticket's lot, which can't be guessed without the seed.
pub fn lot_of(seed: Str, ticket: Int) -> Text { digest("{seed}:{ticket}") }

fn digest(text: Str) -> Text { codec.hex(sha256.sha256(text)) }

// Puts the entries in the order of their lots, lowest first.
pub fn order<T: Copy + Owned + Equal>(seed: Str, entries: [T], ticket_of: fn(T) -> Int) -> List<T> {
  // Nobody is left out, added or put in twice.
  claim is_permutation(result, entries)
  claim every k in 1..result.size {
    lot_of(seed, ticket_of(result[k - 1])) <= lot_of(seed, ticket_of(result[k]))
  }

  entries.sorted_by(entry => lot_of(seed, ticket_of(entry)))
}

// Returns whether these tickets are in the order that the sealed seed gives. It doesn't call
// `order`, so that it would notice a mistake there.
pub fn is_true_order(seal: Str, seed: Str, tickets: [Int]) -> Bool {
  lots = tickets.map(ticket => lot_of(seed, ticket))
  for i in 1..lots.size {
    if lots[i - 1] >= lots[i] { return false }
  }

  seal_of(seed) == seal
}
