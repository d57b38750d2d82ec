// A pair prints as a fact about a ballot, so the compiler has to refuse a caller who makes one up.

import elections/ballotorder { Alphabet, Entry, Pair }

pub fn forge(alphabet: Alphabet, above: Entry, below: Entry) -> Pair {
  Pair(proof_only(alphabet), true, above, below)
}
