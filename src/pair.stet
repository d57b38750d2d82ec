// Two neighbors on a ballot, and what decided between them.

import ./alphabet { Alphabet }
import ./comparison { Position, first_difference, is_decided_at }
import ./entry { Entry }

// The last two cases are ties between surnames. If a tie is unresolved, the given names tie too,
// and the candidates are in the order that they were entered.
pub type Decision = surname(Position) | given_names(Position) | unresolved

pub type Pair {
  pub readonly above: Entry,
  pub readonly below: Entry,
  pub readonly decision: Decision,
}

// This is internal because a pair only makes sense if it comes from a ballot.
internal fn Pair.new(take above: Entry, take below: Entry) -> Pair {
  decision: Decision = if first_difference(above.surname_key, below.surname_key) is some(position) {
    :surname(position)
  } else if first_difference(above.given_key, below.given_key) is some(position) {
    :given_names(position)
  } else {
    :unresolved
  }

  Pair { above, below, decision }
}

// Whether the decision is the true reason for this order.
pub spec fn Pair.is_justified(self, alphabet: Alphabet) -> Bool {
  surnames_tie = @above.surname_key == @below.surname_key
  match @decision {
    :surname(position) => is_decided_at(alphabet, @above.surname_key, @below.surname_key, position)
    :given_names(position) =>
      surnames_tie and is_decided_at(alphabet, @above.given_key, @below.given_key, position)
    :unresolved =>
      surnames_tie and @above.given_key == @below.given_key and @above.index < @below.index
  }
}
