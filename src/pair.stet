// Two neighbors on a ballot, and what decided between them.

import ./alphabet { Alphabet }
import ./comparison { Position, first_difference, is_decided_at, letter_at }
import ./entry { Entry }
import ./key { Key }

// The last two cases are ties between surnames. If a tie is unresolved, the given names tie too,
// and the candidates are in the order that they were entered.
pub type Decision = surname(Position) | given_names(Position) | unresolved

pub type Pair {
  pub readonly above: Entry,
  pub readonly below: Entry,
  pub readonly decision: Decision,
}

// This is internal because a pair only makes sense if it comes from a ballot.
internal fn Pair.new(take above: Entry, take below: Entry) -> Pair {
  decision: Decision = if first_difference(above.surname_key, below.surname_key) is some(position) {
    :surname(position)
  } else if first_difference(above.given_key, below.given_key) is some(position) {
    :given_names(position)
  } else {
    :unresolved
  }

  Pair { above, below, decision }
}

// A pair prints as a sentence that can be read out at a hearing.
Pair is Shown {
  fn text(self) -> Text {
    tie = "their surnames tie as {@above.surname_key}"
    reason = match @decision {
      :surname(position) => explain(@above.surname_key, @below.surname_key, position)
      :given_names(_) if @above.given_key == Key.empty() =>
        "{tie}, and the first has no given names"
      :given_names(position) =>
        "{tie}, and the given names {explain(@above.given_key, @below.given_key, position)}"
      :unresolved =>
        "{tie}, and given names don't settle it, so they're in the order they were entered"
    }

    "{@above.candidate} is above {@below.candidate}: {reason}."
  }
}

fn explain(above: Key, below: Key, position: Position) -> Text {
  is_hyphenated = above.parts.size > 1 or below.parts.size > 1
  place = if is_hyphenated {
    "letter {position.letter} of part {position.part}"
  } else {
    "letter {position.letter}"
  }

  later = letter_at(below, position) else panic("a key that has ended comes first")
  cause = if letter_at(above, position) is some(earlier) {
    "{earlier} was drawn before {later}"
  } else if position.part < above.parts.size {
    "{above} has reached a hyphen"
  } else {
    "{above} has ended"
  }

  "{above} and {below} first differ at {place}, where {cause}"
}

// Whether the decision is the true reason for this order.
pub spec fn Pair.is_justified(self, alphabet: Alphabet) -> Bool {
  surnames_tie = @above.surname_key == @below.surname_key
  match @decision {
    :surname(position) => is_decided_at(alphabet, @above.surname_key, @below.surname_key, position)
    :given_names(position) =>
      surnames_tie and is_decided_at(alphabet, @above.given_key, @below.given_key, position)
    :unresolved =>
      surnames_tie and @above.given_key == @below.given_key and @above.index < @below.index
  }
}
