// Two neighbors on a ballot, and what decided between them.

import ./alphabet { Alphabet }
import ./ballot { may_stand_above }
import ./comparison { Position, first_difference, gives_way_at, is_decided_at }
import ./difference { Difference }
import ./entry { Entry, are_namesakes }
import ./key { Key }

pub type Decision =
  | surname(Position)
  | given_names(Position)  // The surnames tie.
  | unresolved             // They're namesakes, and are still in the order that they were entered.
  | lot                    // They're namesakes, and their group has been settled.
  | rotation(Rotation)     // In a district, the drawn order's last name is just above its first.

// A district's number, and how many names are moved from the top to the bottom for it.
pub data Rotation { district: Int, moved: Size }

pub type Pair {
  pub readonly above: Entry,
  pub readonly below: Entry,
  pub readonly decision: Decision,
}
  claim match @decision {
    :surname(position) => gives_way_at(@above.surname_key, @below.surname_key, position)
    :given_names(position) => gives_way_at(@above.given_key, @below.given_key, position)
    :unresolved | :lot | :rotation(_) => true
  }

// What a pair's sentence says, apart from its wording.
type Reason =
  | surnames(Difference)
  | given_names(Difference)
  | no_given_names
  | order_of_entry
  | lot
  | rotation(Rotation)

// This is internal because a pair only makes sense if it comes from a ballot.
internal fn Pair.new(
  alphabet: ProofOnly<Alphabet>,
  is_settled: Bool,
  take above: Entry,
  take below: Entry,
) -> Pair {
  proved require may_stand_above(alphabet, is_settled, above, below)

  decision: Decision = if first_difference(above.surname_key, below.surname_key) is some(position) {
    :surname(position)
  } else if first_difference(above.given_key, below.given_key) is some(position) {
    :given_names(position)
  } else if is_settled {
    :lot
  } else {
    :unresolved
  }

  Pair { above, below, decision }
}

internal fn Pair.by_rotation(take last: Entry, take first: Entry, rotation: Rotation) -> Pair {
  Pair { above: last, below: first, decision: :rotation(rotation) }
}

// A pair prints as a sentence that can be read out at a hearing.
Pair is Shown {
  fn text(self) -> Text {
    tie = "their surnames tie as {@above.surname_key}"
    reason = match @reason() {
      :surnames(difference) => "{difference}"
      :given_names(difference) => "{tie}, and the given names {difference}"
      :no_given_names => "{tie}, and the first has no given names"
      :order_of_entry =>
        "{tie}, and given names don't settle it, so they're in the order they were entered"
      :lot => "both names tie, and the lot put them in this order"
      :rotation(Rotation { district, moved }) => {
        names = if moved == 1 { "1 name" } else { "{moved} names" }
        "the rotation for district {district} moves {names} from the top to the bottom"
      }
    }

    if @decision is :lot {
      return "{@above.numbered_name()} is above {@below.numbered_name()}: {reason}."
    }

    "{@above.candidate} is above {@below.candidate}: {reason}."
  }
}

fn Pair.reason(self) -> Reason {
  claim if @decision is :rotation(rotation) { result == :rotation(rotation) }

  // `Ballot.pairs` claims that each pair is justified, so no false reason is ever read out.
  claim every alphabet: Alphabet {
    every is_settled: Bool {
      if @is_justified(alphabet, is_settled) { result.is_true_of(self, alphabet, is_settled) }
    }
  }

  match @decision {
    :surname(position) => :surnames(Difference(@above.surname_key, @below.surname_key, position))
    :given_names(_) if @above.given_key == Key.empty() => :no_given_names
    :given_names(position) => :given_names(Difference(@above.given_key, @below.given_key, position))
    :unresolved => :order_of_entry
    :lot => :lot
    :rotation(rotation) => :rotation(rotation)
  }
}

// Whether the decision is the true reason for this order on the drawn ballot.
pub spec fn Pair.is_justified(self, alphabet: Alphabet, is_settled: Bool) -> Bool {
  surnames_tie = @above.surname_key == @below.surname_key
  match @decision {
    :surname(position) => is_decided_at(alphabet, @above.surname_key, @below.surname_key, position)
    :given_names(position) =>
      surnames_tie and is_decided_at(alphabet, @above.given_key, @below.given_key, position)
    :unresolved => are_namesakes(@above, @below) and @above.index < @below.index and not is_settled
    :lot => are_namesakes(@above, @below) and is_settled
    :rotation(_) => false
  }
}

// Whether all that the reason says about the pair is true.
spec fn Reason.is_true_of(self, pair: Pair, alphabet: Alphabet, is_settled: Bool) -> Bool {
  surnames_tie = pair.above.surname_key == pair.below.surname_key
  match self {
    :surnames(difference) =>
      difference.is_true_of(pair.above.surname_key, pair.below.surname_key, alphabet)
    :given_names(difference) =>
      surnames_tie and difference.is_true_of(pair.above.given_key, pair.below.given_key, alphabet)
    :no_given_names => surnames_tie
      and pair.above.given_key.parts.is_empty()
      and not pair.below.given_key.parts.is_empty()
    :order_of_entry => are_namesakes(pair.above, pair.below)
      and pair.above.index < pair.below.index
      and not is_settled
    :lot => are_namesakes(pair.above, pair.below) and is_settled
    :rotation(_) => false
  }
}
