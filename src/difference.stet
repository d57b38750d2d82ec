// Where two keys first differ, and what puts one above the other there, as it's read out.

import ./alphabet { Alphabet, Letter }
import ./comparison {
  Position, first_differ_at, gives_way_at, is_decided_at, is_drawn_before, letter_at, part_of,
}
import ./key { Key }

pub type Cause = drawn_before(Letter, Letter) | reached_hyphen | ended

pub data Difference { above: Key, below: Key, position: Position, cause: Cause }

pub fn Difference.new(above: Key, below: Key, position: Position) -> Difference {
  proved require gives_way_at(above, below, position)

  claim every alphabet: Alphabet {
    if is_decided_at(alphabet, above, below, position) { result.is_true_of(above, below, alphabet) }
  }

  later = letter_at(below, position) else panic("a key that has ended comes first")
  cause: Cause = if letter_at(above, position) is some(earlier) {
    :drawn_before(earlier, later)
  } else if position.part < above.parts.size {
    :reached_hyphen
  } else {
    :ended
  }

  Difference { above, below, position, cause }
}

Difference is Shown {
  fn text(self) -> Text {
    is_hyphenated = @above.parts.size > 1 or @below.parts.size > 1
    place = if is_hyphenated {
      "letter {@position.letter} of part {@position.part}"
    } else {
      "letter {@position.letter}"
    }

    cause = match @cause {
      :drawn_before(earlier, later) => "{earlier} was drawn before {later}"
      :reached_hyphen => "{@above} has reached a hyphen"
      :ended => "{@above} has ended"
    }

    "{@above} and {@below} first differ at {place}, where {cause}"
  }
}

// What someone at the hearing would find if they checked it against the two keys and the draw.
pub spec fn Difference.is_true_of(self, above: Key, below: Key, alphabet: Alphabet) -> Bool {
  @above == above
    and @below == below
    and first_differ_at(above, below, @position)
    and @has_true_cause(alphabet)
}

spec fn Difference.has_true_cause(self, alphabet: Alphabet) -> Bool {
  ours = part_of(@above, @position.part - 1)
  theirs = part_of(@below, @position.part - 1)
  match @cause {
    :drawn_before(earlier, later) => ours.get(@position.letter - 1) == earlier
      and theirs.get(@position.letter - 1) == later
      and is_drawn_before(alphabet, earlier, later)
    :reached_hyphen =>
      ours.size == @position.letter - 1 and not part_of(@above, @position.part).is_empty()
    :ended => is_prefix(@above, @below)
  }
}

// Whether b starts with all of a.
spec fn is_prefix(a: Key, b: Key) -> Bool {
  every i, part in a.parts {
    if i == a.parts.size - 1 { part.is_prefix_of(part_of(b, i)) } else { part == part_of(b, i) }
  }
}
