// One district's ballot.

import ./ballot { Ballot }
import ./entry { Entry }
import ./pair { Pair, Rotation }

// It's the drawn order, with the first `moved` names taken from the top to the bottom.
pub type DistrictBallot {
  pub readonly district: Int,
  pub readonly moved: Size,
  pub readonly drawn: Frozen<Ballot>,
}
  claim @moved == 0 or @moved < @drawn.entries.size

// The turn is how many of the contest's districts have a lower number.
internal fn DistrictBallot.new(
  take drawn: Frozen<Ballot>,
  district: Int,
  turn: Size,
) -> DistrictBallot {
  moved = if drawn.entries.is_empty() { 0 } else { turn % drawn.entries.size }
  DistrictBallot { district, moved, drawn }
}

// Returns the candidates from the top down.
pub fn DistrictBallot.entries(self) -> List<Entry> {
  claim is_permutation(result, @drawn.entries)
  claim result == @drawn.entries[@moved..] + @drawn.entries[..@moved]

  @drawn.entries[@moved..] + @drawn.entries[..@moved]
}

// Returns each two neighbors, from the top down. They keep the decision that they have in the drawn
// order, but where its last name is above its first, the decision is the rotation.
pub fn DistrictBallot.pairs(self) -> List<Pair> {
  spec order = @entries()
  spec size = @drawn.entries.size

  claim result.size == max(size - 1, 0)
  claim every i, pair in result { pair.above == order[i] and pair.below == order[i + 1] }
  claim every i, pair in result {
    if pair.above == @drawn.entries[size - 1] {
      // The names below this pair are those that were moved from the top.
      pair.decision == :rotation(Rotation { district: @district, moved: @moved })
        and order[i + 1..] == @drawn.entries[..@moved]
    } else {
      @drawn.pairs().has(pair)
    }
  }

  var pairs = @drawn.pairs()
  if @moved == 0 { return pairs }

  // The rotation parts one pair of neighbors, and makes another.
  entries = @drawn.entries
  rotation = Rotation { district: @district, moved: @moved }
  pairs.push(Pair.by_rotation(entries[entries.size - 1], entries[0], rotation))
  pairs.rotate_left(@moved)
  pairs.pop()
  pairs
}
