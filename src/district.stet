// One district's ballot.

import ./ballot { Ballot }
import ./entry { Entry }

// It's the drawn order, with the first `moved` names taken from the top to the bottom.
pub type DistrictBallot {
  pub readonly district: Int,
  pub readonly moved: Size,
  drawn: Frozen<Ballot>,
}
  claim @moved == 0 or @moved < @drawn.entries.size

// The turn is how many of the contest's districts have a lower number.
internal fn DistrictBallot.new(
  take drawn: Frozen<Ballot>,
  district: Int,
  turn: Size,
) -> DistrictBallot {
  moved = if drawn.entries.is_empty() { 0 } else { turn % drawn.entries.size }
  DistrictBallot { district, moved, drawn }
}

// Returns the candidates from the top down.
pub fn DistrictBallot.entries(self) -> List<Entry> {
  @drawn.entries[@moved..] + @drawn.entries[..@moved]
}
