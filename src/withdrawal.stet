// Taking a candidate off the ballot after the draw.

part of ballot

// Each case has a candidate's index, which counts from 0.
pub type WithdrawalError = no_such_candidate(Int) | already_withdrawn(Int)

WithdrawalError is Shown {
  fn text(self) -> Text {
    match self {
      :no_such_candidate(index) => "{named(index)} isn't in the candidate list"
      :already_withdrawn(index) => "{named(index)} has already withdrawn"
    }
  }
}

// Takes the candidate who has this `index` off the ballot, and lists them in `withdrawn`. The
// others keep their indexes, their order and their lots. A withdrawal that's refused changes
// nothing.
pub fn Ballot.withdraw(edit self, index: Int) fails WithdrawalError {
  if @has_withdrawn(index) { fail :already_withdrawn(index) }
  place = @entries.find_where(entry => entry.index == index) else fail :no_such_candidate(index)

  at = @withdrawn.partition_point(entry => entry.index < index)
  @withdrawn.insert(at, @entries.remove(place))
  _ = @is_settled.remove(place)
}

fn Ballot.has_withdrawn(self, index: Int) -> Bool { @withdrawn.any(entry => entry.index == index) }
