// Taking a candidate off the ballot after the draw.

part of ballot

// Each case has a candidate's index, which counts from 0.
pub type WithdrawalError = no_such_candidate(Int) | already_withdrawn(Int)

WithdrawalError is Shown {
  fn text(self) -> Text {
    match self {
      :no_such_candidate(index) => "candidate {number_of(index)} isn't in the candidate list"
      :already_withdrawn(index) => "candidate {number_of(index)} has already withdrawn"
    }
  }
}

// Takes the candidate who has this `index` off the ballot, lists them in `withdrawn`, and returns
// their entry. The others keep their indexes, their order and their lots. A withdrawal that's
// refused changes nothing.
pub fn Ballot.withdraw(edit self, index: Int) -> ignorable Entry fails WithdrawalError {
  spec before = old self

  claim succeeds == has_index(before.entries, index)
  claim if fails problem {
    identical(self, before) and problem.is_true_of(before, index)
  }

  claim if succeeds { @follows_withdrawal(before, index) }
  claim if succeeds { result.index == index and before.entries.has(result) }

  proof everyone_is_accounted_for(self, index)
  if @has_withdrawn(index) { fail :already_withdrawn(index) }
  place = @entries.find_where(entry => entry.index == index) else fail :no_such_candidate(index)

  at = @withdrawn.partition_point(entry => entry.index < index)
  @withdrawn.insert(at, @entries.remove(place))
  _ = @is_settled.remove(place)
  @withdrawn[at]
}

fn Ballot.has_withdrawn(self, index: Int) -> Bool { @withdrawn.any(entry => entry.index == index) }

// Whether this is the earlier ballot with just that candidate moved to the withdrawn.
pub spec fn Ballot.follows_withdrawal(self, before: Ballot, index: Int) -> Bool {
  @alphabet == before.alphabet and any place, entry in before.entries {
    entry.index == index
      and @entries == before.entries.without(place)
      and @is_settled == before.is_settled.without(place)
      and is_permutation(@withdrawn, before.withdrawn + [entry])
  }
}

pub spec fn WithdrawalError.is_true_of(self, ballot: Ballot, index: Int) -> Bool {
  match self {
    :no_such_candidate(named_index) => named_index == index and not ballot.was_entered(index)
    :already_withdrawn(named_index) => named_index == index and has_index(ballot.withdrawn, index)
  }
}

// Each index of the candidate list belongs to someone who's on the ballot or has withdrawn.
pub proof fn everyone_is_accounted_for(ballot: Ballot, index: Int) {
  spec everyone = ballot.entries + ballot.withdrawn

  claim ballot.was_entered(index)
    == (has_index(ballot.entries, index) or has_index(ballot.withdrawn, index))

  pigeonhole_in_range(everyone, entry => entry.index, 0, everyone.size)
}

// Nobody is lost or left on by a withdrawal, and nobody passes anyone else.
pub proof fn withdrawal_harms_nobody(before: Ballot, after: Ballot, index: Int) {
  require after.follows_withdrawal(before, index)

  claim not has_index(after.entries, index) and has_index(after.withdrawn, index)
  claim after.entries == before.entries.filter(entry => entry.index != index)
}

// A withdrawal never calls for a new lot.
pub proof fn lots_stand(before: Ballot, after: Ballot, index: Int) {
  require after.follows_withdrawal(before, index)

  claim every place, entry in after.entries {
    if after.is_unsettled(place) {
      any earlier, same in before.entries { same == entry and before.is_unsettled(earlier) }
    }
  }
}
