// Groups of namesakes, and which of them still need a lot.

part of ballot

// Returns the groups that still need a lot, from the top down. A group is all the candidates, two
// or more, who are namesakes: their surnames have the same key, and so do their given names.
pub fn Ballot.unsettled_groups(self) -> List<List<Entry>> {
  claim result == range_list(0, @entries.size)
    .filter(place => @heads_unsettled_group(place))
    .map(place => @namesakes_of(place))

  var groups = List<List<Entry>>()
  for place, entry in @entries {
    invariant groups == range_list(0, place)
      .filter(each => @heads_unsettled_group(each))
      .map(each => @namesakes_of(each))

    if place > 0 and @entries[place - 1].is_namesake_of(entry) { continue }
    prove every i in 0..place - 1 { not are_namesakes(@entries[i], entry) } by {
      namesakes_are_adjacent(self, i, place - 1, place)
    }

    end = @end_of_namesakes(place)

    // This candidate and their namesakes are in place..end, and nobody else is.
    prove @entries == @entries[..place] + @entries[place..end] + @entries[end..]
    prove @entries[..place].filter(each => are_namesakes(each, entry)) == []
    prove @entries[place..end].filter(each => are_namesakes(each, entry)) == @entries[place..end]
    prove @entries[end..].filter(each => are_namesakes(each, entry)) == []
    prove @entries.filter(each => are_namesakes(each, entry)) == @entries[place..end]
    prove @namesakes_of(place) == @entries[place..end]
    prove @heads_unsettled_group(place) == (end - place >= 2 and not @is_settled[place])
    if end - place >= 2 and not @is_settled[place] { groups.push(copy @entries[place..end]) }
  }

  groups
}

// Returns the places, start..end, of the candidate who has this index and all their namesakes.
fn Ballot.places_of_namesakes(self, index: Int) -> (Size, Size) {
  proved require has_index(@entries, index)

  claim result.0 < result.1 <= @entries.size and @are_places_of_namesakes(result.0, result.1)
  claim has_index(@entries[result.0..result.1], index)

  place = @entries.find_where(entry => entry.index == index)
    else panic("the caller has checked that this candidate is on the ballot")
  (@start_of_namesakes(place), @end_of_namesakes(place))
}

// Returns the topmost place of the candidate at this place and all their namesakes.
fn Ballot.start_of_namesakes(self, place: Size) -> Size {
  require place < @entries.size

  claim result <= place
  claim every i in 0..=place { are_namesakes(@entries[i], @entries[place]) == (i >= result) }

  for above in reverse 0..place {
    if not @entries[above].is_namesake_of(@entries[place]) { return above + 1 }
  }

  0
}

// Returns the place just below the candidate at this place and all their namesakes.
fn Ballot.end_of_namesakes(self, place: Size) -> Size {
  require place < @entries.size

  claim place < result <= @entries.size
  claim every i in place..@entries.size {
    are_namesakes(@entries[i], @entries[place]) == (i < result)
  }

  for below in place + 1..@entries.size {
    if not @entries[below].is_namesake_of(@entries[place]) { return below }
  }

  @entries.size
}

// Whether the candidates at these two places are namesakes.
spec fn Ballot.are_namesakes_at(self, a: Int, b: Int) -> Bool {
  0 <= a < @entries.size and 0 <= b < @entries.size and are_namesakes(@entries[a], @entries[b])
}

// Whether start..end are the places of the candidate at `start` and all their namesakes.
spec fn Ballot.are_places_of_namesakes(self, start: Int, end: Int) -> Bool {
  every place in 0..@entries.size { @are_namesakes_at(place, start) == (start <= place < end) }
}

// The candidate at this place and all their namesakes, from the top down.
spec fn Ballot.namesakes_of(self, place: Int) -> List<Entry> {
  @entries.filter(entry => 0 <= place < @entries.size and are_namesakes(entry, @entries[place]))
}

spec fn Ballot.is_in_group(self, place: Int) -> Bool {
  any other in 0..@entries.size { other != place and @are_namesakes_at(other, place) }
}

pub spec fn Ballot.is_unsettled(self, place: Int) -> Bool {
  @is_in_group(place) and not @is_settled[place]
}

spec fn Ballot.heads_unsettled_group(self, place: Int) -> Bool {
  @is_unsettled(place) and every above in 0..place { not @are_namesakes_at(above, place) }
}
