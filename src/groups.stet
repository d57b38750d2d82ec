// Groups of namesakes, and how a lot settles one.

part of ballot

// Returns the groups that still need a lot, from the top down. A group is all the candidates, two
// or more, who are namesakes: their surnames have the same key, and so do their given names.
pub fn Ballot.unsettled_groups(self) -> List<List<Entry>> {
  claim result == range_list(0, @entries.size)
    .filter(place => @heads_unsettled_group(place))
    .map(place => @namesakes_of(place))

  var groups = List<List<Entry>>()
  for place, entry in @entries {
    invariant groups == range_list(0, place)
      .filter(each => @heads_unsettled_group(each))
      .map(each => @namesakes_of(each))

    if place > 0 and @entries[place - 1].is_namesake_of(entry) { continue }
    prove every i in 0..place - 1 { not are_namesakes(@entries[i], entry) } by {
      namesakes_are_adjacent(self, i, place - 1, place)
    }

    end = @end_of_namesakes(place)

    // This candidate and their namesakes are in place..end, and nobody else is.
    prove @entries == @entries[..place] + @entries[place..end] + @entries[end..]
    prove @entries[..place].filter(each => are_namesakes(each, entry)) == []
    prove @entries[place..end].filter(each => are_namesakes(each, entry)) == @entries[place..end]
    prove @entries[end..].filter(each => are_namesakes(each, entry)) == []
    prove @entries.filter(each => are_namesakes(each, entry)) == @entries[place..end]
    prove @namesakes_of(place) == @entries[place..end]
    prove @heads_unsettled_group(place) == (end - place >= 2 and not @is_settled[place])
    if end - place >= 2 and not @is_settled[place] { groups.push(copy @entries[place..end]) }
  }

  groups
}

// Enters the lot for one group: the `index` of each of its members, in the order drawn. They take
// the group's places in that order. A lot that's refused changes nothing.
pub fn Ballot.settle(edit self, lot: [Int]) fails LotError {
  spec before = old self

  claim succeeds == any place in 0..before.entries.size {
    before.is_unsettled(place) and before.is_lot_for(place, lot)
  }

  claim if fails problem { identical(self, before) and before.bears_out(problem, lot) }
  claim if any index in lot { has_index(before.withdrawn, index) } { fails :withdrawn(_) }
  claim @alphabet == before.alphabet and is_permutation(@entries, before.entries)
  claim @withdrawn == before.withdrawn
  claim if succeeds {
    any top in 0..=@entries.size - lot.size {
      every i, index in lot { @entries[top + i].index == index }
    }
  }

  // Each of the group's places is settled and stays in the group, and every other is as it was.
  claim if succeeds {
    every place, entry in before.entries {
      if lot.has(entry.index) {
        @is_settled[place] and are_namesakes(@entries[place], entry)
      } else {
        @entries[place] == entry and @is_settled[place] == before.is_settled[place]
      }
    }
  }

  first = lot.first() else fail :empty
  if lot.first_where(index => @has_withdrawn(index)) is some(index) { fail :withdrawn(index) }
  if lot.first_where(index => not (0 <= index < @count_entered())) is some(index) {
    fail :no_such_candidate(index)
  }

  proof everyone_is_accounted_for(self, first)
  member = @entries.first_where(entry => entry.index == first) else panic("everyone is entered")
  start = @entries.find_where(entry => entry.is_namesake_of(member)) else panic("they tie")
  end = @end_of_namesakes(start)
  prove every i in 0..@entries.size { @are_namesakes_at(i, start) == (start <= i < end) }
  prove @entries[start..end].all_distinct(entry => entry.index)
  if end - start < 2 { fail :in_no_group(first) }

  drawn = in_order_drawn(@entries[start..end], lot)
  if @is_settled[start] { fail :already_settled(first) }

  prove before.is_unsettled(start) and before.is_lot_for(start, lot)
  prove drawn.size == end - start
  prove every entry in drawn { are_namesakes(entry, @entries[start]) }
  @entries.replace_range(start, end, drawn)
  @is_settled[start..end].fill(true)
  prove every i, index in lot { @entries[start + i].index == index }

  // Each place has the same names as before, so the ballot is still in order.
  prove @entries.size == before.entries.size
  prove every i, entry in @entries { are_namesakes(entry, before.entries[i]) }
  prove every j in 0..@entries.size {
    every i in 0..j {
      may_stand_above(@alphabet, @is_settled[j], @entries[i], @entries[j])
    }
  } by {
    prove may_stand_above(@alphabet, before.is_settled[j], before.entries[i], before.entries[j])
  }
}

// Returns the place just below the candidate at this place and all their namesakes.
fn Ballot.end_of_namesakes(self, place: Size) -> Size {
  require place < @entries.size

  claim place < result <= @entries.size
  claim every i in place..@entries.size {
    are_namesakes(@entries[i], @entries[place]) == (i < result)
  }

  for below in place + 1..@entries.size {
    if not @entries[below].is_namesake_of(@entries[place]) { return below }
  }

  @entries.size
}

// Whether the candidates at these two places are namesakes.
spec fn Ballot.are_namesakes_at(self, a: Int, b: Int) -> Bool {
  0 <= a < @entries.size and 0 <= b < @entries.size and are_namesakes(@entries[a], @entries[b])
}

// The candidate at this place and all their namesakes, from the top down.
spec fn Ballot.namesakes_of(self, place: Int) -> List<Entry> {
  @entries.filter(entry => 0 <= place < @entries.size and are_namesakes(entry, @entries[place]))
}

spec fn Ballot.is_in_group(self, place: Int) -> Bool {
  any other in 0..@entries.size { other != place and @are_namesakes_at(other, place) }
}

pub spec fn Ballot.is_unsettled(self, place: Int) -> Bool {
  @is_in_group(place) and not @is_settled[place]
}

spec fn Ballot.heads_unsettled_group(self, place: Int) -> Bool {
  @is_unsettled(place) and every above in 0..place { not @are_namesakes_at(above, place) }
}

// Whether the lot has the candidate at this place and each of their namesakes once, and nobody
// else.
spec fn Ballot.is_lot_for(self, place: Int, lot: [Int]) -> Bool {
  lot.all_distinct(index => index)
    and (every index in lot { has_index(@entries, index) })
    and every i, entry in @entries { lot.has(entry.index) == @are_namesakes_at(i, place) }
}

// Whether a refusal names a fault that's really there. A lot is for its first candidate's group.
spec fn Ballot.bears_out(self, problem: LotError, lot: [Int]) -> Bool {
  first = lot.first() else return problem is :empty
  match problem {
    :empty => false
    :withdrawn(index) => lot.has(index) and has_index(@withdrawn, index)
    :no_such_candidate(index) =>
      lot.has(index) and not has_index(@entries, index) and not has_index(@withdrawn, index)
    :in_no_group(index) => index == first
      and any place, entry in @entries { entry.index == index and not @is_in_group(place) }
    :not_in_group(index) => lot.has(index) and not @are_namesakes_by_index(index, first)
    :repeated(index) => is_repeated(lot, index)
    :missing(index) => @are_namesakes_by_index(index, first) and not lot.has(index)
    :already_settled(index) => index == first
      and any place, entry in @entries { entry.index == index and @is_settled[place] }
  }
}

// Whether the candidates who have these two indexes are on the ballot, and are namesakes.
spec fn Ballot.are_namesakes_by_index(self, one: Int, other: Int) -> Bool {
  any a in @entries {
    a.index == one and any b in @entries { b.index == other and are_namesakes(a, b) }
  }
}
