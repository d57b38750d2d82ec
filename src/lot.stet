// Settling a group of namesakes by lot.

part of ballot

// Each case but the first has a candidate's index, which counts from 0.
pub type LotError =
  | empty
  | withdrawn(Int)
  | no_such_candidate(Int)
  | in_no_group(Int)
  | not_in_group(Int)
  | repeated(Int)
  | missing(Int)
  | already_settled(Int)

LotError is Shown {
  fn text(self) -> Text {
    match self {
      :empty => "the lot has no candidates"
      :withdrawn(index) => "the lot has candidate {number_of(index)}, who has withdrawn"
      :no_such_candidate(index) =>
        "the lot has candidate {number_of(index)}, but there's no such candidate"
      :in_no_group(index) =>
        "the lot has candidate {number_of(index)}, whose names don't both tie with anyone's"
      :not_in_group(index) => "the lot has candidate {number_of(index)}, "
        + "who doesn't belong to the group of its first candidate"
      :repeated(index) => "the lot repeats candidate {number_of(index)}"
      :missing(index) => "the lot is missing candidate {number_of(index)}"
      :already_settled(index) =>
        "the group of candidate {number_of(index)} has already been settled by a lot"
    }
  }
}

// Enters the lot for one group: the `index` of each of its members, in the order drawn. They take
// the group's places in that order. A lot that's refused changes nothing.
//
// The order of the refusals is a rule, which NOTES.md gives, since it decides which of several
// faults is named. `:already_settled` is last, so it always means a good lot that came too late.
pub fn Ballot.settle(edit self, lot: [Int]) fails LotError {
  spec before = old self

  claim succeeds == any place in 0..before.entries.size {
    before.is_unsettled(place) and before.is_lot_for(place, lot)
  }

  claim if fails problem { identical(self, before) and problem.is_true_of(before, lot) }
  claim if any index in lot { has_index(before.withdrawn, index) } { fails :withdrawn(_) }
  claim if fails :already_settled(_) {
    any place in 0..before.entries.size { before.is_lot_for(place, lot) }
  }

  claim @alphabet == before.alphabet and is_permutation(@entries, before.entries)
  claim @withdrawn == before.withdrawn
  claim if succeeds {
    any top in 0..=@entries.size - lot.size {
      every i, index in lot { @entries[top + i].index == index }
    }
  }

  // Each of the group's places is settled and stays in the group, and every other is as it was.
  claim if succeeds {
    every place, entry in before.entries {
      if lot.has(entry.index) {
        @is_settled[place] and are_namesakes(@entries[place], entry)
      } else {
        @entries[place] == entry and @is_settled[place] == before.is_settled[place]
      }
    }
  }

  first = @screen_lot(lot)
  (start, end) = @places_of_namesakes(first)
  if end - start < 2 { fail :in_no_group(first) }
  drawn = in_order_drawn(@entries[start..end], lot)
  if @is_settled[start] { fail :already_settled(first) }
  @fill_places(start, end, drawn)

  // `start` is the place that the claims above say exists.
  prove start + lot.size <= @entries.size
  prove before.is_unsettled(start) and before.is_lot_for(start, lot)
}

// Returns a lot's first candidate, if it has one and everyone in it is on the ballot.
fn Ballot.screen_lot(self, lot: [Int]) -> Int fails LotError {
  claim succeeds == (lot.size > 0 and every index in lot { has_index(@entries, index) })
  claim if succeeds { result == lot[0] }
  claim if fails problem {
    problem.is_true_of(self, lot) and problem is not :already_settled(_)
  }

  claim if any index in lot { has_index(@withdrawn, index) } { fails :withdrawn(_) }

  prove every index in lot {
    @was_entered(index) == (has_index(@entries, index) or has_index(@withdrawn, index))
  } by {
    everyone_is_accounted_for(self, index)
  }

  first = lot.first() else fail :empty
  if lot.first_where(index => @has_withdrawn(index)) is some(index) { fail :withdrawn(index) }
  if lot.first_where(index => not (0 <= index < @count_entered())) is some(index) {
    fail :no_such_candidate(index)
  }

  first
}

// Puts a group's members in its places, start..end, in the order drawn, and marks them as settled.
fn Ballot.fill_places(edit self, start: Size, end: Size, take drawn: List<Entry>) {
  require start < end <= @entries.size
  proved require @are_places_of_namesakes(start, end)
  proved require is_permutation(drawn, @entries[start..end])

  spec before = old self

  claim @alphabet == before.alphabet and @withdrawn == before.withdrawn
  claim is_permutation(@entries, before.entries) and (old drawn).size == end - start
  claim every i, entry in old drawn { @entries[start + i] == entry }
  claim every place, entry in before.entries {
    if start <= place < end {
      @is_settled[place] and are_namesakes(@entries[place], entry)
    } else {
      @entries[place] == entry and @is_settled[place] == before.is_settled[place]
    }
  }

  // One namesake takes the place of another.
  prove drawn.size == end - start
  prove every entry in drawn { are_namesakes(entry, @entries[start]) }

  @entries.replace_range(start, end, drawn)
  @is_settled[start..end].fill(true)

  prove @entries.size == before.entries.size

  // Each place has the same names as before, so the ballot is still in order.
  prove every i, entry in @entries { are_namesakes(entry, before.entries[i]) }
  prove every j in 0..@entries.size {
    every i in 0..j {
      may_stand_above(@alphabet, @is_settled[j], @entries[i], @entries[j])
    }
  }
}

// Returns a group's members in the order that the lot drew them.
fn in_order_drawn(group: [Entry], lot: [Int]) -> List<Entry> fails LotError {
  spec is_distinct = group.all_distinct(member => member.index)

  claim if is_distinct { succeeds == has_each_member_once(lot, group) }
  claim if succeeds { is_permutation(result, group) }
  claim if succeeds {
    result.size == lot.size and every i, member in result { member.index == lot[i] }
  }

  claim if fails problem {
    match problem {
      :repeated(index) => is_repeated(lot, index)
      :not_in_group(index) => lot.has(index) and not has_index(group, index)
      :missing(index) => has_index(group, index) and if is_distinct { not lot.has(index) }
      else => false
    }
  }

  var drawn = List<Entry>(), left = copy group
  for done, index in lot {
    invariant is_permutation(drawn + left, group)
    invariant drawn.size == done and every i, member in drawn { member.index == lot[i] }
    invariant if is_distinct {
      every member in left {
        every i in 0..done { lot[i] != member.index }
      }
    }

    at = left.find_where(member => member.index == index) else {
      if group.any(member => member.index == index) { fail :repeated(index) }
      fail :not_in_group(index)
    }

    drawn.push(left.remove(at))
  }

  if left.first() is some(member) { fail :missing(member.index) }
  drawn
}

// Whether the lot has the candidate at this place and each of their namesakes once, and nobody
// else.
spec fn Ballot.is_lot_for(self, place: Int, lot: [Int]) -> Bool {
  lot.all_distinct(index => index)
    and (every index in lot { has_index(@entries, index) })
    and every i, entry in @entries { lot.has(entry.index) == @are_namesakes_at(i, place) }
}

// Whether a refusal names a fault that's really there. A lot is for its first candidate's group.
spec fn LotError.is_true_of(self, ballot: Ballot, lot: [Int]) -> Bool {
  first = lot.first() else return self is :empty
  match self {
    :empty => false
    :withdrawn(index) => lot.has(index) and has_index(ballot.withdrawn, index)
    :no_such_candidate(index) => lot.has(index)
      and not has_index(ballot.entries, index)
      and not has_index(ballot.withdrawn, index)
    :in_no_group(index) => index == first and any place, entry in ballot.entries {
      entry.index == index and not ballot.is_in_group(place)
    }
    :not_in_group(index) => lot.has(index) and not ballot.are_namesakes_by_index(index, first)
    :repeated(index) => is_repeated(lot, index)
    :missing(index) => ballot.are_namesakes_by_index(index, first) and not lot.has(index)
    :already_settled(index) => index == first
      and any place, entry in ballot.entries { entry.index == index and ballot.is_settled[place] }
  }
}

// Whether the candidates who have these two indexes are on the ballot, and are namesakes.
spec fn Ballot.are_namesakes_by_index(self, one: Int, other: Int) -> Bool {
  any a in @entries {
    a.index == one and any b in @entries { b.index == other and are_namesakes(a, b) }
  }
}

spec fn is_repeated(lot: [Int], index: Int) -> Bool {
  any j in 0..lot.size {
    any i in 0..j { lot[i] == index and lot[j] == index }
  }
}

spec fn has_each_member_once(lot: [Int], group: [Entry]) -> Bool {
  lot.all_distinct(index => index)
    and (every member in group { lot.has(member.index) })
    and every index in lot { has_index(group, index) }
}
