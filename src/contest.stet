// A ballot that's rotated from district to district.

import ./ballot { Ballot, WithdrawalError }
import ./district { DistrictBallot }
import ./entry { Entry, has_index }
import ./pair { Pair }

// The districts are in rising order. Their ballots are made on request, and share the drawn order.
pub type Contest { pub readonly drawn: Frozen<Ballot>, pub readonly districts: List<Int> }
  claim every j in 0..@districts.size {
    every i in 0..j { @districts[i] < @districts[j] }
  }
  claim every place in 0..@drawn.entries.size { not @drawn.is_unsettled(place) }

// A candidate, and the districts where they're at the top of the ballot, in rising order.
pub data FirstPlaces { entry: Entry, districts: List<Int> }

pub type RotationError =
  | no_districts
  | district_below_one(Int)
  | repeated_district(Int)
  | unsettled_group(List<Entry>)

RotationError is Shown {
  fn text(self) -> Text {
    match self {
      :no_districts => "the contest has no districts"
      :district_below_one(number) => "district {number} has a number below 1"
      :repeated_district(number) => "district {number} is repeated"
      :unsettled_group(members) =>
        "a lot is still needed for {members.map(member => member.numbered_name()).join(", ")}"
    }
  }
}

pub data UnknownDistrict { number: Int }

UnknownDistrict is Shown {
  fn text(self) -> Text { "district {@number} isn't in the contest" }
}

// Rotates a ballot over districts, whose numbers may be in any order and have gaps. The lowest gets
// the drawn order, and each next one has the top name of the one before moved to the bottom.
//
// The contest has its own copy of the ballot, and the two don't share withdrawals. So to change a
// contest's districts, pass its `drawn` here, and not the ballot that it was made from.
pub fn Contest.new(ballot: Ballot, districts: [Int]) -> Contest fails RotationError {
  claim succeeds
    == (are_valid(districts)
      and every place in 0..ballot.entries.size { not ballot.is_unsettled(place) })
  claim if succeeds {
    identical(result.drawn, Frozen.of(ballot)) and is_permutation(result.districts, districts)
  }

  claim if fails :unsettled_group(members) {
    are_valid(districts) and ballot.unsettled_groups().first() == members
  }

  claim if fails problem {
    problem is :unsettled_group(_) or problem.is_true_of(districts)
  }

  rising = in_rising_order(districts)

  // Otherwise the order of entry would decide who is first in a district.
  if ballot.unsettled_groups().first() is some(members) { fail :unsettled_group(members) }
  Contest { drawn: Frozen.of(ballot), districts: rising }
}

fn in_rising_order(districts: [Int]) -> List<Int> fails RotationError {
  claim succeeds == are_valid(districts)
  claim if succeeds { is_permutation(result, districts) }
  claim if succeeds {
    every j in 0..result.size {
      every i in 0..j { result[i] < result[j] }
    }
  }

  claim if fails problem { problem.is_true_of(districts) }

  rising = districts.sorted()
  lowest = rising.first() else fail :no_districts
  if lowest < 1 { fail :district_below_one(lowest) }
  for i in 1..rising.size {
    if rising[i - 1] == rising[i] { fail :repeated_district(rising[i]) }
  }

  rising
}

// Returns the ballot for the district that has this number.
pub fn Contest.ballot(self, district: Int) -> DistrictBallot fails UnknownDistrict {
  claim succeeds == @districts.has(district)
  claim if fails problem { problem.number == district }
  claim if succeeds {
    result.district == district and identical(result.drawn, @drawn)
  }

  claim if succeeds {
    every turn, number in @districts {
      if number == district { result.entries() == @order_at(turn) }
    }
  }

  turn = @districts.partition_point(number => number < district)
  if @districts.get(turn) != district { fail UnknownDistrict { number: district } }
  proof order_is_rotated(self, turn)
  DistrictBallot(@drawn, district, turn)
}

// Takes the candidate who has this `index` out of the drawn order, and returns their entry. Those
// who remain are rotated afresh, so that they still share each place evenly, and any district's
// order may change.
pub fn Contest.withdraw(edit self, index: Int) -> ignorable Entry fails WithdrawalError {
  spec before = old self

  claim succeeds == has_index(before.drawn.entries, index)
  claim if fails problem {
    identical(self, before) and problem.is_true_of(before.drawn.value, index)
  }

  claim if succeeds {
    @drawn.follows_withdrawal(before.drawn.value, index) and @districts == before.districts
  }

  claim if succeeds { result.index == index and before.drawn.entries.has(result) }

  @drawn.edit_value(drawn => drawn.withdraw(index))
}

// Returns those who withdrew before the rotation or after it, in the order of the candidate list.
pub fn Contest.withdrawn(self) -> List<Entry> { @drawn.withdrawn }

// Returns the ties of the drawn order, so that none is lost where a rotation parts two names.
pub fn Contest.ties(self) -> List<Pair> { @drawn.ties() }

// Returns where each candidate is first, with the candidates in the drawn order.
pub fn Contest.first_places(self) -> List<FirstPlaces> {
  claim result.size == @drawn.entries.size
  claim every place, first in result {
    first.entry == @drawn.entries[place]
      and first.districts == @districts_where(first.entry, 0, @districts.size)
  }

  var places = @drawn.entries.map(entry => FirstPlaces { entry, districts: [] })
  if places.is_empty() { return places }
  for turn, district in @districts {
    invariant every place, first in places {
      first.entry == @drawn.entries[place]
        and first.districts == @districts_where(first.entry, 0, turn)
    }

    places[turn % places.size].districts.push(district)
  }

  places
}

spec fn are_valid(districts: [Int]) -> Bool {
  districts.size > 0
    and districts.all_distinct(number => number)
    and every number in districts { number >= 1 }
}

spec fn RotationError.is_true_of(self, districts: [Int]) -> Bool {
  match self {
    :no_districts => districts.is_empty()
    :district_below_one(number) => districts.has(number) and number < 1
    :repeated_district(number) => districts.count_of(number) > 1
    :unsettled_group(_) => false
  }
}

// The order for the district that has `turn` others below it: the lowest gets the drawn order, and
// each next one gets the order before, with its top name moved to the bottom.
spec fn Contest.order_at(self, turn: Int) -> [Entry] {
  decreases turn
  claim result.size == @drawn.entries.size
  claim every place, entry in result {
    entry == @drawn.entries[(place + max(turn, 0)) % result.size]
  }

  if turn <= 0 or @drawn.entries.is_empty() { return @drawn.entries }
  before = @order_at(turn - 1)
  before[1..] + [before[0]]
}

// Of the lowest `count` districts, those where this candidate holds this place, in rising order.
spec fn Contest.districts_where(self, entry: Entry, place: Int, count: Int) -> [Int] {
  decreases count

  turn = count - 1
  district = @districts.get(turn) else return []
  lower = @districts_where(entry, place, turn)
  if @order_at(turn).get(place) == entry { lower + [district] } else { lower }
}

// No candidate holds any place in two more districts than another does.
pub proof fn places_are_shared_evenly(contest: Contest, place: Size, a: Size, b: Size) {
  spec entries = contest.drawn.entries
  spec count = contest.districts.size

  require place < entries.size, a < entries.size, b < entries.size

  claim contest.districts_where(entries[a], place, count).size
    <= contest.districts_where(entries[b], place, count).size + 1

  // Each of them holds it once for each full turn, or once more.
  times_held(contest, place, a, count)
  times_held(contest, place, b, count)
}

proof fn order_is_rotated(contest: Contest, turn: Size) {
  spec entries = contest.drawn.entries
  spec moved = if entries.is_empty() { 0 } else { turn % entries.size }

  claim contest.order_at(turn) == entries[moved..] + entries[..moved]
}

// A candidate holds each place once in every full turn, and perhaps once in what's left over.
proof fn times_held(contest: Contest, place: Size, candidate: Size, count: Size) {
  spec entries = contest.drawn.entries
  spec size = entries.size
  spec first_turn = if place <= candidate { candidate - place } else { candidate - place + size }

  require place < size, candidate < size, count <= contest.districts.size
  decreases count

  claim contest.districts_where(entries[candidate], place, count).size
    == count / size + Int(first_turn < count % size)

  if count > 0 {
    turn = count - 1
    times_held(contest, place, candidate, turn)
    wraps_once(place, turn, size)
  }
}

// A step of no more than one full turn passes the end of the list once at most.
proof fn wraps_once(step: Int, turn: Int, size: Int) {
  require 0 <= step <= size, 0 <= turn, 0 < size

  spec wraps = Int(step + turn % size >= size)
  claim (step + turn) / size == turn / size + wraps
  claim (step + turn) % size == step + turn % size - wraps * size
}
