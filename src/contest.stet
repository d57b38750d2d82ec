// A ballot that's rotated from district to district.

import ./ballot { Ballot }
import ./district { DistrictBallot }
import ./entry { Entry }
import ./pair { Pair }

// The districts are in rising order. Their ballots are made on request, and share the drawn order.
pub type Contest { pub readonly drawn: Frozen<Ballot>, pub readonly districts: List<Int> }

// A candidate, and the districts where they're at the top of the ballot, in rising order.
pub data FirstPlaces { entry: Entry, districts: List<Int> }

pub type RotationError =
  | no_districts
  | district_below_one(Int)
  | repeated_district(Int)
  | unsettled_group(List<Entry>)

RotationError is Shown {
  fn text(self) -> Text {
    match self {
      :no_districts => "the contest has no districts"
      :district_below_one(number) => "district {number} has a number below 1"
      :repeated_district(number) => "district {number} is repeated"
      :unsettled_group(members) =>
        "a lot is still needed for {members.map(member => member.numbered_name()).join(", ")}"
    }
  }
}

pub data UnknownDistrict { number: Int }

UnknownDistrict is Shown {
  fn text(self) -> Text { "district {@number} isn't in the contest" }
}

// Rotates a ballot over districts, whose numbers may be in any order and have gaps. The lowest gets
// the drawn order, and each next one has the top name of the one before moved to the bottom.
pub fn Contest.new(ballot: Ballot, districts: [Int]) -> Contest fails RotationError {
  rising = in_rising_order(districts)

  // Otherwise the order of entry would decide who is first in a district.
  if ballot.unsettled_groups().first() is some(members) { fail :unsettled_group(members) }
  Contest { drawn: Frozen.of(ballot), districts: rising }
}

fn in_rising_order(districts: [Int]) -> List<Int> fails RotationError {
  rising = districts.sorted()
  lowest = rising.first() else fail :no_districts
  if lowest < 1 { fail :district_below_one(lowest) }
  for i in 1..rising.size {
    if rising[i - 1] == rising[i] { fail :repeated_district(rising[i]) }
  }

  rising
}

// Returns the ballot for the district that has this number.
pub fn Contest.ballot(self, district: Int) -> DistrictBallot fails UnknownDistrict {
  turn = @districts.partition_point(number => number < district)
  if @districts.get(turn) != district { fail UnknownDistrict { number: district } }
  DistrictBallot(@drawn, district, turn)
}

// Returns the ties of the drawn order, so that none is lost where a rotation parts two names.
pub fn Contest.ties(self) -> List<Pair> { @drawn.ties() }

// Returns where each candidate is first, with the candidates in the drawn order.
pub fn Contest.first_places(self) -> List<FirstPlaces> {
  var places = @drawn.entries.map(entry => FirstPlaces { entry, districts: [] })
  if places.is_empty() { return places }
  for turn, district in @districts { places[turn % places.size].districts.push(district) }
  places
}
