// Compares rotation with a plain model, and looks for unfairness, before and after withdrawals.

import ballotorder { Ballot, Contest, FirstPlaces }
import random
import ./helpers { FewNames, FullName, ballot_of, numbers }

// Each person is a name and a lot number. Within a group, the lower lot number is drawn first.
fn settled_ballot(people: [(FullName, Int)]) -> Ballot {
  var ballot = ballot_of(people.map(((name, _)) => name.text))
  for group in ballot.unsettled_groups() {
    ballot.settle(group.map(entry => Int(entry.index)).sorted_by(index => people[index].1))
  }

  ballot
}

fn people_of(names: [FullName], seed: u16) -> List<(FullName, Int)> {
  var people = List.filled_by(names.size, i => (names[i], i)), rng = random.new(seed)
  rng.shuffle(edit people)
  people
}

// The numbers are all different and at least 1, and there's at least one.
fn districts_of(first: u8, others: [u8]) -> List<Int> {
  Set.of(([first] + others).map(number => Int(number) + 1)).keys()
}

test "every district's order, sentences and first name are as in the model" (
  names: List<FullName>,
  first: u8,
  others: List<u8>,
  seed: u16,
) {
  drawn = settled_ballot(people_of(names, seed))
  districts = districts_of(first, others)
  expect_rotation(Contest(drawn, districts), drawn, districts)
}

fn expect_rotation(contest: Contest, drawn: Ballot, districts: [Int]) {
  drawn_pairs = drawn.pairs()

  var order = copy drawn.entries, moved = 0, firsts = Map<Int, List<Int>>()
  for district in districts.sorted() {
    ballot = contest.ballot(district)
    expect ballot.district == district and ballot.entries() == order

    pairs = ballot.pairs()
    expect pairs.size == max(order.size - 1, 0)
    for i, pair in pairs {
      expect pair.above == order[i] and pair.below == order[i + 1]
      if drawn_pairs.first_where(each => each.above == pair.above) is some(kept) {
        expect pair == kept
      } else {
        expect "{pair}"
          == "{order[i].candidate} is above {order[i + 1].candidate}: the rotation for district "
            + "{district} moves {moved.with_noun("name")} from the top to the bottom."
      }
    }

    if not order.is_empty() {
      top = order.remove(0)
      firsts.get_or_insert(top.index, []).push(district)
      order.push(top)
      moved = if order == drawn.entries { 0 } else { moved + 1 }
    }
  }

  expect contest.ties() == drawn.ties()
  expect contest.first_places()
    == drawn.entries.map(entry => FirstPlaces { entry, districts: firsts.get(entry.index) else [] })
}

test "everyone is on every ballot once, and holds each place as often as anyone, to within one" (
  names: List<FullName>,
  first: u8,
  others: List<u8>,
) {
  districts = districts_of(first, others)
  contest = Contest(settled_ballot(people_of(names, 0)), districts)
  expect_fair(contest, districts, List.filled_by(names.size, index => index + 1))
}

fn expect_fair(contest: Contest, districts: [Int], everyone: [Int]) {
  orders = districts.map(district => numbers(contest.ballot(district).entries()))
  expect orders.all(order => order.sorted() == everyone)
  for place in 0..everyone.size {
    times = everyone.map(number => orders.count(order => order[place] == number)).sorted()
    expect times[times.size - 1] - times[0] <= 1
  }
}

test "after any withdrawals, a contest is a fair rotation of those who remain" (
  names: FewNames,
  first: u8,
  others: List<u8>,
  choices: List<u8>,
  seed: u16,
) {
  var drawn = settled_ballot(people_of(names, seed))
  districts = districts_of(first, others)
  var contest = Contest(drawn, districts), remaining = numbers(drawn.entries)
  for choice in choices.first_items(names.size) {
    number = remaining.remove(choice % remaining.size)
    expect contest.withdraw(number - 1) == drawn.withdraw(number - 1)
  }

  expect numbers(contest.drawn.entries) == remaining and contest.withdrawn() == drawn.withdrawn
  expect_rotation(contest, drawn, districts)
  expect_fair(contest, districts, remaining.sorted())
}

test "no district's order depends on the order in which candidates or districts were entered" (
  names: List<FullName>,
  first: u8,
  others: List<u8>,
  seed: u16,
) {
  people = people_of(names, 0)
  districts = districts_of(first, others)
  var other_people = copy people, other_districts = copy districts, rng = random.new(seed)
  rng.shuffle(edit other_people)
  rng.shuffle(edit other_districts)

  one = Contest(settled_ballot(people), districts)
  other = Contest(settled_ballot(other_people), other_districts)
  for district in districts {
    expect one.ballot(district).entries().map(entry => people[entry.index])
      == other.ballot(district).entries().map(entry => other_people[entry.index])
  }
}
