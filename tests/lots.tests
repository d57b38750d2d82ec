// Settling groups of namesakes by lot.

import ballotorder { Alphabet, Ballot }
import ./draw { draw }
import ./helpers {
  ballot_of, decisions, given_names_at, lot_of, lot_refusal, numbers, person, surname_at,
  three_ann_lees, two_groups, without_accents,
}

test "a group has everyone whose names both tie, and nobody who only shares the surname" {
  ballot = three_ann_lees()
  expect numbers(ballot.entries) == [2, 1, 3, 5, 4]
  expect ballot.unsettled_groups().map(numbers) == [[1, 3, 5]]
}

test "groups are listed from the top down" {
  expect two_groups().unsettled_groups().map(numbers) == [[2, 4], [1, 3]]
}

test "candidates with no given names can form a group, next to another with their surname" {
  ballot = ballot_of(["Ann Lee", "Lee", "Ann Lee", "Lee"])
  expect ballot.unsettled_groups().map(numbers) == [[2, 4], [1, 3]]
}

test "given names that are empty and that are only a space put two candidates in one group" {
  candidates = [person("Al", "Ward"), person("", "Ward"), person(" ", "Ward")]
  ballot = Ballot(Alphabet(draw), candidates, without_accents, without_accents)
  expect numbers(ballot.entries) == [2, 3, 1]
  expect ballot.unsettled_groups().map(numbers) == [[2, 3]]
}

test "a ballot without a full tie has no groups" {
  expect ballot_of(["Ann Lee", "Bo Lee", "Ann Ward"]).unsettled_groups().is_empty()
  expect ballot_of(["Ann Lee"]).unsettled_groups().is_empty()
  expect ballot_of([]).unsettled_groups().is_empty()
}

test "a lot puts its group in the order drawn, and moves nobody else" {
  var ballot = three_ann_lees()
  ballot.settle(lot_of([5, 1, 3]))
  expect numbers(ballot.entries) == [2, 5, 1, 3, 4]
  expect decisions(ballot.pairs()) == [surname_at(1), :lot, :lot, given_names_at(1)]
  expect decisions(ballot.ties()) == [:lot, :lot, given_names_at(1)]
  expect ballot.unsettled_groups().is_empty()
}

test "a lot's sentence numbers the candidates" {
  var ballot = three_ann_lees()
  ballot.settle(lot_of([5, 1, 3]))
  expect ballot.pairs()[1..3].map(pair => "{pair}") == [
    "Ann Lee (candidate 5) is above Ann Lee (candidate 1): both names tie, "
      + "and the lot put them in this order.",
    "Ann Lee (candidate 1) is above Ann Lée (candidate 3): both names tie, "
      + "and the lot put them in this order.",
  ]
}

test "a lot that moves nobody still settles its group, and no other" {
  var ballot = two_groups()
  ballot.settle(lot_of([2, 4]))
  expect numbers(ballot.entries) == [2, 4, 1, 3]
  expect decisions(ballot.pairs()) == [:lot, surname_at(1), :unresolved]
  expect ballot.unsettled_groups().map(numbers) == [[1, 3]]
  expect ballot != two_groups()
}

test "a lot needs each member of one group once, and nobody else" {
  ballot = three_ann_lees()
  expect lot_refusal(ballot, lot_of([5, 1])) == "the lot is missing candidate 3"
  expect lot_refusal(ballot, lot_of([5, 1, 1, 3])) == "the lot repeats candidate 1"
  expect lot_refusal(ballot, lot_of([5, 1, 3, 4]))
    == "the lot has candidate 4, who doesn't belong to the group of its first candidate"
  expect lot_refusal(ballot, lot_of([5, 1, 3, 9]))
    == "the lot has candidate 9, but there's no such candidate"
  expect lot_refusal(ballot, lot_of([2]))
    == "the lot has candidate 2, whose names don't both tie with anyone's"
  expect lot_refusal(ballot, lot_of([4, 5, 1, 3]))
    == "the lot has candidate 4, whose names don't both tie with anyone's"
  expect lot_refusal(ballot, []) == "the lot has no candidates"
}

test "a lot with several faults is refused for the one that's tested first" {
  ballot = three_ann_lees()
  expect lot_refusal(ballot, lot_of([5, 5, 4, 9]))
    == "the lot has candidate 9, but there's no such candidate"
  expect lot_refusal(ballot, lot_of([5, 5, 4])) == "the lot repeats candidate 5"
  expect lot_refusal(ballot, lot_of([5, 4, 5]))
    == "the lot has candidate 4, who doesn't belong to the group of its first candidate"
  expect lot_refusal(ballot, lot_of([5])) == "the lot is missing candidate 1"
}

test "one lot can't settle two groups" {
  var ballot = two_groups()
  expect ballot.settle([1, 3, 0, 2]) fails :not_in_group(0)
}

test "a second lot is refused, even if it's the same as the first" {
  var ballot = three_ann_lees()
  ballot.settle(lot_of([5, 1, 3]))
  expect lot_refusal(ballot, lot_of([1, 3, 5]))
    == "the group of candidate 1 has already been settled by a lot"
  expect lot_refusal(ballot, lot_of([5, 1, 3]))
    == "the group of candidate 5 has already been settled by a lot"
}

test "a second lot that's incomplete is refused for the topmost who is missing" {
  var ballot = three_ann_lees()
  ballot.settle(lot_of([5, 1, 3]))
  expect lot_refusal(ballot, lot_of([1, 3])) == "the lot is missing candidate 5"
  expect lot_refusal(ballot, lot_of([1])) == "the lot is missing candidate 5"
}

test "a number that's far outside the list is refused like any other" {
  expect lot_refusal(ballot_of([]), [0]) == "the lot has candidate 1, but there's no such candidate"
  expect lot_refusal(two_groups(), [0, -1])
    == "the lot has candidate 0, but there's no such candidate"
  expect lot_refusal(two_groups(), [Int.max_value()])
    == "the lot has candidate 9223372036854775808, but there's no such candidate"
}
