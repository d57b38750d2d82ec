// Settling full ties by lot.

import ./helpers { ballot_of, numbers, three_ann_lees, two_groups }

test "a group has everyone whose names both tie, and nobody who only shares the surname" {
  ballot = three_ann_lees()
  expect numbers(ballot.entries) == [2, 1, 3, 5, 4]
  expect ballot.unsettled_groups().map(numbers) == [[1, 3, 5]]
}

test "groups are listed from the top down" {
  expect two_groups().unsettled_groups().map(numbers) == [[2, 4], [1, 3]]
}

test "candidates with no given names can form a group, next to another with their surname" {
  ballot = ballot_of(["Ann Lee", "Lee", "Ann Lee", "Lee"])
  expect ballot.unsettled_groups().map(numbers) == [[2, 4], [1, 3]]
}

test "a ballot without a full tie has no groups" {
  expect ballot_of(["Ann Lee", "Bo Lee", "Ann Ward"]).unsettled_groups().is_empty()
  expect ballot_of(["Ann Lee"]).unsettled_groups().is_empty()
  expect ballot_of([]).unsettled_groups().is_empty()
}
