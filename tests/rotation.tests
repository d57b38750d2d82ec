// Rotating a ballot over a contest's districts.

import ballotorder { Contest, Decision, Rotation, UnknownDistrict }
import ./helpers {
  ballot_of, decisions, first_places, four_candidates, given_names_at, lot_of, numbers,
  rotation_refusal, surname_at, surnames_in, three_ann_lees, two_groups,
}

test "each higher district moves the top name to the bottom, whatever the gaps" {
  contest = Contest(four_candidates(), [19, 12, 14])
  expect contest.districts == [12, 14, 19]
  expect surnames_in(contest, 12) == "Ward, Martín, Martel, Lee"
  expect surnames_in(contest, 14) == "Martín, Martel, Lee, Ward"
  expect surnames_in(contest, 19) == "Martel, Lee, Ward, Martín"
}

test "a full turn brings back the drawn order" {
  contest = Contest(four_candidates(), [1, 2, 3, 4, 5, 6])
  expect contest.ballot(5).entries() == four_candidates().entries
  expect surnames_in(contest, 6) == "Martín, Martel, Lee, Ward"
}

test "a contest may have one candidate or none" {
  districts = [1, 2, 3, 4, 5, 6]
  district = each(1..7)
  expect surnames_in(Contest(ballot_of(["Al Ward"]), districts), district) == "Ward"
  expect Contest(ballot_of([]), districts).ballot(district).entries().is_empty()
}

test "bad districts are refused, even before an unsettled group" {
  ballot = each(four_candidates(), two_groups())
  expect rotation_refusal(ballot, [3, 7, 3]) == "district 3 is repeated"
  expect rotation_refusal(ballot, [2, 0]) == "district 0 has a number below 1"
  expect rotation_refusal(ballot, []) == "the contest has no districts"
}

test "of several bad districts, the lowest is named" {
  expect rotation_refusal(four_candidates(), [7, 7, 3, 3]) == "district 3 is repeated"
  expect rotation_refusal(four_candidates(), [3, 3, 0, -4]) == "district -4 has a number below 1"
}

test "a district outside the contest is refused" {
  contest = Contest(four_candidates(), [19, 12, 14])
  number = each(13, 11, 20, 0, Int.min_value(), Int.max_value())
  expect contest.ballot(number) fails UnknownDistrict { number }
  expect "{UnknownDistrict { number: 13 }}" == "district 13 isn't in the contest"
}

test "a ballot isn't rotated until its group is settled" {
  var ballot = three_ann_lees()
  expect rotation_refusal(ballot, [1, 2, 3])
    == "a lot is still needed for Ann Lee (candidate 1), Ann Lée (candidate 3), "
      + "Ann Lee (candidate 5)"

  ballot.settle(lot_of([5, 1, 3]))
  expect numbers(Contest(ballot, [1, 2, 3]).ballot(3).entries()) == [1, 3, 4, 2, 5]
}

test "the topmost group that's still unsettled is named" {
  var ballot = two_groups()
  expect rotation_refusal(ballot, [1, 2])
    == "a lot is still needed for Al Ward (candidate 2), Al Ward (candidate 4)"

  ballot.settle(lot_of([2, 4]))
  expect rotation_refusal(ballot, [1, 2])
    == "a lot is still needed for Ann Lee (candidate 1), Ann Lee (candidate 3)"

  ballot.settle(lot_of([3, 1]))
  contest = Contest(ballot, [1, 2])
  expect numbers(contest.ballot(1).entries()) == [2, 4, 3, 1]
  expect numbers(contest.ballot(2).entries()) == [4, 3, 1, 2]
}

fn rotation(district: Int, moved: Size) -> Decision { :rotation(Rotation { district, moved }) }

test "neighbors keep their decisions, and the rotation decides where the last is above the first" {
  contest = Contest(four_candidates(), [19, 12, 14])
  expect contest.ballot(12).pairs() == four_candidates().pairs()

  in_19 = contest.ballot(19).pairs()
  expect decisions(in_19) == [surname_at(1), rotation(19, 2), surname_at(1)]
  expect "{in_19[1]}"
    == "Bo Lee is above Al Ward: the rotation for district 19 moves 2 names "
      + "from the top to the bottom."

  in_14 = contest.ballot(14).pairs()
  expect decisions(in_14) == [surname_at(5), surname_at(1), rotation(14, 1)]
  expect "{in_14[2]}"
    == "Bo Lee is above Al Ward: the rotation for district 14 moves 1 name "
      + "from the top to the bottom."
}

test "full turns aren't counted" {
  contest = Contest(four_candidates(), [1, 2, 3, 4, 5, 6])
  expect contest.ballot(5).pairs() == four_candidates().pairs()
  expect "{contest.ballot(6).pairs()[2]}".contains("for district 6 moves 1 name from")
}

test "a district with one candidate or none has no pairs" {
  contest = Contest(each(ballot_of(["Al Ward"]), ballot_of([])), [1, 2, 3, 4, 5, 6])
  expect contest.ballot(each(1..7)).pairs().is_empty()
}

test "a tie is reported even where a rotation parts the two names" {
  var ballot = three_ann_lees()
  ballot.settle(lot_of([5, 1, 3]))
  contest = Contest(ballot, [1, 2, 3])
  expect decisions(contest.ballot(3).pairs())
    == [:lot, given_names_at(1), rotation(3, 2), surname_at(1)]
  expect contest.ties().map(tie => numbers([tie.above, tie.below])) == [[5, 1], [1, 3], [3, 4]]
}

test "namesakes whom a rotation swaps aren't said to be in their lot's order" {
  var ballot = ballot_of(["Ann Lee", "Ann Lee"])
  ballot.settle(lot_of([2, 1]))
  contest = Contest(ballot, [1, 2000])
  expect contest.ballot(2000).pairs().map(pair => "{pair}") == [
    "Ann Lee is above Ann Lee: the rotation for district 2000 moves 1 name "
      + "from the top to the bottom.",
  ]

  expect decisions(contest.ties()) == [:lot]
}

test "each candidate has the districts where they're first, even if there are none" {
  expect first_places(Contest(four_candidates(), [19, 12, 14]))
    == ["Ward [12]", "Martín [14]", "Martel [19]", "Lee []"]
}

test "with more districts than candidates, the top goes round again" {
  districts = [1, 2, 3, 4, 5, 6]
  expect first_places(Contest(four_candidates(), districts))
    == ["Ward [1, 5]", "Martín [2, 6]", "Martel [3]", "Lee [4]"]
  expect first_places(Contest(ballot_of(["Al Ward"]), districts)) == ["Ward [1, 2, 3, 4, 5, 6]"]
  expect first_places(Contest(ballot_of([]), districts)).is_empty()
}
