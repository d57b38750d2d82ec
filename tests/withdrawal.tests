// Withdrawing a candidate.

import ballotorder { Ballot, Contest, Rotation }
import ./helpers {
  ballot_of, decisions, first_places, four_candidates, given_names_at, index_of, lot_of,
  lot_refusal, numbers, surname_at, surnames_in, three_ann_lees,
}

test "a withdrawn candidate comes off the ballot, and the new neighbors are explained" {
  var ballot = four_candidates()
  expect numbers(ballot.entries) == [2, 4, 3, 1] and ballot.withdrawn.is_empty()

  ballot.withdraw(index_of(3))
  expect numbers(ballot.entries) == [2, 4, 1]
  expect "{ballot.pairs()[1]}"
    == "Ana Martín is above Bo Lee: MARTIN and LEE first differ at letter 1, "
      + "where M was drawn before L."
  expect ballot.withdrawn.map(entry => "{entry.candidate}") == ["Eva Martel"]
  expect numbers(ballot.withdrawn) == [3]
}

test "a withdrawal gives back the entry that it took off" {
  var ballot = four_candidates()
  ward = ballot.withdraw(index_of(2))
  expect "{ward.candidate}" == "Al Ward" and numbers([ward]) == [2]

  var contest = Contest(ballot, [19, 12, 14])
  lee = contest.withdraw(index_of(1))
  expect "{lee.candidate}" == "Bo Lee" and numbers([lee]) == [1]
  expect contest.withdraw(index_of(1)) fails :already_withdrawn(0)
  expect contest.withdrawn() == [lee, ward]
}

// Returns the message for a withdrawal, and expects a refusal to leave the ballot as it was.
fn withdrawal_refusal(ballot: Ballot, index: Int) -> Text {
  var tried = copy ballot
  tried.withdraw(index) catch problem {
    expect tried == ballot
    return "{problem}"
  }

  "accepted"
}

test "only someone who's on the ballot can withdraw" {
  var ballot = four_candidates()
  ballot.withdraw(index_of(3))
  expect withdrawal_refusal(ballot, index_of(3)) == "candidate 3 has already withdrawn"
  expect withdrawal_refusal(ballot, index_of(5)) == "candidate 5 isn't in the candidate list"
  expect numbers(ballot.entries) == [2, 4, 1]

  ballot.withdraw(index_of(4))
  expect numbers(ballot.entries) == [2, 1]
}

test "a number that's far outside the list is refused like any other" {
  expect withdrawal_refusal(ballot_of([]), 0) == "candidate 1 isn't in the candidate list"
  expect withdrawal_refusal(four_candidates(), -1) == "candidate 0 isn't in the candidate list"
  expect withdrawal_refusal(four_candidates(), Int.max_value())
    == "candidate 9223372036854775808 isn't in the candidate list"
}

test "the rest of a settled group stay in the order drawn, still decided by lot" {
  var ballot = three_ann_lees()
  ballot.settle(lot_of([5, 1, 3]))
  ballot.withdraw(index_of(1))
  expect numbers(ballot.entries) == [2, 5, 3, 4]
  expect decisions(ballot.pairs()) == [surname_at(1), :lot, given_names_at(1)]
  expect "{ballot.pairs()[1]}"
    == "Ann Lee (candidate 5) is above Ann Lée (candidate 3): both names tie, "
      + "and the lot put them in this order."
  expect ballot.ties().map(tie => numbers([tie.above, tie.below])) == [[5, 3], [3, 4]]
  expect ballot.settle(lot_of([3, 5])) fails :already_settled(2)
}

test "an unsettled group's lot is for those who remain" {
  var ballot = three_ann_lees()
  ballot.withdraw(index_of(3))
  expect ballot.unsettled_groups().map(numbers) == [[1, 5]]
  expect lot_refusal(ballot, lot_of([5, 1, 3])) == "the lot has candidate 3, who has withdrawn"

  ballot.settle(lot_of([5, 1]))
  expect numbers(ballot.entries) == [2, 5, 1, 4]
}

test "a lot's first withdrawn candidate is named, whatever else is wrong with it" {
  var ballot = three_ann_lees()
  ballot.withdraw(index_of(2))
  ballot.withdraw(index_of(3))
  expect lot_refusal(ballot, lot_of([3])) == "the lot has candidate 3, who has withdrawn"
  expect lot_refusal(ballot, lot_of([4, 9, 4, 3, 2]))
    == "the lot has candidate 3, who has withdrawn"
}

test "a lot's other refusals keep the candidates' numbers" {
  var ballot = three_ann_lees()
  ballot.withdraw(index_of(2))
  expect lot_refusal(ballot, lot_of([3, 1])) == "the lot is missing candidate 5"
  expect lot_refusal(ballot, lot_of([5, 6]))
    == "the lot has candidate 6, but there's no such candidate"
}

test "someone who's left alone needs no lot, and the withdrawn are listed as they were entered" {
  var ballot = three_ann_lees()
  ballot.withdraw(index_of(5))
  ballot.withdraw(index_of(1))
  expect numbers(ballot.entries) == [2, 3, 4]
  expect ballot.unsettled_groups().is_empty()
  expect numbers(Contest(ballot, [7]).ballot(7).entries()) == [2, 3, 4]
  expect numbers(ballot.withdrawn) == [1, 5]
  expect ballot.settle(lot_of([3])) fails :in_no_group(2)
}

test "a lot for the last of a settled group isn't refused as a second lot" {
  var ballot = three_ann_lees()
  ballot.settle(lot_of([5, 1, 3]))
  ballot.withdraw(index_of(5))
  ballot.withdraw(index_of(1))
  expect lot_refusal(ballot, lot_of([3]))
    == "the lot has candidate 3, whose names don't both tie with anyone's"
}

fn orders(contest: Contest) -> List<Text> {
  contest.districts.map(district => surnames_in(contest, district))
}

test "a candidate who withdraws from a contest comes off every district's ballot" {
  var contest = Contest(four_candidates(), [19, 12, 14])
  contest.withdraw(index_of(1))
  expect orders(contest) == ["Ward, Martín, Martel", "Martín, Martel, Ward", "Martel, Ward, Martín"]
  expect first_places(contest) == ["Ward [12]", "Martín [14]", "Martel [19]"]
  expect numbers(contest.withdrawn()) == [1]
}

// If Ward's name were only struck out, Martín would be first in two districts, and Lee in none.
test "those who remain are rotated afresh, so nobody inherits a withdrawn candidate's places" {
  var contest = Contest(four_candidates(), [19, 12, 14])
  contest.withdraw(index_of(2))
  expect orders(contest) == ["Martín, Martel, Lee", "Martel, Lee, Martín", "Lee, Martín, Martel"]
  expect first_places(contest) == ["Martín [12]", "Martel [14]", "Lee [19]"]
  expect "{contest.ballot(19).pairs()[0]}"
    == "Bo Lee is above Ana Martín: the rotation for district 19 moves 2 names "
      + "from the top to the bottom."
}

test "a contest keeps its lots, and knows who withdrew before it was rotated" {
  var ballot = three_ann_lees()
  ballot.settle(lot_of([5, 1, 3]))
  ballot.withdraw(index_of(4))
  var contest = Contest(ballot, [1, 2])
  contest.withdraw(index_of(1))
  expect contest.ties().map(tie => numbers([tie.above, tie.below])) == [[5, 3]]
  expect decisions(contest.ties()) == [:lot]
  expect numbers(contest.withdrawn()) == [1, 4]

  before = orders(contest)
  expect contest.withdraw(index_of(4)) fails :already_withdrawn(3)
  expect contest.withdraw(index_of(6)) fails :no_such_candidate(5)
  expect orders(contest) == before and numbers(contest.withdrawn()) == [1, 4]
}

test "the last candidate may withdraw, which leaves every ballot empty" {
  var contest = Contest(ballot_of(["Al Ward"]), [1, 2])
  contest.withdraw(index_of(1))
  district = contest.ballot(each(1, 2))
  expect district.entries().is_empty() and district.pairs().is_empty()
  expect contest.first_places().is_empty()
}

test "a withdrawal from a contest doesn't reach a ballot that the caller already holds" {
  ballot = four_candidates()
  var contest = Contest(ballot, [19, 12, 14])
  held = contest.ballot(14)
  contest.withdraw(index_of(2))
  expect numbers(ballot.entries) == [2, 4, 3, 1] and numbers(held.entries()) == [4, 3, 1, 2]
  expect numbers(contest.ballot(14).entries()) == [3, 1, 4]
}

test "rotating a contest's own drawn order changes the districts, and keeps its withdrawals" {
  var contest = Contest(four_candidates(), [19, 12, 14])
  contest.withdraw(index_of(2))
  corrected = Contest(contest.drawn, [12, 14, 20])
  expect corrected.districts == [12, 14, 20]
  expect orders(corrected) == ["Martín, Martel, Lee", "Martel, Lee, Martín", "Lee, Martín, Martel"]
  expect corrected.withdrawn().map(entry => "{entry.candidate}") == ["Al Ward"]
}

test "rotating a contest's own drawn order after a withdrawal needs no new lot" {
  var ballot = ballot_of(["Ann Lee", "Al Ward", "Ann Lee"])
  ballot.settle(lot_of([3, 1]))
  var contest = Contest(ballot, [1, 2])
  contest.withdraw(index_of(2))

  corrected = Contest(contest.drawn, [5, 9, 7])
  for district in [5, 9] {
    expect numbers(corrected.ballot(district).entries()) == [3, 1]
    expect decisions(corrected.ballot(district).pairs()) == [:lot]
  }

  expect numbers(corrected.ballot(7).entries()) == [1, 3]
  expect decisions(corrected.ballot(7).pairs()) == [:rotation(Rotation { district: 7, moved: 1 })]
  expect numbers(corrected.first_places().map(first => first.entry)) == [3, 1]
  expect corrected.first_places().map(first => first.districts) == [[5, 9], [7]]
}

test "a ballot and a contest that was made from it don't share withdrawals" {
  var ballot = four_candidates()
  var contest = Contest(ballot, [19, 12, 14])
  contest.withdraw(index_of(2))
  expect first_places(Contest(ballot, [12, 14, 20]))[0] == "Ward [12]"

  ballot.withdraw(index_of(1))
  expect numbers(contest.ballot(12).entries()) == [4, 3, 1]
}
