// Rotates 200 candidates over 30,000 precincts, and reads every precinct's ballot and pairs. Then
// half of the candidates withdraw.

import ballotorder { Alphabet, Ballot, Candidate, Contest }
import random
import /tests/draw { draw }

const candidate_count = 200
const precinct_count = 30_000

// Each name is used twice, and they're entered in the draw's order.
fn nth_candidate(n: Int) -> Candidate {
  Candidate { surname: "Mc{Char(draw[n / 2 / 26])}{Char(draw[n / 2 % 26])}", given_names: "Ann" }
}

fn precinct_number(turn: Int) -> Int { 3 * turn + 1 }

fn main() {
  candidates = List.filled_by(candidate_count, nth_candidate)
  var ballot = Ballot(Alphabet(draw), candidates, name => name, name => name)

  // Each lot swaps two namesakes, so the candidate at a place has the index `place ^ 1`.
  for group in ballot.unsettled_groups() { ballot.settle([group[1].index, group[0].index]) }

  var numbers = List.filled_by(precinct_count, precinct_number), rng = random.new(1)
  rng.shuffle(edit numbers)
  var contest = Contest(ballot, numbers)

  // An office may keep all the ballots at once.
  ballots = contest.districts.map(number => contest.ballot(number))
  for turn, precinct in ballots {
    if precinct.district != precinct_number(turn) { panic("the precincts are out of order") }
    for place, entry in precinct.entries() {
      if entry.index != ((turn + place) % candidate_count) ^ 1 { panic("an order is wrong") }
    }

    rotations = precinct.pairs().count(pair => pair.decision is :rotation(_))
    if rotations != min(turn % candidate_count, 1) { panic("the decisions are wrong") }
  }

  for place, first in contest.first_places() {
    expected = List.filled_by(precinct_count / candidate_count, round => {
      precinct_number(round * candidate_count + place)
    })

    if first.districts != expected { panic("the first places are wrong") }
  }

  // One of each two namesakes withdraws, so the candidate at a place has the index `2 * place`.
  for index in 1..candidate_count by 2 { contest.withdraw(index) }
  remaining = candidate_count / 2
  for turn, number in contest.districts {
    expected = List.filled_by(remaining, place => 2 * ((turn + place) % remaining))
    if contest.ballot(number).entries().map(entry => Int(entry.index)) != expected {
      panic("an order is wrong after the withdrawals")
    }
  }
}
