// What the tests of lots, rotation and withdrawal share. They number the candidates from 1, as an
// office does.

import ballotorder { Alphabet, Ballot, Candidate, Decision, Entry, Pair, Position }
import text_search
import ./draw { draw }

fn without_accents(name: Str) -> Text { text_search.fold(name) }

// Each name is written as "Given Surname" or "Surname".
pub fn ballot_of(names: [Str]) -> Ballot {
  candidates = names.map(name => {
    (first, rest) = name.cut(' ')
    if rest is some(surname) {
      Candidate { surname, given_names: first }
    } else {
      Candidate { surname: first }
    }
  })

  Ballot(Alphabet(draw), candidates, without_accents, without_accents)
}

pub fn four_candidates() -> Ballot { ballot_of(["Bo Lee", "Al Ward", "Eva Martel", "Ana Martín"]) }

pub fn three_ann_lees() -> Ballot {
  ballot_of(["Ann Lee", "Al Ward", "Ann Lée", "Bo Lee", "Ann Lee"])
}

pub fn two_groups() -> Ballot { ballot_of(["Ann Lee", "Al Ward", "Ann Lee", "Al Ward"]) }

pub fn numbers(entries: [Entry]) -> List<Int> { entries.map(entry => entry.index + 1) }

pub fn candidate(number: Int) -> Int { number - 1 }

pub fn lot_of(drawn: [Int]) -> List<Int> { drawn.map(number => number - 1) }

pub fn decisions(pairs: [Pair]) -> List<Decision> { pairs.map(pair => pair.decision) }

pub fn surname_at(letter: Int) -> Decision { :surname(Position { part: 1, letter }) }

pub fn given_names_at(letter: Int) -> Decision { :given_names(Position { part: 1, letter }) }
