// What the tests share. As in an office, a candidate's number counts from 1. The package takes and
// gives indexes, which count from 0, so `index_of`, `lot_of` and `numbers` convert.

import ballotorder { Alphabet, Ballot, Candidate, Contest, Decision, Entry, Pair, Position }
import unicode
import ./draw { draw }

// A lookup that changes nothing.
pub fn as_written(name: Str) -> Text { name }

// A lookup that just drops accents. Case and everything else are left for the package to handle.
pub fn without_accents(name: Str) -> Text {
  var letters = ""
  for character in unicode.nfd(name).chars {
    if character is not '\u{300}'..='\u{36f}' { letters.push_char(character) }
  }

  letters
}

// How a test's own lookup fails.
pub data NotListed { name: Text }

pub fn person(given_names: Str, surname: Str) -> Candidate { Candidate { surname, given_names } }

// Each name is written as it's printed: "Given Names Surname", or just "Surname".
pub fn ballot_of(names: [Str]) -> Ballot {
  candidates = names.map(name => {
    (start, last_word) = name.cut_last(' ')
    if last_word is some(surname) { person(start, surname) } else { person("", name) }
  })

  Ballot(Alphabet(draw), candidates, without_accents, without_accents)
}

pub fn four_candidates() -> Ballot { ballot_of(["Bo Lee", "Al Ward", "Eva Martel", "Ana Martín"]) }

pub fn three_ann_lees() -> Ballot {
  ballot_of(["Ann Lee", "Al Ward", "Ann Lée", "Bo Lee", "Ann Lee"])
}

pub fn two_groups() -> Ballot { ballot_of(["Ann Lee", "Al Ward", "Ann Lee", "Al Ward"]) }

// For generated lists. With so few names, most lists have several groups.
pub table FullName | text: Str {
  ann_lee          | "Ann Lee"
  accented         | "Ann Lée"
  bo_lee           | "Bo Lee"
  lee              | "Lee"
  ann_ward         | "Ann Ward"
}

// The models search the whole list for each candidate at each step, so long lists are too slow.
pub type FewNames = List<FullName> where it.size <= 24

pub fn numbers(entries: [Entry]) -> List<Int> { entries.map(entry => entry.index + 1) }

pub fn index_of(number: Int) -> Int { number - 1 }

pub fn lot_of(drawn: [Int]) -> List<Int> { drawn.map(index_of) }

pub fn decisions(pairs: [Pair]) -> List<Decision> { pairs.map(pair => pair.decision) }

pub fn surname_at(letter: Int) -> Decision { :surname(Position { part: 1, letter }) }

pub fn given_names_at(letter: Int) -> Decision { :given_names(Position { part: 1, letter }) }

// Returns the message for a lot, and expects a refusal to leave the ballot as it was. The lot has
// indexes, as it does for `settle`.
pub fn lot_refusal(ballot: Ballot, lot: [Int]) -> Text {
  var tried = copy ballot
  tried.settle(lot) catch problem {
    expect tried == ballot
    return "{problem}"
  }

  "accepted"
}

pub fn rotation_refusal(ballot: Ballot, districts: [Int]) -> Text {
  _ = Contest(ballot, districts) catch problem { return "{problem}" }
  "accepted"
}

pub fn surnames_in(contest: Contest, district: Int) -> Text {
  contest.ballot(district).entries().map(entry => entry.candidate.surname).join(", ")
}

pub fn first_places(contest: Contest) -> List<Text> {
  contest.first_places().map(first => "{first.entry.candidate.surname} {first.districts}")
}
