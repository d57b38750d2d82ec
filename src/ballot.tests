import ./comparison { Position }
import /tests/draw { draw }
import /tests/helpers { NotListed, as_written, ballot_of }

fn order_of(names: [Str]) -> List<Int> { ballot_of(names).entries.map(entry => entry.index) }

test "surnames follow the drawn alphabet" {
  ballot = ballot_of(["Adams", "Miller", "Mille-Roy", "Lee", "Mille", "Ruiz"])
  expect ballot.entries.map(entry => entry.candidate.surname)
    == ["Ruiz", "Mille", "Mille-Roy", "Miller", "Adams", "Lee"]
}

test "given names count only when the surnames tie" {
  expect order_of(["Ann Lee", "Rob Lee", "Rob Leek", "Lou Ruiz", "Lee"]) == [3, 4, 1, 0, 2]
}

test "candidates with the same names are all kept, in the order that they were entered" {
  expect order_of(["Ann Lee", "ANN LEE", "Ruiz", "Ann Lee"]) == [2, 0, 1, 3]
}

test "a ballot may have one candidate or none" {
  expect order_of(["Lee"]) == [0]
  expect order_of([]).is_empty()
}

test "a lookup may be a table, which fails for a name that it lacks" {
  spellings = Map<Text, Text>.of_pairs([("de la Cruz", "CRUZ"), ("Ñúñez", "NUNEZ")])
  var candidates: List<Candidate> = [
    Candidate { surname: "de la Cruz", given_names: "Ana" },
    Candidate { surname: "Ñúñez", given_names: "Eva" },
  ]

  ballot = Ballot(
    Alphabet(draw),
    candidates,
    name => spellings.get(name) else fail NotListed { name },
    as_written,
  )
  expect ballot.entries.map(entry => entry.candidate) == candidates.reversed()

  candidates.push(Candidate { surname: "Lee" })
  expect Ballot(
    Alphabet(draw),
    candidates,
    name => spellings.get(name) else fail NotListed { name },
    as_written,
  ) fails NotListed { name: "Lee" }
}

test "the first name that can't be used is reported" {
  expect ballot_of(["Lee", "Ana María Ruiz", "O'Neil"]) fails NameError {
    index: 1,
    field: :given_names,
    ..,
  }
}

test "each pair of neighbors has the position that decided it" {
  ballot = ballot_of(["Mille-Roy", "Miller", "Ruiz", "Mille"])
  expect ballot.pairs().map(pair => (pair.above.index, pair.below.index, pair.decision)) == [
    (2, 3, :surname(Position { part: 1, letter: 1 })),
    (3, 0, :surname(Position { part: 2, letter: 1 })),
    (0, 1, :surname(Position { part: 1, letter: 6 })),
  ]

  expect ballot.ties().is_empty()
}

test "every tie is reported, whether or not given names settle it" {
  ballot = ballot_of(["Ann Lee", "Ann Ruiz", "Amy Lee", "ANN LEE", "Ward", "Ward"])
  expect ballot.ties().map(pair => (pair.above.index, pair.below.index, pair.decision)) == [
    (4, 5, :unresolved),
    (2, 0, :given_names(Position { part: 1, letter: 2 })),
    (0, 3, :unresolved),
  ]
}

test "a ballot with one candidate or none has no pairs" {
  expect ballot_of(["Lee"]).pairs().is_empty() and ballot_of([]).pairs().is_empty()
}
