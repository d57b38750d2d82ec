import ./comparison { Position }
import /tests/draw { draw }

fn as_written(name: Str) -> Text { name }

// Each name is written as "Surname" or "Surname, Given".
fn ballot_of(names: [Str]) -> Ballot {
  candidates = names.map(name => {
    (surname, given_names) = name.cut_text(", ")
    Candidate { surname, given_names: given_names else "" }
  })

  Ballot(Alphabet(draw), candidates, as_written, as_written)
}

fn order_of(names: [Str]) -> List<Int> { ballot_of(names).entries.map(entry => entry.index) }

test "surnames follow the drawn alphabet" {
  ballot = ballot_of(["Adams", "Miller", "Mille-Roy", "Lee", "Mille", "Ruiz"])
  expect ballot.entries.map(entry => entry.candidate.surname)
    == ["Ruiz", "Mille", "Mille-Roy", "Miller", "Adams", "Lee"]
}

test "given names count only when the surnames tie" {
  expect order_of(["Lee, Ann", "Lee, Rob", "Leek, Rob", "Ruiz, Lou", "Lee"]) == [3, 4, 1, 0, 2]
}

test "candidates with the same names are all kept, in the order that they were entered" {
  expect order_of(["Lee, Ann", "LEE, ANN", "Ruiz", "Lee, Ann"]) == [2, 0, 1, 3]
}

test "a ballot may have one candidate or none" {
  expect order_of(["Lee"]) == [0]
  expect order_of([]).is_empty()
}

data NotListed { name: Text }

test "a lookup may be a table, which fails for a name that it lacks" {
  spellings = Map<Text, Text>.of_pairs([("de la Cruz", "CRUZ"), ("Ñúñez", "NUNEZ")])
  var candidates: List<Candidate> = [
    Candidate { surname: "de la Cruz", given_names: "Ana" },
    Candidate { surname: "Ñúñez", given_names: "Eva" },
  ]

  ballot = Ballot(
    Alphabet(draw),
    candidates,
    name => spellings.get(name) else fail NotListed { name },
    as_written,
  )
  expect ballot.entries.map(entry => entry.candidate) == candidates.reversed()

  candidates.push(Candidate { surname: "Lee" })
  expect Ballot(
    Alphabet(draw),
    candidates,
    name => spellings.get(name) else fail NotListed { name },
    as_written,
  ) fails NotListed { name: "Lee" }
}

test "the first name that can't be used is reported" {
  expect ballot_of(["Lee", "Ruiz, Ana María", "O'Neil"]) fails NameError {
    index: 1,
    field: :given_names,
    ..,
  }
}

test "each pair of neighbors has the position that decided it" {
  ballot = ballot_of(["Mille-Roy", "Miller", "Ruiz", "Mille"])
  expect ballot.pairs().map(pair => (pair.above.index, pair.below.index, pair.decision)) == [
    (2, 3, :surname(Position { part: 1, letter: 1 })),
    (3, 0, :surname(Position { part: 2, letter: 1 })),
    (0, 1, :surname(Position { part: 1, letter: 6 })),
  ]

  expect ballot.ties().is_empty()
}

test "every tie is reported, whether or not given names settle it" {
  ballot = ballot_of(["Lee, Ann", "Ruiz, Ann", "Lee, Amy", "LEE, ANN", "Ward", "Ward"])
  expect ballot.ties().map(pair => (pair.above.index, pair.below.index, pair.decision)) == [
    (4, 5, :unresolved),
    (2, 0, :given_names(Position { part: 1, letter: 2 })),
    (0, 3, :unresolved),
  ]
}

test "a ballot with one candidate or none has no pairs" {
  expect ballot_of(["Lee"]).pairs().is_empty() and ballot_of([]).pairs().is_empty()
}
