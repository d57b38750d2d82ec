import ./ballot { Ballot }
import ./entry { Candidate }
import /tests/draw { draw }
import /tests/helpers { as_written, ballot_of, person }

fn explanation(one: Str, other: Str) -> Text { "{ballot_of([one, other]).pairs()[0]}" }

test "an explanation names the letters that decided" {
  expect explanation("Eva Martel", "Ana Martin")
    == "Ana Martin is above Eva Martel: MARTIN and MARTEL first differ at letter 5, "
      + "where I was drawn before E."
}

test "an explanation says when a name is a prefix" {
  expect explanation("Miller", "Mille")
    == "Mille is above Miller: MILLE and MILLER first differ at letter 6, where MILLE has ended."
}

test "an explanation of a hyphenated name says which part decided" {
  expect explanation("Li-Lee", "Li-Wu")
    == "Li-Wu is above Li-Lee: LI-WU and LI-LEE first differ at letter 1 of part 2, "
      + "where W was drawn before L."
  expect explanation("Li-Wu", "Li")
    == "Li is above Li-Wu: LI and LI-WU first differ at letter 1 of part 2, where LI has ended."
  expect explanation("Liwu", "Li-Wu")
    == "Li-Wu is above Liwu: LI-WU and LIWU first differ at letter 3 of part 1, "
      + "where LI-WU has reached a hyphen."
}

test "a hyphenated name that runs out in its last part has ended" {
  expect explanation("Li-Wur", "Li-Wu")
    == "Li-Wu is above Li-Wur: LI-WU and LI-WUR first differ at letter 3 of part 2, "
      + "where LI-WU has ended."
}

test "an explanation of a tie says whether given names settled it" {
  expect explanation("Ann Lee", "Amy Lee")
    == "Amy Lee is above Ann Lee: their surnames tie as LEE, and the given names AMY and ANN "
      + "first differ at letter 2, where M was drawn before N."
  expect explanation("Rob Lee", "Lee")
    == "Lee is above Rob Lee: their surnames tie as LEE, and the first has no given names."
  expect explanation("Ann Lee", "ANN LEE")
    == "Ann Lee is above ANN LEE: their surnames tie as LEE, and given names don't settle it, "
      + "so they're in the order they were entered."
}

test "hyphenated given names are explained as surnames are" {
  expect explanation("Ann Lee", "Mary-Jo Lee")
    == "Mary-Jo Lee is above Ann Lee: their surnames tie as LEE, and the given names MARY-JO and "
      + "ANN first differ at letter 1 of part 1, where M was drawn before A."
}

test "given names that are only white space are read out as none" {
  candidates = [person("Rob", "Lee"), person(each(" ", "\t", "\u{a0}"), "Lee")]
  expect "{Ballot(Alphabet(draw), candidates, as_written, as_written).pairs()[0]}"
    == "Lee is above Rob Lee: their surnames tie as LEE, and the first has no given names."
}

test "a sentence names people as they were entered, and compares what the lookups gave" {
  candidates: List<Candidate> = [
    Candidate { surname: "de la Cruz", given_names: "M. José" },
    Candidate { surname: "de la Cruz", given_names: "Ana" },
    Candidate { surname: "de la Cruz", given_names: "Aná" },
    Candidate { surname: "de la Rosa", given_names: "Eva" },
  ]

  ballot = Ballot(
    Alphabet(draw),
    candidates,
    name => name.trim_prefix("de la "),
    name => name.replace(". ", "-").replace("é", "e").replace("á", "a"),
  )
  expect ballot.pairs().map(pair => "{pair}") == [
    "Eva de la Rosa is above M. José de la Cruz: ROSA and CRUZ first differ at letter 1, "
      + "where R was drawn before C.",
    "M. José de la Cruz is above Ana de la Cruz: their surnames tie as CRUZ, and the given names "
      + "M-JOSE and ANA first differ at letter 1 of part 1, where M was drawn before A.",
    "Ana de la Cruz is above Aná de la Cruz: their surnames tie as CRUZ, and given names don't "
      + "settle it, so they're in the order they were entered.",
  ]
}
