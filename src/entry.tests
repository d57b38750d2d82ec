fn as_written(name: Str) -> Text { name }

fn without_particle(name: Str) -> Text { name.trim_prefix("Al").trim() }

data NotListed {}

fn never_listed(_name: Str) -> Text { fail NotListed {} }

test "each name goes through its own lookup" {
  keys =
    collate(0, Candidate { surname: "Al Rashid", given_names: "Al" }, without_particle, as_written)
  expect keys.surname == Key("RASHID") and keys.given == Key("AL")
}

test "blank given names aren't looked up" {
  keys = collate(
    0,
    Candidate { surname: "Sukarno", given_names: each("", " ") },
    as_written,
    never_listed,
  )
  expect keys.given == Key.empty()
}

test "a lookup's own failure reaches the caller" {
  candidate = Candidate { surname: "Lee", given_names: "Ann" }
  expect collate(0, candidate, never_listed, as_written) fails NotListed {}
  expect collate(0, candidate, as_written, never_listed) fails NotListed {}
}

fn refusal(surname: Str, given_names: Str) -> Text {
  _ = collate(
    2,
    Candidate { surname, given_names },
    without_particle,
    without_particle,
  ) catch problem {
    return "{problem}"
  }

  "accepted"
}

test "a refusal names the candidate and what the lookup returned" {
  expect refusal("Al Núñez", "Eva")
    == `the lookup spells the surname "Al Núñez" of candidate 3 as "Núñez", `
      + "but 'ú' (U+00FA) isn't a hyphen or a letter from A to Z"
  expect refusal("Lee-", "Eva")
    == `the lookup spells the surname "Lee-" of candidate 3 as "Lee-", `
      + "but a hyphen needs a letter on each side"
}

test "a name that the lookup erases doesn't go to the top of the ballot" {
  expect refusal("", "Eva")
    == `the lookup spells the surname "" of candidate 3 as "", but it has no letters`
  expect refusal("Lee", "Al")
    == `the lookup spells the given names "Al" of candidate 3 as "", but it has no letters`
}

test "if neither name can be used, the surname is blamed" {
  expect refusal("Lee-", "Al")
    == `the lookup spells the surname "Lee-" of candidate 3 as "Lee-", `
      + "but a hyphen needs a letter on each side"
}
