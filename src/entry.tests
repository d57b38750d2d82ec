import ./alphabet { Alphabet, AlphabetError }
import ./ballot { Ballot }
import /tests/draw { draw }
import /tests/helpers { NotListed, as_written }

fn without_particle(name: Str) -> Text { name.trim_prefix("Al").trim() }

fn never_listed(name: Str) -> Text { fail NotListed { name } }

// Enters this candidate after two others, and returns their entry.
fn third_entry<E>(
  candidate: Candidate,
  surname_lookup: readonly fn(Str) -> Text fails E,
  given_lookup: readonly fn(Str) -> Text fails E,
) -> Entry fails AlphabetError | NameError | E {
  candidates = [Candidate { surname: "Ruiz" }, Candidate { surname: "Ward" }, candidate]
  ballot = Ballot(Alphabet(draw), candidates, surname_lookup, given_lookup)
  ballot.entries.first_where(entry => entry.index == 2) else panic("everyone is on the ballot")
}

test "each name goes through its own lookup" {
  entry =
    third_entry(Candidate { surname: "Al Rashid", given_names: "Al" }, without_particle, as_written)
  expect entry.surname_key == Key("RASHID") and entry.given_key == Key("AL")
}

test "blank given names aren't looked up" {
  entry = third_entry(
    Candidate { surname: "Sukarno", given_names: each("", " ") },
    as_written,
    never_listed,
  )
  expect entry.given_key == Key.empty()
}

test "a lookup's own failure reaches the caller" {
  candidate = Candidate { surname: "Lee", given_names: "Ann" }
  expect third_entry(candidate, never_listed, as_written) fails NotListed { name: "Ruiz" }
  expect third_entry(candidate, as_written, never_listed) fails NotListed { name: "Ann" }
}

fn refusal(surname: Str, given_names: Str) -> Text {
  _ = third_entry(
    Candidate { surname, given_names },
    without_particle,
    without_particle,
  ) catch problem {
    return "{problem}"
  }

  "accepted"
}

test "a refusal names the candidate and what the lookup returned" {
  expect refusal("Al Núñez", "Eva")
    == `the lookup spells the surname "Al Núñez" of candidate 3 as "Núñez", `
      + "but 'ú' (U+00FA) isn't a hyphen or a letter from A to Z"
  expect refusal("Lee-", "Eva")
    == `the lookup spells the surname "Lee-" of candidate 3 as "Lee-", `
      + "but a hyphen needs a letter on each side"
}

test "a name that the lookup erases doesn't go to the top of the ballot" {
  expect refusal("", "Eva")
    == `the lookup spells the surname "" of candidate 3 as "", but it has no letters`
  expect refusal("Lee", "Al")
    == `the lookup spells the given names "Al" of candidate 3 as "", but it has no letters`
}

test "if neither name can be used, the surname is blamed" {
  expect refusal("Lee-", "Al")
    == `the lookup spells the surname "Lee-" of candidate 3 as "Lee-", `
      + "but a hyphen needs a letter on each side"
}
