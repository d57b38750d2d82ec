// How `Ballot.new` calls a caller's lookups, and what it does with their answers. Lookups that give
// one name two keys are in two_keys.tests.

import ballotorder { Alphabet, Ballot, Candidate, Key, NameError }
import system { FakeLog }
import ./draw { draw }
import ./helpers { NotListed, as_written, person }

with Log = FakeLog.new()

fn without_particle(name: Str) -> Text { name.trim_prefix("Al").trim() }

fn never_listed(name: Str) -> Text { fail NotListed { name } }

test "each name goes through its own lookup" {
  entry =
    Ballot(Alphabet(draw), [person("Al", "Al Rashid")], without_particle, as_written).entries[0]
  expect entry.surname_key == Key("RASHID") and entry.given_key == Key("AL")
}

test "blank given names aren't looked up" {
  candidates = [person("", "Ruiz"), person(each("", " "), "Sukarno")]
  ballot = Ballot(Alphabet(draw), candidates, as_written, never_listed)
  expect ballot.entries.map(entry => entry.given_key) == [Key.empty(), Key.empty()]
}

test "a lookup's own failure reaches the caller" {
  candidates = [person("Ann", "Lee")]
  expect Ballot(Alphabet(draw), candidates, never_listed, as_written) fails NotListed {
    name: "Lee",
  }

  expect Ballot(Alphabet(draw), candidates, as_written, never_listed) fails NotListed {
    name: "Ann",
  }
}

// Two candidates with good names are entered first, so a message that always blamed candidate 1
// would be caught.
fn refusal_as_candidate_3(candidate: Candidate) -> Text {
  candidates = [person("", "Ruiz"), person("", "Ward"), candidate]
  _ = Ballot(Alphabet(draw), candidates, without_particle, without_particle) catch problem {
    return "{problem}"
  }

  "accepted"
}

test "a refusal names the candidate and what the lookup returned" {
  expect refusal_as_candidate_3(person("Eva", "Al Núñez"))
    == `the lookup spells the surname "Al Núñez" of candidate 3 as "Núñez", `
      + "but 'ú' (U+00FA) isn't a hyphen or a letter from A to Z"
  expect refusal_as_candidate_3(person("Eva", "Lee-"))
    == `the lookup spells the surname "Lee-" of candidate 3 as "Lee-", `
      + "but a hyphen needs a letter on each side"
}

test "a name that the lookup erases doesn't go to the top of the ballot" {
  expect refusal_as_candidate_3(person("Eva", ""))
    == `the lookup spells the surname "" of candidate 3 as "", but it has no letters`
  expect refusal_as_candidate_3(person("Al", "Lee"))
    == `the lookup spells the given names "Al" of candidate 3 as "", but it has no letters`
}

test "if neither name can be used, the surname is blamed" {
  expect refusal_as_candidate_3(person("Al", "Lee-"))
    == `the lookup spells the surname "Lee-" of candidate 3 as "Lee-", `
      + "but a hyphen needs a letter on each side"
}

// A lookup can't edit anything, but it may log, and that lets a test see each call.
fn logged_lookup(field: Str, name: Str) -> Text {
  Log.line("{field} {name}")
  if name == "Unlisted" { fail NotListed { name } }
  name
}

fn logged_ballot(candidates: [Candidate]) -> Ballot {
  Ballot(
    Alphabet(draw),
    candidates,
    name => logged_lookup("surname", name),
    name => logged_lookup("given", name),
  )
}

// The log puts quotes round each value.
fn calls() -> List<Text> { Log.lines.map(line => line.replace("\"", "")) }

// With so few names, they often repeat, and they often don't tie.
table Name | text: Str {
  lee      | "Lee"
  ruiz     | "Ruiz"
  li_wu    | "Li-Wu"
}

test "each name is looked up once, in the order entered, and never again" (
  names: List<(Name, Name?)>,
) {
  var candidates = List<Candidate>(), expected = List<Text>()
  for (surname, given) in names {
    candidates.push(Candidate { surname: surname.text, given_names: given?.text else " " })
    expected.push("surname {surname.text}")
    if given is some(name) { expected.push("given {name.text}") }
  }

  ballot = logged_ballot(candidates)
  _ = "{ballot.pairs()} {ballot.ties()}"
  expect calls() == expected
}

test "a lookup that fails isn't asked again, and nor is any later name" {
  candidates: List<Candidate> = [
    Candidate { surname: "Lee", given_names: "Unlisted" },
    Candidate { surname: "Ruiz" },
  ]

  expect logged_ballot(candidates) fails NotListed { name: "Unlisted" }
  expect calls() == ["surname Lee", "given Unlisted"]
}

test "a refusal quotes the answer that it already has, and stops there" {
  candidates: List<Candidate> = [
    Candidate { surname: "O'Neil", given_names: "Ann" },
    Candidate { surname: "Unlisted" },
  ]

  expect logged_ballot(candidates) fails NameError { index: 0, spelling: "O'Neil", .. }
  expect calls() == ["surname O'Neil"]
}

// The claims on `Ballot.new` don't cover such a lookup. A repeated name is for two_keys.tests.
test "a lookup that answers at random loses nobody" (size: u8) {
  candidates = List.filled_by(size, n => Candidate { surname: "Lee {n}", given_names: "{n}" })
  ballot = Ballot(Alphabet(draw), candidates, _ => any_letter(), _ => any_letter())
  expect ballot.entries.sorted_by(entry => entry.index).map(entry => entry.candidate) == candidates
  expect ballot.entries.map(entry => (rank(entry.surname_key), rank(entry.given_key))).is_sorted()
}

fn rank(key: Key) -> Int { draw.find_bytes("{key}") else panic("the key is one letter") }

fn any_letter() -> Text { "{Char(draw[Random.below(26)])}" }
