// How the package calls a caller's lookups. A lookup can't edit anything, but it may log, and that
// lets a test see each call.

import ballotorder { Alphabet, Ballot, Candidate, Key, NameError }
import system { FakeLog }
import ./draw { draw }
import ./helpers { NotListed }

with Log = FakeLog.new()

fn logged_lookup(field: Str, name: Str) -> Text {
  Log.line("{field} {name}")
  if name == "Unlisted" { fail NotListed { name } }
  name
}

fn logged_ballot(candidates: [Candidate]) -> Ballot {
  Ballot(
    Alphabet(draw),
    candidates,
    name => logged_lookup("surname", name),
    name => logged_lookup("given", name),
  )
}

// The log puts quotes round each value.
fn calls() -> List<Text> { Log.lines.map(line => line.replace("\"", "")) }

// With so few names, they often repeat, and they often don't tie.
table Name | text: Str {
  lee      | "Lee"
  ruiz     | "Ruiz"
  li_wu    | "Li-Wu"
}

test "each name is looked up once, in the order entered, and never again" (
  names: List<(Name, Name?)>,
) {
  var candidates = List<Candidate>(), expected = List<Text>()
  for (surname, given) in names {
    candidates.push(Candidate { surname: surname.text, given_names: given?.text else " " })
    expected.push("surname {surname.text}")
    if given is some(name) { expected.push("given {name.text}") }
  }

  ballot = logged_ballot(candidates)
  _ = "{ballot.pairs()} {ballot.ties()}"
  expect calls() == expected
}

test "a lookup that fails isn't asked again, and nor is any later name" {
  candidates: List<Candidate> = [
    Candidate { surname: "Lee", given_names: "Unlisted" },
    Candidate { surname: "Ruiz" },
  ]

  expect logged_ballot(candidates) fails NotListed { name: "Unlisted" }
  expect calls() == ["surname Lee", "given Unlisted"]
}

test "a refusal quotes the answer that it already has, and stops there" {
  candidates: List<Candidate> = [
    Candidate { surname: "O'Neil", given_names: "Ann" },
    Candidate { surname: "Unlisted" },
  ]

  expect logged_ballot(candidates) fails NameError { index: 0, spelling: "O'Neil", .. }
  expect calls() == ["surname O'Neil"]
}

// The claims on `Ballot.new` don't cover such a lookup. A repeated name is for two_keys.tests.
test "a lookup that answers at random loses nobody" (size: u8) {
  candidates = List.filled_by(size, n => Candidate { surname: "Lee {n}", given_names: "{n}" })
  ballot = Ballot(Alphabet(draw), candidates, _ => any_letter(), _ => any_letter())
  expect ballot.entries.sorted_by(entry => entry.index).map(entry => entry.candidate) == candidates
  expect ballot.entries.map(entry => (rank(entry.surname_key), rank(entry.given_key))).is_sorted()
}

fn rank(key: Key) -> Int { draw.find_bytes("{key}") else panic("the key is one letter") }

fn any_letter() -> Text { "{Char(draw[Random.below(26)])}" }
