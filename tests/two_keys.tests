// Lookups that change their answers, as one might if its table were edited meanwhile.

import ballotorder { Alphabet, Ballot, Candidate, Key, NameError, TwoKeys }
import system { FakeLog }
import ./draw { draw }
import ./helpers { numbers, person }

with Log = FakeLog.new()

// A lookup can't edit anything, so the log counts the calls.
fn next_answer(answers: [Str]) -> Text {
  answer = answers[Log.lines.size]
  Log.line("looked up")
  answer
}

// The two lookups give these answers in turn, whatever they're asked.
fn ballot_with(candidates: [Candidate], answers: [Str]) -> Ballot {
  Log.lines.clear()
  Ballot(Alphabet(draw), candidates, _ => next_answer(answers), _ => next_answer(answers))
}

fn refusal(candidates: [Candidate], answers: [Str]) -> Text? {
  _ = ballot_with(candidates, answers) catch problem { return "{problem}" }
  none
}

fn two_ann_lees() -> List<Candidate> {
  [person("Ann", "Lee"), person("Al", "Ward"), person("Ann", "Lee")]
}

test "a surname that gets a second key is refused, before its given names are looked up" {
  expect refusal(two_ann_lees(), ["LI", "Ann", "Ward", "Al", "LEE", "Ann"])
    == `the lookup spells the surname "Lee" of candidate 3 as "LEE", `
      + "but the same text got the key LI for candidate 1, not LEE"
  expect Log.lines.size == 5
}

test "given names that get a second key are refused, and nobody later is looked up" {
  candidates = [
    person("Ann", "Lee"),
    person("Ann", "Ward"),
    person("Ann", "Ruiz"),
    person("Bo", "O'Neil"),
  ]
  expect refusal(candidates, ["Lee", "ANN", "Ward", "ANN", "Ruiz", "ANNE", "O'Neil", "Bo"])
    == `the lookup spells the given names "Ann" of candidate 3 as "ANNE", `
      + "but the same text got the key ANN for candidate 1, not ANNE"
  expect Log.lines.size == 6
}

test "a caller can read each part of the refusal" {
  var refused: NameError? = none
  _ = ballot_with(two_ann_lees(), ["Li", "Ann", "Ward", "Al", "lee"]) catch NameError(error) {
    refused = error
  }

  expect refused == NameError {
    index: 2,
    field: :surname,
    name: "Lee",
    spelling: "lee",
    problem: :two_keys(TwoKeys { first_index: 0, first_key: Key("LI"), key: Key("LEE") }),
  }
}

test "a second answer that's no key at all is refused for that" {
  expect ballot_with(two_ann_lees(), ["Lee", "Ann", "Ward", "Al", "Lee-"]) fails NameError {
    index: 2,
    problem: :stray_hyphen,
    ..,
  }
}

test "answers that differ only in case are one key" {
  ballot = ballot_with(two_ann_lees(), ["lee", "Ann", "Ward", "Al", "LEE", "Ann"])
  expect numbers(ballot.entries) == [2, 1, 3]
  expect ballot.unsettled_groups().map(numbers) == [[1, 3]]
}

test "a name is only checked against the same text, from the same lookup" {
  candidates = [person("Lee", "Ward"), person("Ann", "Lée"), person("Ann", "Lee")]
  ballot = ballot_with(candidates, ["Ward", "LEE", "LEE", "Ann", "LI", "Ann"])
  expect numbers(ballot.entries) == [1, 3, 2] and ballot.ties().is_empty()
}

// With so few of each, names often repeat, and their answers often agree.
table Name | text: Str {
  lee      | "Lee"
  capitals | "LEE"
  spaced   | "Lee "
  blank    | " "
}

table Answer | spelling: Str {
  lee        | "Lee"
  lower      | "lee"
  mixed      | "lEE"
  capitals   | "LEE"
  hyphen     | "L-EE"
}

// One call of a lookup, for the candidate who has this number.
data Call { number: Int, field: Text, name: Text, spelling: Text }

// Returns the message for the first call whose key differs from an earlier one for the same name,
// and how many calls there have been by then.
fn model_refusal(calls: [Call]) -> (Text?, Int) {
  for i, call in calls {
    key = call.spelling.upper_ascii()
    for earlier in calls[..i] {
      earlier_key = earlier.spelling.upper_ascii()
      if earlier.field == call.field and earlier.name == call.name and earlier_key != key {
        message = "the lookup spells the {call.field} \"{call.name}\" of candidate {call.number} "
          + "as \"{call.spelling}\", but the same text got the key {earlier_key} "
          + "for candidate {earlier.number}, not {key}"
        return (message, i + 1)
      }
    }
  }

  (none, calls.size)
}

type People = List<(Name, Answer, Name, Answer)> where it.size <= 8

test "whatever the lookups answer, a name has one key or is refused in its turn" (people: People) {
  var candidates = List<Candidate>(), calls = List<Call>()
  for i, (surname, surname_answer, given, given_answer) in people {
    candidates.push(person(given.text, surname.text))
    calls.push(Call {
      number: i + 1,
      field: "surname",
      name: surname.text,
      spelling: surname_answer.spelling,
    })

    if given is not :blank {
      calls.push(Call {
        number: i + 1,
        field: "given names",
        name: given.text,
        spelling: given_answer.spelling,
      })
    }
  }

  answers = calls.map(call => call.spelling[..])
  (expected, call_count) = model_refusal(calls)
  expect refusal(candidates, answers) == expected
  expect Log.lines.size == call_count
  if expected is none { expect_no_hidden_tie(ballot_with(candidates, answers)) }
}

fn expect_no_hidden_tie(ballot: Ballot) {
  for j, below in ballot.entries {
    for i, above in ballot.entries[..j] {
      if above.candidate.surname == below.candidate.surname {
        expect ballot.pairs()[i..j].all(pair => ballot.ties().has(pair))
      }

      if above.candidate == below.candidate {
        expect ballot.unsettled_groups().any(group => group.has(above) and group.has(below))
      }
    }
  }
}
