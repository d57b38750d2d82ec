// Lookups that change their answers, as one might if its table were edited meanwhile.

import ballotorder { Alphabet, Ballot, Candidate }
import system { FakeLog }
import ./helpers { numbers }

with Log = FakeLog.new()

// A lookup can't edit anything, so the log counts the calls.
fn next_answer(answers: [Str]) -> Text {
  answer = answers[Log.lines.size]
  Log.line("looked up")
  answer
}

// The two lookups give these answers in turn, whatever they're asked.
fn ballot_with(candidates: [Candidate], answers: [Str]) -> Ballot {
  Log.lines.clear()
  Ballot(
    Alphabet("RWQOJMVAHBSGZXNTCIEKUPDYFL"),
    candidates,
    _ => next_answer(answers),
    _ => next_answer(answers),
  )
}

fn refusal(candidates: [Candidate], answers: [Str]) -> Text? {
  _ = ballot_with(candidates, answers) catch problem { return "{problem}" }
  none
}

fn person(given_names: Str, surname: Str) -> Candidate { Candidate { surname, given_names } }

fn two_ann_lees() -> List<Candidate> {
  [person("Ann", "Lee"), person("Al", "Ward"), person("Ann", "Lee")]
}

test "a surname that gets a second key is refused, before its given names are looked up" {
  expect refusal(two_ann_lees(), ["LI", "Ann", "Ward", "Al", "LEE", "Ann"])
    == `the lookup spells the surname "Lee" of candidate 3 as "LEE", `
      + "but the same text got the key LI for candidate 1, not LEE"
  expect Log.lines.size == 5
}

test "given names that get a second key are refused, and nobody later is looked up" {
  candidates = [
    person("Ann", "Lee"),
    person("Ann", "Ward"),
    person("Ann", "Ruiz"),
    person("Bo", "O'Neil"),
  ]
  expect refusal(candidates, ["Lee", "ANN", "Ward", "ANN", "Ruiz", "ANNE", "O'Neil", "Bo"])
    == `the lookup spells the given names "Ann" of candidate 3 as "ANNE", `
      + "but the same text got the key ANN for candidate 1, not ANNE"
  expect Log.lines.size == 6
}

test "answers that differ only in case are one key" {
  ballot = ballot_with(two_ann_lees(), ["lee", "Ann", "Ward", "Al", "LEE", "Ann"])
  expect numbers(ballot.entries) == [2, 1, 3]
  expect ballot.unsettled_groups().map(numbers) == [[1, 3]]
}

test "a name is only checked against the same text, from the same lookup" {
  candidates = [person("Lee", "Ward"), person("Ann", "Lée"), person("Ann", "Lee")]
  ballot = ballot_with(candidates, ["Ward", "LEE", "LEE", "Ann", "LI", "Ann"])
  expect numbers(ballot.entries) == [1, 3, 2] and ballot.ties().is_empty()
}
