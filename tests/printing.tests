// Names come from outside, and what's printed goes to a terminal or into a hearing's record.

import ballotorder { Alphabet, Ballot, Candidate, Contest }
import text_search
import ./draw { draw }
import ./helpers { rotation_refusal }

// This is the lookup in README.md. It drops a mark that changes the direction of text.
fn letters(name: Str) -> Text { text_search.fold(name).replace(" ", "") }

fn name_refusal(candidate: Candidate, lookup: readonly fn(Str) -> Text) -> Text {
  _ = Ballot(Alphabet(draw), [candidate], lookup, lookup) catch problem { return "{problem}" }
  "accepted"
}

test "a mark in a name can't make the rest of a sentence read backward" {
  candidates: List<Candidate> = [
    Candidate { surname: "Ward\u{202e}" },
    Candidate { surname: "Lee" },
  ]
  expect "{Ballot(Alphabet(draw), candidates, letters, letters).pairs()[0]}"
    == `Ward\u{202e} is above Lee: WARD and LEE first differ at letter 1, `
      + "where W was drawn before L."
}

test "a carriage return left by a file can't overwrite the refusal that reports it" {
  expect name_refusal(Candidate { surname: "Lee\r" }, letters)
    == `the lookup spells the surname "Lee\u{d}" of candidate 1 as "lee\u{d}", `
      + "but U+000D isn't a hyphen or a letter from A to Z"
}

// Returns each kind of text that the package prints with a name in it.
fn printed_with(name: Str) -> List<Text> {
  other = Candidate { surname: "Lee", given_names: "Ann" }
  var printed = List<Text>()
  for candidate in [
    Candidate { surname: name },
    Candidate { ..other, surname: name },
    Candidate { ..other, given_names: name },
  ] {
    printed.push("{candidate}")
    printed.push(sentence([candidate, other]))
    printed.push(sentence([other, candidate]))
    printed.append(lot_and_rotation_sentences(candidate))
    printed.push(rotation_refusal(with_namesake(candidate), [1]))
    printed.push(name_refusal(candidate, looked_up => if looked_up == name { "" } else { "A" }))
  }

  printed.push(name_refusal(other, _ => "{name}?"))
  printed
}

fn sentence(candidates: [Candidate]) -> Text {
  "{Ballot(Alphabet(draw), candidates, _ => "A", _ => "A").pairs()[0]}"
}

fn with_namesake(candidate: Candidate) -> Ballot {
  Ballot(Alphabet(draw), [candidate, candidate], _ => "A", _ => "A")
}

fn lot_and_rotation_sentences(candidate: Candidate) -> List<Text> {
  var ballot = with_namesake(candidate)
  ballot.settle([1, 0])
  contest = Contest(ballot, [1, 2])
  [1, 2].map(district => "{contest.ballot(district).pairs()[0]}")
}

fn expect_safely_printed(name: Str) {
  for text in printed_with(name) {
    expect not text.char_list().any(c => c.is_unsafe_to_print())
    if not name.has('\\') and not name.char_list().any(c => c.is_unsafe_to_print()) {
      expect text.contains(name)
    }
  }
}

test "no unsafe character in a name is ever printed" {
  for code in 0..=0x10ffff {
    if Char.of(u32(code)) is some(character) and character.is_unsafe_to_print() {
      expect_safely_printed("Wa{character}rd")
    }
  }
}

test "any name is printed safely, and an ordinary one as it was entered" (rest: Text) {
  expect_safely_printed("Ñ{rest}")
}

test "a long name is printed whole" { expect_safely_printed("Núñez-".repeat(10_000)) }
