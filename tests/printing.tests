// Names come from outside, and what's printed goes to a terminal or into a hearing's record.

import ballotorder { Alphabet, Ballot, Candidate }
import text_search

const draw = "RWQOJMVAHBSGZXNTCIEKUPDYFL"

// This is the lookup in README.md. It drops a mark that changes the direction of text.
fn letters(name: Str) -> Text { text_search.fold(name).replace(" ", "") }

fn refusal(candidate: Candidate) -> Text {
  _ = Ballot(Alphabet(draw), [candidate], letters, letters) catch problem { return "{problem}" }
  "accepted"
}

test "a mark in a name can't make the rest of a sentence read backward" {
  candidates: List<Candidate> = [
    Candidate { surname: "Ward\u{202e}" },
    Candidate { surname: "Lee" },
  ]
  expect "{Ballot(Alphabet(draw), candidates, letters, letters).pairs()[0]}"
    == `Ward\u{202e} is above Lee: WARD and LEE first differ at letter 1, `
      + "where W was drawn before L."
}

test "a carriage return left by a file can't overwrite the refusal that reports it" {
  expect refusal(Candidate { surname: "Lee\r" })
    == `the lookup spells the surname "Lee\u{d}" of candidate 1 as "lee\u{d}", `
      + "but U+000D isn't a hyphen or a letter from A to Z"
}
