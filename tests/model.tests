// Compares the package with a plain model, using only what a caller can import.

import ballotorder { Alphabet, Ballot, Candidate, Decision, Position }
import random

// Each letter becomes its two-digit place in the draw. Lists and text already compare item by item,
// with a prefix first.
fn model_key(draw: Str, name: Str) -> List<Text> {
  if name.is_empty() { return [] }
  name.upper_ascii().split('-').map(part => {
    part.bytes.map(byte => (draw.bytes.find(byte) else panic("it's a letter")).zero_pad(2)).join("")
  })
}

// Reads along both names, and counts parts and letters until they differ.
fn model_position(one: Str, other: Str) -> Position? {
  a = one.upper_ascii() + "-"
  b = other.upper_ascii() + "-"
  if a == b { return none }

  var part = 1, letter = 1, at = 0
  while a.get(at) == b.get(at) {
    if a[at] == '-' {
      part += 1
      letter = 1
    } else {
      letter += 1
    }

    at += 1
  }

  Position { part, letter }
}

fn model_decision(above: Candidate, below: Candidate) -> Decision {
  if model_position(above.surname, below.surname) is some(position) { return :surname(position) }
  if model_position(above.given_names, below.given_names) is some(position) {
    return :given_names(position)
  }

  :unresolved
}

fn expect_as_in_model(draw: Str, candidates: [Candidate]) {
  order = List.filled_by(candidates.size, index => index).sorted_by(index => {
    (model_key(draw, candidates[index].surname), model_key(draw, candidates[index].given_names))
  })

  ballot = Ballot(Alphabet(draw), candidates, name => name, name => name)
  expect ballot.entries.map(entry => (Int(entry.index), entry.candidate))
    == order.map(index => (index, candidates[index]))

  var decisions = List<Decision>()
  for i in 1..order.size {
    decisions.push(model_decision(candidates[order[i - 1]], candidates[order[i]]))
  }

  expect ballot.pairs().map(pair => pair.decision) == decisions
  expect ballot.ties().map(pair => pair.decision)
    == decisions.filter(each => each is not :surname(_))
  expect ballot.pairs().all(pair => "{pair}".starts_with("{pair.above.candidate} is above "))
}

fn draw_from(seed: u16) -> Text {
  var letters = "ABCDEFGHIJKLMNOPQRSTUVWXYZ".char_list(), rng = random.new(seed)
  rng.shuffle(edit letters)
  letters.map(letter => "{letter}").join("")
}

// With so few spellings, names often tie or share a prefix.
table Piece | spelling: Str {
  upper_a   | "A"
  lower_a   | "a"
  z         | "Z"
  hyphen_a  | "-A"
  hyphen_z  | "-z"
}

fn name_from(pieces: [Piece]) -> Text {
  pieces.map(piece => piece.spelling).join("").trim_prefix("-")
}

test "any list of candidates is ordered as in the model" (
  seed: u16,
  names: List<(Piece, List<Piece>, List<Piece>)>,
) {
  expect_as_in_model(
    draw_from(seed),
    names.map(((first, rest, given)) => {
      Candidate { surname: name_from([first] + rest), given_names: name_from(given) }
    }),
  )
}

test "every two short names compare as in the model, as surnames and as given names" {
  var names = Set<Text>()
  for a in Piece.all {
    for b in Piece.all {
      for c in Piece.all {
        names.extend([name_from([a]), name_from([a, b]), name_from([a, b, c])])
      }
    }
  }

  draw = each("ABCDEFGHIJKLMNOPQRSTUVWXYZ", "ZYXWVUTSRQPONMLKJIHGFEDCBA")
  for one in names {
    for other in names {
      expect_as_in_model(draw, [Candidate { surname: one }, Candidate { surname: other }])
      expect_as_in_model(draw, [one, other].map(name => Candidate {
        surname: "Lee",
        given_names: name,
      }))
    }
  }
}

test "surnames of one letter spell out the draw" (seed: u16) {
  candidates =
    "ABCDEFGHIJKLMNOPQRSTUVWXYZ".char_list().map(letter => Candidate { surname: "{letter}" })
  ballot = Ballot(Alphabet(draw_from(seed)), candidates, name => name, name => name)
  expect ballot.entries.map(entry => entry.candidate.surname).join("") == draw_from(seed)
}
