// Compares the package with a plain model, using only what a caller can import.

import ballotorder { Alphabet, Ballot, Candidate, Decision, Position }
import random

// Each letter becomes its two-digit place in the draw. Lists and text already compare item by item,
// with a prefix first.
fn model_key(draw: Str, name: Str) -> List<Text> {
  if name.is_empty() { return [] }
  name.upper_ascii().split('-').map(part => {
    part.bytes.map(byte => (draw.bytes.find(byte) else panic("it's a letter")).zero_pad(2)).join("")
  })
}

// Reads along both names, and counts parts and letters until they differ.
fn model_position(one: Str, other: Str) -> Position? {
  a = one.upper_ascii() + "-"
  b = other.upper_ascii() + "-"
  if a == b { return none }

  var part = 1, letter = 1, at = 0
  while a.get(at) == b.get(at) {
    if a[at] == '-' {
      part += 1
      letter = 1
    } else {
      letter += 1
    }

    at += 1
  }

  Position { part, letter }
}

fn model_decision(above: Candidate, below: Candidate) -> Decision {
  if model_position(above.surname, below.surname) is some(position) { return :surname(position) }
  if model_position(above.given_names, below.given_names) is some(position) {
    return :given_names(position)
  }

  :unresolved
}

// Reads along both names as they're spelled, and says what's there when they first differ.
fn model_difference(above: Str, below: Str) -> Text {
  a = above.upper_ascii()
  b = below.upper_ascii()
  var at = 0
  while a.get(at) == b.get(at) { at += 1 }

  cause = if at == a.size {
    "{a} has ended"
  } else if a[at] == '-' {
    "{a} has reached a hyphen"
  } else {
    "{Char(a[at])} was drawn before {Char(b[at])}"
  }

  position = model_position(a, b) else panic("the names differ")
  part = if (a + b).has('-') { " of part {position.part}" } else { "" }
  "{a} and {b} first differ at letter {position.letter}{part}, where {cause}"
}

fn model_name(candidate: Candidate) -> Text {
  [candidate.given_names, candidate.surname].filter(name => not name.is_empty()).join(" ")
}

fn model_sentence(above: Candidate, below: Candidate) -> Text {
  tie = "their surnames tie as {above.surname.upper_ascii()}"
  reason = if not above.surname.equals_no_case_ascii(below.surname) {
    model_difference(above.surname, below.surname)
  } else if above.given_names.equals_no_case_ascii(below.given_names) {
    "{tie}, and given names don't settle it, so they're in the order they were entered"
  } else if above.given_names.is_empty() {
    "{tie}, and the first has no given names"
  } else {
    "{tie}, and the given names {model_difference(above.given_names, below.given_names)}"
  }

  "{model_name(above)} is above {model_name(below)}: {reason}."
}

fn expect_as_in_model(draw: Str, candidates: [Candidate]) {
  order = List.filled_by(candidates.size, index => index).sorted_by(index => {
    (model_key(draw, candidates[index].surname), model_key(draw, candidates[index].given_names))
  })

  ballot = Ballot(Alphabet(draw), candidates, name => name, name => name)
  expect ballot.entries.map(entry => (Int(entry.index), entry.candidate))
    == order.map(index => (index, candidates[index]))

  var decisions = List<Decision>(), sentences = List<Text>()
  for i in 1..order.size {
    decisions.push(model_decision(candidates[order[i - 1]], candidates[order[i]]))
    sentences.push(model_sentence(candidates[order[i - 1]], candidates[order[i]]))
  }

  expect ballot.pairs().map(pair => pair.decision) == decisions
  expect ballot.ties().map(pair => pair.decision)
    == decisions.filter(each => each is not :surname(_))
  expect ballot.pairs().map(pair => "{pair}") == sentences
}

fn draw_from(seed: u16) -> Text {
  var letters = "ABCDEFGHIJKLMNOPQRSTUVWXYZ".char_list(), rng = random.new(seed)
  rng.shuffle(edit letters)
  letters.map(letter => "{letter}").join("")
}

// With so few spellings, names often tie or share a prefix.
table Piece | spelling: Str {
  upper_a   | "A"
  lower_a   | "a"
  z         | "Z"
  hyphen_a  | "-A"
  hyphen_z  | "-z"
}

fn name_from(pieces: [Piece]) -> Text {
  pieces.map(piece => piece.spelling).join("").trim_prefix("-")
}

test "any list of candidates is ordered as in the model" (
  seed: u16,
  names: List<(Piece, List<Piece>, List<Piece>)>,
) {
  expect_as_in_model(
    draw_from(seed),
    names.map(((first, rest, given)) => {
      Candidate { surname: name_from([first] + rest), given_names: name_from(given) }
    }),
  )
}

test "every two short names compare as in the model, as surnames and as given names" {
  var names = Set<Text>()
  for a in Piece.all {
    for b in Piece.all {
      for c in Piece.all {
        names.extend([name_from([a]), name_from([a, b]), name_from([a, b, c])])
      }
    }
  }

  draw = each("ABCDEFGHIJKLMNOPQRSTUVWXYZ", "ZYXWVUTSRQPONMLKJIHGFEDCBA")
  for one in names {
    expect_as_in_model(draw, [one, ""].map(name => Candidate { surname: "Lee", given_names: name }))
    for other in names {
      expect_as_in_model(draw, [Candidate { surname: one }, Candidate { surname: other }])
      expect_as_in_model(draw, [one, other].map(name => Candidate {
        surname: "Lee",
        given_names: name,
      }))
    }
  }
}

test "surnames of one letter spell out the draw" (seed: u16) {
  candidates =
    "ABCDEFGHIJKLMNOPQRSTUVWXYZ".char_list().map(letter => Candidate { surname: "{letter}" })
  ballot = Ballot(Alphabet(draw_from(seed)), candidates, name => name, name => name)
  expect ballot.entries.map(entry => entry.candidate.surname).join("") == draw_from(seed)
}
