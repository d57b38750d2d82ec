import /tests/draw { draw }

// Expects the first name to come first, and returns the part and the letter that decided it.
fn decided_at(first: Str, second: Str) -> (Int, Int) {
  alphabet = Alphabet(draw)
  a = Key(first)
  b = Key(second)
  expect precedes(alphabet, a, b) and not precedes(alphabet, b, a)
  position = first_difference(a, b) else panic("the keys are the same")
  expect first_difference(b, a) == position
  (position.part, position.letter)
}

test "the letter that was drawn earlier comes first" {
  expect decided_at("Ruiz", "Adams") == (1, 1)
}

test "a tie on one letter falls through to the next" {
  expect decided_at("Martin", "Martel") == (1, 5)
}

test "a prefix comes first, even before the first letter that was drawn" {
  expect decided_at("Mille", "Miller") == (1, 6)
  expect precedes(Alphabet(draw), Key.empty(), Key("Ruiz"))
}

test "hyphenated names compare part by part" {
  expect decided_at("Smith", "Smith-Ruiz") == (2, 1)
  expect decided_at("Smith-Jones", "Smith-Brown") == (2, 1)
  expect decided_at("Li-Lee", "Lir") == (1, 3)
  expect decided_at("Li-Wu", "Liwu") == (1, 3)
  expect decided_at("Li-Wu-Lee", "Li-Wur") == (2, 3)
}

test "equal keys have no order" {
  expect first_difference(Key("Li-Wu"), Key("LI-WU")) is none
  expect not precedes(Alphabet(draw), Key("Li-Wu"), Key("LI-WU"))
}
