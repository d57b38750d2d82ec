// How two keys compare under a drawn alphabet.

import ./alphabet { Alphabet, Letter }
import ./key { Key }

type Ordinal = Int where it >= 1

// A place in a key, counted from 1 as it would be read out. The J of SMITH-JONES is part 2,
// letter 1.
pub data Position { part: Ordinal, letter: Ordinal }

// Returns none if the key or its part ends before that position.
pub fn letter_at(key: Key, position: Position) -> Letter? {
  part = try key.parts.get(position.part - 1)
  try part.get(position.letter - 1)
}

// Returns the first position where two keys differ, or none if they're the same.
pub fn first_difference(a: Key, b: Key) -> Position? {
  claim (result is none) == (a.parts == b.parts)
  claim if result is some(position) { first_differ_at(a, b, position) }

  same_parts = common_prefix_size(a.parts, b.parts)
  if same_parts == a.parts.size and same_parts == b.parts.size { return none }

  same_letters = if same_parts < a.parts.size and same_parts < b.parts.size {
    common_prefix_size(a.parts[same_parts], b.parts[same_parts])
  } else {
    0
  }

  Position { part: same_parts + 1, letter: same_letters + 1 }
}

fn common_prefix_size<T: Equal>(a: [T], b: [T]) -> Size {
  claim result <= a.size and result <= b.size and a[..result] == b[..result]
  claim result == a.size or result == b.size or a[result] != b[result]

  shorter = min(a.size, b.size)
  for i in 0..shorter {
    if a[i] != b[i] { return i }
  }

  shorter
}

// Whether a goes before b on the ballot.
pub fn precedes(alphabet: Alphabet, a: Key, b: Key) -> Bool {
  claim result == key_is_before(alphabet, a, b)

  position = first_difference(a, b) else return false
  theirs = letter_at(b, position) else return false
  ours = letter_at(a, position) else return true
  alphabet.rank(ours) < alphabet.rank(theirs)
}

// The ordering rule in the spec's words. These definitions call none of the code above.

pub spec fn is_drawn_before(alphabet: Alphabet, a: Letter, b: Letter) -> Bool {
  (alphabet.letters.find(a) else -1) < (alphabet.letters.find(b) else -1)
}

// After the letters that they share, either a has ended or its next letter was drawn earlier.
pub spec fn part_is_before(alphabet: Alphabet, a: [Letter], b: [Letter]) -> Bool {
  any i in 0..b.size {
    agree_up_to(a, b, i) and (i == a.size or is_drawn_before(alphabet, a[i], b[i]))
  }
}

// After the parts that they share, either a has ended or its next part comes first.
pub spec fn key_is_before(alphabet: Alphabet, a: Key, b: Key) -> Bool {
  opaque

  any i in 0..b.parts.size {
    agree_up_to(a.parts, b.parts, i)
      and (i == a.parts.size or part_is_before(alphabet, a.parts[i], b.parts[i]))
  }
}

// The keys agree everywhere before this position, and don't agree at it.
pub spec fn first_differ_at(a: Key, b: Key, position: Position) -> Bool {
  part = position.part - 1
  letter = position.letter - 1
  agree_up_to(a.parts, b.parts, part)
    and agree_up_to(part_of(a, part), part_of(b, part), letter)
    and part_of(a, part).get(letter) != part_of(b, part).get(letter)
}

// What anyone at a hearing can check: the keys first differ at this position, where b has a letter,
// and a has either none or one that was drawn earlier.
pub spec fn is_decided_at(alphabet: Alphabet, a: Key, b: Key, position: Position) -> Bool {
  ours = part_of(a, position.part - 1).get(position.letter - 1)
  theirs = part_of(b, position.part - 1).get(position.letter - 1)
  first_differ_at(a, b, position)
    and theirs is some(later)
    and if ours is some(earlier) { is_drawn_before(alphabet, earlier, later) }
}

// What `is_decided_at` says whatever the draw: the keys first differ here, and b has a letter here.
pub spec fn gives_way_at(a: Key, b: Key, position: Position) -> Bool {
  first_differ_at(a, b, position) and position.letter <= part_of(b, position.part - 1).size
}

pub spec fn part_of(key: Key, index: Int) -> [Letter] {
  if 0 <= index < key.parts.size { key.parts[index] } else { [] }
}

spec fn agree_up_to<T: Exact>(a: [T], b: [T], size: Int) -> Bool {
  size <= a.size and size <= b.size and every i in 0..size { identical(a[i], b[i]) }
}

// Any two different keys have an order, and only one, and the order never goes round in a circle.
pub proof fn keys_are_totally_ordered(alphabet: Alphabet, a: Key, b: Key, c: Key) {
  claim not (key_is_before(alphabet, a, b) and key_is_before(alphabet, b, a))
  claim key_is_before(alphabet, a, b) or key_is_before(alphabet, b, a) or a == b
  claim if key_is_before(alphabet, a, b) and key_is_before(alphabet, b, c) {
    key_is_before(alphabet, a, c)
  }

  prove precedes(alphabet, a, b) or precedes(alphabet, b, a) or a == b
}
