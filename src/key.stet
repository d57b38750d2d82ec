// A name's collation letters, split into parts at its hyphens.

import ./alphabet { Letter, describe, to_letter }
import ./numbering { number_of }

pub type Key { pub readonly parts: List<List<Letter>> }
  claim every part in @parts { part.size > 0 }

Key is Shown {
  fn text(self) -> Text {
    @parts.map(part => part.map(letter => "{letter}").join("")).join("-")
  }
}

// Why a lookup's answer can't be used as a name's key.
pub type KeyError = no_letters | not_a_letter(Char) | stray_hyphen | two_keys(TwoKeys)

// A lookup gave `key` for a name, but `first_key` when the candidate at `first_index` had it.
pub data TwoKeys { first_index: Size, first_key: Key, key: Key }

KeyError is Shown {
  fn text(self) -> Text {
    match self {
      :no_letters => "it has no letters"
      :not_a_letter(found) => "{describe(found)} isn't a hyphen or a letter from A to Z"
      :stray_hyphen => "a hyphen needs a letter on each side"
      :two_keys(TwoKeys { first_index, first_key, key }) =>
        "the same text got the key {first_key} for candidate {number_of(first_index)}, not {key}"
    }
  }
}

// Reads letters from A to Z, in either case, and hyphens. Anything else is refused, since skipping
// it would overrule the local rules that the caller's lookup is meant to apply.
pub fn Key.new(spelling: Str) -> Key fails KeyError {
  claim succeeds == is_well_formed(spelling.char_list())
  claim if succeeds { result.spells(spelling.char_list()) }
  claim if fails problem { problem.is_true_of(spelling.char_list()) }

  characters = spelling.char_list()
  if characters.is_empty() { fail :no_letters }
  if characters.first_where(c => c != '-' and to_letter(c) is none) is some(found) {
    fail :not_a_letter(found)
  }

  // An empty part would sort before every letter, and so move the name up the ballot.
  pieces = characters.split_where(c => c == '-')
  if pieces.any(piece => piece.is_empty()) { fail :stray_hyphen }
  Key {
    parts: pieces.map(piece => piece.map(c => to_letter(c) else panic("it was checked above"))),
  }
}

// The key for the given names of someone who has none.
pub fn Key.empty() -> Key { Key { parts: [] } }

spec fn pieces_of(characters: [Char]) -> List<List<Char>> { characters.split_where(c => c == '-') }

spec fn is_allowed(character: Char) -> Bool { character is 'A'..='Z' | 'a'..='z' | '-' }

pub spec fn is_well_formed(characters: [Char]) -> Bool {
  (every c in characters { is_allowed(c) })
    and every piece in pieces_of(characters) { piece.size > 0 }
}

pub spec fn KeyError.is_true_of(self, characters: [Char]) -> Bool {
  match self {
    :no_letters => characters.is_empty()
    :not_a_letter(found) => characters.first_where(c => not is_allowed(c)) == found
    :stray_hyphen =>
      not characters.is_empty() and pieces_of(characters).any(piece => piece.is_empty())
    :two_keys(_) => false  // No spelling has this fault by itself.
  }
}

// Whether the key's parts are exactly the pieces between the hyphens, in capitals.
pub spec fn Key.spells(self, characters: [Char]) -> Bool {
  pieces = pieces_of(characters)
  @parts.size == pieces.size and every i, part in @parts {
    part.size == pieces[i].size and every j, letter in part { letter == pieces[i][j].upper_ascii() }
  }
}
