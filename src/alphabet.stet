// The alphabet in the order that it was drawn.

pub type Letter = Char where 'A' <= it <= 'Z'

pub type Alphabet { pub readonly letters: List<Letter> }
  claim has_each_letter_once(@letters)

pub type AlphabetError = not_a_letter(Char) | not_a_permutation(Miscount)

// One slip usually repeats a letter and leaves out another, so a refusal names all of both.
pub data Miscount { missing: List<Letter>, repeated: List<Letter> }

AlphabetError is Shown {
  fn text(self) -> Text {
    match self {
      :not_a_letter(found) =>
        "the drawn alphabet has {describe(found)}, which isn't a letter from A to Z"
      :not_a_permutation(Miscount { missing, repeated }) => {
        var faults = List<Text>()
        if not missing.is_empty() { faults.push("is missing {listed(missing)}") }
        if not repeated.is_empty() { faults.push("repeats {listed(repeated)}") }
        "the drawn alphabet {faults.join(" and ")}"
      }
    }
  }
}

fn listed(letters: [Letter]) -> Text { letters.map(letter => "{letter}").join(", ") }

// Names a character in a message. Its code tells apart those that look alike, or can't be seen.
pub fn describe(character: Char) -> Text {
  code = "U+{Int(character).hex(4).upper_ascii()}"
  if character.is_unsafe_to_print() { code } else { "'{character}' ({code})" }
}

// Reads the letters in the order that they were drawn. They may be in either case, and have white
// space or commas between them.
pub fn Alphabet.new(drawn: Str) -> Alphabet fails AlphabetError {
  spec entered = letters_in(drawn.char_list())

  claim succeeds == (drawn.char_list().all(c => is_allowed(c)) and has_each_letter_once(entered))
  claim if succeeds { result.letters == entered }
  claim if fails :not_a_letter(found) { drawn.char_list().has(found) and not is_allowed(found) }
  claim if drawn.char_list().first_where(c => not is_allowed(c)) is some(first) {
    fails :not_a_letter(first)
  }

  claim if fails :not_a_permutation(miscount) {
    every letter: Letter {
      miscount.missing.has(letter) == (entered.count_of(letter) == 0)
        and miscount.repeated.has(letter) == (entered.count_of(letter) > 1)
    }
  }

  claim if fails :not_a_permutation(miscount) {
    is_from_a_to_z(miscount.missing) and is_from_a_to_z(miscount.repeated)
  }

  characters = drawn.char_list()
  if characters.first_where(c => to_letter(c) is none and not is_separator(c)) is some(found) {
    fail :not_a_letter(found)
  }

  letters = characters.filter_map(to_letter)
  missing = letters_where(letter => times_drawn(letters, letter) == 0)
  repeated = letters_where(letter => times_drawn(letters, letter) > 1)
  if not missing.is_empty() or not repeated.is_empty() {
    fail :not_a_permutation(Miscount { missing, repeated })
  }

  Alphabet { letters }
}

// Returns the letters that pass a test, from A to Z.
fn letters_where(passes: fn(Letter) -> Bool) -> List<Letter> {
  claim every letter: Letter { result.has(letter) == passes(letter) }
  claim is_from_a_to_z(result)

  var found = List<Letter>()
  for code in 65..91 {
    invariant every letter: Letter { found.has(letter) == (Int(letter) < code and passes(letter)) }

    letter: Letter = Char(u8(code))
    if passes(letter) { found.push(letter) }
  }

  found
}

fn times_drawn(letters: [Letter], letter: Letter) -> Int {
  claim result == letters.count_of(letter)

  letters.count(each => each == letter)
}

// Returns a letter's place in the draw, where the first is 1.
pub fn Alphabet.rank(self, letter: Letter) -> Int {
  claim 1 <= result <= @letters.size and @letters[result - 1] == letter

  1 + (@letters.find(letter) else panic("an alphabet has every letter"))
}

// Returns the capital for a letter from A to Z in either case, and none for any other character.
pub fn to_letter(character: Char) -> Letter? {
  claim (result is not none) == (character is 'A'..='Z' | 'a'..='z')
  claim if result is some(letter) { letter == character or Int(letter) == Int(character) - 32 }

  Letter.of(character.upper_ascii())
}

fn is_separator(character: Char) -> Bool { character.is_space() or character == ',' }

spec fn is_allowed(character: Char) -> Bool {
  character is 'A'..='Z' | 'a'..='z' | ',' or character.is_space()
}

spec fn letters_in(characters: [Char]) -> [Letter] { characters.filter_map(to_letter) }

spec fn has_each_letter_once(letters: [Letter]) -> Bool {
  every letter: Letter { letters.count_of(letter) == 1 }
}

// Whether the letters are in the usual order, with none twice.
spec fn is_from_a_to_z(letters: [Letter]) -> Bool {
  every i in 1..letters.size { letters[i - 1] < letters[i] }
}
