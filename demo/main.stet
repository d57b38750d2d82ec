// Orders a small ballot under one office's local rules, and prints the record for its hearing.

import ballotorder { Alphabet, Ballot, Candidate }
import text_search
import unicode

// Accents, spaces, apostrophes and periods are ignored. Any other character is left for the package
// to refuse, so that nobody's place depends on a letter that was silently dropped.
fn plain_letters(name: Str) -> Text {
  text_search.fold(name).replace(" ", "").replace("'", "").replace(".", "")
}

// These are one office's particles. No list suits every name, so bring your own.
const particles: List<Text> = [
  "de", "de la", "de las", "de los", "van", "van de", "van den", "van der",
]

// Drops the longest particle that begins the surname, as whole words, and leaves a word after it.
fn surname_letters(surname: Str) -> Text {
  // A stray space mustn't hide a particle, or make one of a whole surname.
  words = unicode
    .split_where(surname, c => text_search.fold("{c}") == " ")
    .filter(word => not text_search.fold(word).is_empty())

  // A word keeps its accents for now, so that Văn isn't taken for van.
  tidy =
    words.map(word => if has_accent(word) { copy word } else { text_search.fold(word) }).join(" ")

  // The longest particle leaves the shortest rest.
  rest =
    particles.filter_map(particle => tidy.strip_prefix("{particle} ")).min_by(each => each.size)
  plain_letters(rest else tidy)
}

// Full-width letters and invisible marks aren't accents.
fn has_accent(word: Str) -> Bool {
  unicode.nfkc(word).chars.any(c => Int(c) > 0x7f and not unicode.is_default_ignorable(c))
}

fn main() {
  alphabet = Alphabet("R W Q O J M V A H B S G Z X N T C I E K U P D Y F L")
  candidates: List<Candidate> = [
    Candidate { surname: "de la Cruz", given_names: "María" },
    Candidate { surname: "Smithson", given_names: "Paul" },
    Candidate { surname: "Smith-Jones", given_names: "Ada" },
    Candidate { surname: "Núñez", given_names: "Inés" },
    Candidate { surname: "Cruz", given_names: "José" },
    Candidate { surname: "O'Neil", given_names: "Van" },
    Candidate { surname: "Smith", given_names: "John F." },
  ]

  ballot = Ballot(alphabet, candidates, surname_letters, plain_letters)
  for i, entry in ballot.entries { Console.print("{i + 1}. {entry.candidate}") }

  Console.print("\nWhy:")
  for pair in ballot.pairs() { Console.print("{pair}") }

  Console.print("\nTies:")
  for tie in ballot.ties() {
    outcome = match tie.decision {
      :unresolved => "draw lots"
      :lot => "settled by lot"
      else => "settled by given names"
    }

    Console.print("{tie.above.candidate} and {tie.below.candidate}: {outcome}")
  }
}
