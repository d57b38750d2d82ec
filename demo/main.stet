// Orders a small ballot under one office's local rules, and prints the record for its hearing.

import ballotorder { Alphabet, Ballot, Candidate }
import text_search

// Accents, spaces, apostrophes and periods are ignored. Any other character is left for the package
// to refuse, so that nobody's place depends on a letter that was silently dropped.
fn plain_letters(name: Str) -> Text {
  text_search.fold(name).replace(" ", "").replace("'", "").replace(".", "")
}

// This office ignores these four particles at the start of a surname, and no others.
fn surname_letters(surname: Str) -> Text {
  // A stray space mustn't hide a particle, or make one of a whole surname.
  folded = text_search.fold(surname).split(' ').filter(word => not word.is_empty()).join(" ")
  for particle in ["de la ", "de ", "van der ", "van "] {
    if folded.strip_prefix(particle) is some(rest) { return plain_letters(rest) }
  }

  plain_letters(folded)
}

fn main() {
  alphabet = Alphabet("R W Q O J M V A H B S G Z X N T C I E K U P D Y F L")
  candidates: List<Candidate> = [
    Candidate { surname: "de la Cruz", given_names: "María" },
    Candidate { surname: "Smithson", given_names: "Paul" },
    Candidate { surname: "Smith-Jones", given_names: "Ada" },
    Candidate { surname: "Núñez", given_names: "Inés" },
    Candidate { surname: "Cruz", given_names: "José" },
    Candidate { surname: "O'Neil", given_names: "Van" },
    Candidate { surname: "Smith", given_names: "John F." },
  ]

  ballot = Ballot(alphabet, candidates, surname_letters, plain_letters)
  for i, entry in ballot.entries { Console.print("{i + 1}. {entry.candidate}") }

  Console.print("\nWhy:")
  for pair in ballot.pairs() { Console.print("{pair}") }

  Console.print("\nTies:")
  for tie in ballot.ties() {
    outcome = match tie.decision {
      :unresolved => "draw lots"
      :lot => "settled by lot"
      else => "settled by given names"
    }

    Console.print("{tie.above.candidate} and {tie.below.candidate}: {outcome}")
  }
}
