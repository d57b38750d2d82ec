// README.md's lookup has no effects. A program has to pass its proofs if its lookup does, too.

import elections/ballotorder { Alphabet, Ballot, Candidate }

data HasDigit {}

fn letters(name: Str) -> Text {
  var key = ""
  for character in name.chars {
    if character.is_digit() { fail HasDigit {} }
    if not character.is_space() { key.push_char(character) }
  }

  Log.line("filed {name} under {key}")
  key
}

fn main() {
  candidates = Env.args().map(name => Candidate { surname: copy Str(name) })
  ballot = Ballot(Alphabet("ABCDEFGHIJKLMNOPQRSTUVWXYZ"), candidates, letters, letters)
  for pair in ballot.pairs() { Console.print("{pair}") }
}
