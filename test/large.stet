// Orders far more candidates than any election has, withdraws some, and orders very long names.

import ballotorder { Alphabet, Ballot, Candidate }
import random

const draw = "RWQOJMVAHBSGZXNTCIEKUPDYFL"

// Returns the nth name of four letters in the draw's order.
fn nth_name(n: Int) -> Text {
  [n / 17_576, n / 676, n / 26, n].map(digit => "{Char(draw[digit % 26])}").join("")
}

fn main() {
  // Each surname is used twice, so that given names decide half of the pairs.
  in_order = List.filled_by(100_000, n => Candidate {
    surname: nth_name(n / 2),
    given_names: nth_name(n % 2),
  })

  var candidates = copy in_order, rng = random.new(1)
  rng.shuffle(edit candidates)

  var ballot = Ballot(Alphabet(draw), candidates, name => name, name => name)
  if ballot.entries.map(entry => entry.candidate) != in_order { panic("the order is wrong") }
  if ballot.ties().size != 50_000 { panic("the ties are wrong") }

  remaining = ballot.entries.filter(entry => entry.index >= 1000)
  for index in reverse 0..1000 { ballot.withdraw(index) }
  if ballot.entries != remaining { panic("the wrong candidates remain") }
  if ballot.withdrawn.map(entry => entry.candidate) != candidates[..1000] {
    panic("the withdrawn are wrong")
  }

  stem = "Li-".repeat(100_000)
  long_names = ["L", "R"].map(last => Candidate { surname: stem + last })
  pair = Ballot(Alphabet(draw), long_names, name => name, name => name).pairs()[0]
  if pair.above.index != 1
      or not "{pair}".ends_with("letter 1 of part 100001, where R was drawn before L.") {
    panic("the long names are compared wrongly")
  }
}
