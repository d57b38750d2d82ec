// Orders far more candidates than any election has, withdraws some, refuses a second key for the
// last of them, and orders very long names.

import ballotorder { Alphabet, Ballot, Candidate, NameError }
import random
import /tests/draw { draw }

// Returns the nth name of four letters in the draw's order.
fn nth_name(n: Int) -> Text {
  [n / 17_576, n / 676, n / 26, n].map(digit => "{Char(draw[digit % 26])}").join("")
}

// Two answers from this are all but certain to differ.
fn random_key() -> Text {
  List.filled_by(32, _ => "{Char(draw[Random.below(26)])}").join("")
}

// Puts a Lee before and after the candidates, and gives the two different keys.
fn expect_second_key_refused(others: List<Candidate>) {
  lee = Candidate { surname: "Lee" }
  candidates = [lee] + others + [lee]
  _ = Ballot(
    Alphabet(draw),
    candidates,
    name => if name == "Lee" { random_key() } else { name },
    name => name,
  ) catch NameError(error) {
    if error.index == others.size + 1
        and error.problem is :two_keys(keys)
        and keys.first_index == 0 {
      return
    }
  }

  panic("the second key isn't refused as it should be")
}

fn main() {
  // Each surname is used twice, so that given names decide half of the pairs.
  in_order = List.filled_by(200_000, n => Candidate {
    surname: nth_name(n / 2),
    given_names: nth_name(n % 2),
  })

  var candidates = copy in_order, rng = random.new(1)
  rng.shuffle(edit candidates)

  var ballot = Ballot(Alphabet(draw), candidates, name => name, name => name)
  if ballot.entries.map(entry => entry.candidate) != in_order { panic("the order is wrong") }
  if ballot.ties().size != 100_000 { panic("the ties are wrong") }

  remaining = ballot.entries.filter(entry => entry.index >= 1000)
  for index in reverse 0..1000 { ballot.withdraw(index) }
  if ballot.entries != remaining { panic("the wrong candidates remain") }
  if ballot.withdrawn.map(entry => entry.candidate) != candidates[..1000] {
    panic("the withdrawn are wrong")
  }

  expect_second_key_refused(candidates)

  stem = "Li-".repeat(100_000)
  long_names = ["L", "R"].map(last => Candidate { surname: stem + last })
  pair = Ballot(Alphabet(draw), long_names, name => name, name => name).pairs()[0]
  if pair.above.index != 1
      or not "{pair}".ends_with("letter 1 of part 100001, where R was drawn before L.") {
    panic("the long names are compared wrongly")
  }
}
