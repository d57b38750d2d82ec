// This compiles as it is. test/readonly_lookups.sh makes each lookup edit the list in turn.

import elections/ballotorder { Alphabet, Ballot, Candidate }

fn main() {
  var candidates: List<Candidate> = [Candidate { surname: "Lee", given_names: "Ann" }]
  candidates.push(Candidate { surname: "Ruiz" })

  // Without the copy, an edit would be refused for overlapping with that argument, even if lookups
  // weren't readonly.
  _ = Ballot(
    Alphabet("ABCDEFGHIJKLMNOPQRSTUVWXYZ"),
    copy candidates,
    surname => surname,
    given_names => given_names,
  )
}
