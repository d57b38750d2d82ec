// This file is only here for its proof. A function that takes a lookup is proved for the lookups
// that it's given, so it's given two that stand for all those that answer consistently.

must not panic

import ./ballotorder { Alphabet, Ballot, Candidate }

// This has no provider, so all that the prover knows is that the same name gets the same answer.
pub port Rules {
  surname(name: Str) pure -> Text?
  given_names(name: Str) pure -> Text?
}

pub data NotListed {}

pub fn order_by_rules(alphabet: Alphabet, candidates: [Candidate]) -> Ballot {
  Ballot(
    alphabet,
    candidates,
    name => Rules.surname(name) else fail NotListed {},
    name => Rules.given_names(name) else fail NotListed {},
  )
}
