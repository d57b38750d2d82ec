// This file is only here for its proof. A function that takes a lookup is proved for the lookups
// that it's given, and two arbitrary tables stand for any lookups that answer consistently.

must not panic

import ./ballotorder { Alphabet, Ballot, Candidate }

pub data NotListed {}

pub fn order_by_tables(
  alphabet: Alphabet,
  candidates: [Candidate],
  surnames: Map<Text, Text>,
  given_names: Map<Text, Text>,
) -> Ballot {
  Ballot(alphabet, candidates, name => look_up(surnames, name), name => look_up(given_names, name))
}

fn look_up(spellings: Map<Text, Text>, name: Str) -> Text {
  spellings.get(name) else fail NotListed {}
}
