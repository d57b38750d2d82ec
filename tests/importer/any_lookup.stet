// The proof for any lookup, on which README.md relies: whatever the lookups answer, everyone is on
// the ballot once, the same text has the same key, and nothing panics.
//
// This can't go in proved.stet: the claims that call a lookup say nothing about one that changes
// its answers, which the package's `must be proved` refuses.

must not panic

import elections/ballotorder { Alphabet, Ballot, Candidate, Contest }

pub data NotListed {}

// This has no provider, so it may answer anything, and differently each time.
pub port Rules {
  spelling(name: Str) readonly -> Text?
}

fn look_up(name: Str) -> Text { Rules.spelling(name) else fail NotListed {} }

pub fn order(alphabet: Alphabet, candidates: [Candidate]) -> Ballot {
  claim if succeeds {
    is_permutation(result.entries.map(entry => entry.candidate), candidates)
  }

  claim if succeeds {
    every a in result.entries {
      every b in result.entries {
        (if a.candidate.surname == b.candidate.surname { a.surname_key == b.surname_key })
          and if a.candidate.given_names == b.candidate.given_names { a.given_key == b.given_key }
      }
    }
  }

  Ballot(alphabet, candidates, look_up, look_up)
}

// The functions below are here so that `must not panic` covers what's done with such a ballot.

pub fn rotate(
  alphabet: Alphabet,
  candidates: [Candidate],
  lot: [Int],
  districts: [Int],
) -> Contest {
  var ballot = order(alphabet, candidates)
  ballot.settle(lot)
  Contest(ballot, districts)
}

pub fn withdraw(edit ballot: Ballot, edit contest: Contest, index: Int) {
  ballot.withdraw(index)
  contest.withdraw(index)
}

pub fn read_out(contest: Contest, district: Int) -> List<Text> {
  contest.ballot(district).pairs().map(pair => "{pair}")
}
