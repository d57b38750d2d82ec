#!/bin/sh
# Uses the package from another project, as README.md says to: runs the examples there, and checks
# what the compiler and the prover let a caller do.
set -eu

package=$PWD
work=$(mktemp -d)
trap 'rm -rf "$work"' EXIT
cd "$work"
stet new . tool empty
stet add "$package" elections/ballotorder

# Prints README.md's nth block of code in the given language.
readme_block() {
  awk -v fence="\`\`\`$1" -v nth="$2" \
    '/^```/ { inside = $0 == fence && ++seen == nth; next } inside' "$package/README.md"
}

for nth in 1 2 3; do
  readme_block stet $nth > src/example.stet
  readme_block text $nth > expected.txt
  stet run src/example.stet > printed.txt
  diff expected.txt printed.txt

  # A program that settles lots, rotates or withdraws has to pass its proofs too.
  stet prove src/example.stet
done

# Writes a program that calls Ballot with the two given lookups. It passes a copy of the list, or
# an edit would be refused for overlapping with that argument, even if lookups weren't readonly.
write_caller() {
  cat > src/caller.stet <<END
import elections/ballotorder { Alphabet, Ballot, Candidate }

fn main() {
  var candidates: List<Candidate> = [Candidate { surname: "Lee", given_names: "Ann" }]
  candidates.push(Candidate { surname: "Ruiz" })
  _ = Ballot(Alphabet("RWQOJMVAHBSGZXNTCIEKUPDYFL"), copy candidates, $1, $2)
}
END
}

expect_refused() {
  write_caller "$1" "$2"
  if stet check src/caller.stet > report.txt 2>&1 || ! grep -q capture-edited report.txt; then
    cat report.txt
    echo "a lookup that changes the candidate list wasn't refused for that"
    exit 1
  fi
}

reads='name => name'
edits='name => { candidates.clear(); name }'
write_caller "$reads" "$reads"
stet check src/caller.stet
expect_refused "$edits" "$reads"
expect_refused "$reads" "$edits"

# A pair prints as a fact about a ballot, so a caller mustn't be able to make one up.
cat > src/forger.stet <<'END'
import elections/ballotorder { Alphabet, Entry, Pair }

pub fn forge(alphabet: Alphabet, above: Entry, below: Entry) -> Pair {
  Pair(proof_only(alphabet), true, above, below)
}
END
if stet check src/forger.stet > report.txt 2>&1 || ! grep -q not-public report.txt; then
  cat report.txt
  echo "a caller can make a pair without a ballot"
  exit 1
fi
rm src/forger.stet

# The examples' lookup has no effects. A program has to pass its proofs if its lookup does, too.
cat > src/logging.stet <<'END'
import elections/ballotorder { Alphabet, Ballot, Candidate }

data HasDigit {}

fn letters(name: Str) -> Text {
  var key = ""
  for character in name.chars {
    if character.is_digit() { fail HasDigit {} }
    if not character.is_space() { key.push_char(character) }
  }

  Log.line("filed {name} under {key}")
  key
}

fn main() {
  candidates = Env.args().map(name => Candidate { surname: copy Str(name) })
  ballot = Ballot(Alphabet("RWQOJMVAHBSGZXNTCIEKUPDYFL"), candidates, letters, letters)
  for pair in ballot.pairs() { Console.print("{pair}") }
}
END
stet prove src/logging.stet

# A port that has no provider may answer anything, and differently each time, so it stands for every
# lookup. This can't go in proved.stet: the claims that call a lookup say nothing about such a one,
# which the package's `must be proved` refuses.
cat > src/any_lookup.stet <<'END'
must not panic

import elections/ballotorder { Alphabet, Ballot, Candidate, Contest }

pub data NotListed {}

pub port Rules {
  spelling(name: Str) readonly -> Text?
}

fn look_up(name: Str) -> Text { Rules.spelling(name) else fail NotListed {} }

pub fn order(alphabet: Alphabet, candidates: [Candidate]) -> Ballot {
  claim if succeeds { is_permutation(result.entries.map(entry => entry.candidate), candidates) }
  claim if succeeds {
    every a in result.entries {
      every b in result.entries {
        (if a.candidate.surname == b.candidate.surname { a.surname_key == b.surname_key })
          and if a.candidate.given_names == b.candidate.given_names { a.given_key == b.given_key }
      }
    }
  }

  Ballot(alphabet, candidates, look_up, look_up)
}

pub fn rotate(alphabet: Alphabet, candidates: [Candidate], lot: [Int], districts: [Int]) -> Contest {
  var ballot = order(alphabet, candidates)
  ballot.settle(lot)
  Contest(ballot, districts)
}

pub fn withdraw(edit ballot: Ballot, edit contest: Contest, index: Int) {
  ballot.withdraw(index)
  contest.withdraw(index)
}

pub fn read_out(contest: Contest, district: Int) -> List<Text> {
  contest.ballot(district).pairs().map(pair => "{pair}")
}
END
stet prove src/any_lookup.stet
