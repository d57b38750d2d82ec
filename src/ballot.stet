// The candidates in ballot order.

part groups, lot, withdrawal

import ./alphabet { Alphabet }
import ./comparison { key_is_before, keys_are_totally_ordered, precedes }
import ./entry { Candidate, Entry, are_namesakes, has_index }
import ./lookups { NameError, has_looked_up_keys, has_usable_names }
import ./name_list { NameList }
import ./numbering { number_of }
import ./pair { Pair }

pub type Ballot {
  pub readonly alphabet: Alphabet,
  pub readonly entries: List<Entry>,
  is_settled: List<Bool>,                    // For each place, whether a lot has filled it.
  pub readonly withdrawn: List<Entry> = [],  // In the order of the candidate list.
}
  claim @is_settled.size == @entries.size
  claim every j in 0..@entries.size {
    every i in 0..j {
      may_stand_above(@alphabet, @is_settled[j], @entries[i], @entries[j])
    }
  }

  // A group is settled as a whole.
  claim every j in 0..@entries.size {
    every i in 0..j {
      if are_namesakes(@entries[i], @entries[j]) { @is_settled[i] == @is_settled[j] }
    }
  }

  // No tie is hidden: names that were entered with the same text have the same key.
  claim every a in @entries {
    every b in @entries { same_text_has_same_key(a, b) }
  }

  // Each index of the candidate list is on the ballot or among the withdrawn, and only once.
  claim @entries.all_distinct(entry => entry.index)
  claim every entry in @entries { @was_entered(entry.index) }
  claim every entry in @withdrawn { @was_entered(entry.index) }
  claim every gone in @withdrawn {
    every entry in @entries { entry.index != gone.index }
  }

  claim every j in 0..@withdrawn.size {
    every i in 0..j { @withdrawn[i].index < @withdrawn[j].index }
  }

Ballot is Equal

// Puts the candidates in ballot order. Each lookup turns a name into its collation letters, which
// are A to Z in either case, with a hyphen between parts. It's called once for each candidate,
// in the order given, but not for blank given names, and has to give one key for each text. The
// first failure stops the calls, and a lookup's own failure is passed on.
pub fn Ballot.new<E>(
  alphabet: Alphabet,
  candidates: [Candidate],
  surname_lookup: readonly fn(Str) -> Text fails E,
  given_lookup: readonly fn(Str) -> Text fails E,
) -> Ballot fails NameError | E {
  claim if every candidate in candidates {
    has_usable_names(candidate, surname_lookup, given_lookup)
  } {
    succeeds
  }

  claim if succeeds {
    result.alphabet == alphabet and not result.is_settled.has(true) and result.withdrawn.is_empty()
  }

  claim if succeeds {
    is_permutation(result.entries.map(entry => entry.candidate), candidates)
  }

  claim if succeeds {
    every entry in result.entries {
      candidates.get(entry.index) == entry.candidate
        and has_looked_up_keys(entry, surname_lookup, given_lookup)
    }
  }

  // A refusal blames the first name that can't be used.
  claim if fails NameError(error) {
    error.index < candidates.size
      and error.is_true_of(candidates[error.index], surname_lookup, given_lookup)
      and every i in 0..error.index {
        has_usable_names(candidates[i], surname_lookup, given_lookup)
      }
  }

  var surnames = NameList(:surname), given = NameList(:given_names)
  for index, candidate in candidates {
    // The lists keep their fields, which decide whether a name may be left blank.
    invariant surnames.field == :surname and given.field == :given_names

    // Each list has a name for every candidate so far, with the key that its own lookup gives.
    invariant surnames.names.size == index and given.names.size == index
    invariant every i in 0..index {
      has_usable_names(candidates[i], surname_lookup, given_lookup)
    }

    invariant every i in 0..index {
      entry = entry_at(surnames, given, i)
      entry.candidate == candidates[i] and has_looked_up_keys(entry, surname_lookup, given_lookup)
    }

    surnames.add(candidate.surname, surname_lookup(candidate.surname))
    if candidate.given_names.is_blank() {
      given.add_blank(candidate.given_names)
    } else {
      given.add(candidate.given_names, given_lookup(candidate.given_names))
    }
  }

  prove as_entered(surnames, given).map(entry => entry.candidate) == candidates
  arrange(alphabet, surnames, given)
}

// Returns each two neighbors on the ballot, from the top down, with what decided between them.
pub fn Ballot.pairs(self) -> List<Pair> {
  claim result.size == max(@entries.size - 1, 0)
  claim every i, pair in result {
    pair.above == @entries[i]
      and pair.below == @entries[i + 1]
      and pair.is_justified(@alphabet, @is_settled[i + 1])
  }

  var pairs = List<Pair>()
  for i in 1..@entries.size {
    pairs.push(Pair(proof_only(@alphabet), @is_settled[i], @entries[i - 1], @entries[i]))
  }

  pairs
}

// Returns the pairs whose surnames tie exactly, whether or not given names or a lot settled it.
pub fn Ballot.ties(self) -> List<Pair> {
  claim result == @pairs().filter(pair => pair.above.surname_key == pair.below.surname_key)

  @pairs().filter(pair => pair.decision is not :surname(_))
}

// Returns the size of the caller's list. The claims say `was_entered`, and don't rely on this.
fn Ballot.count_entered(self) -> Int { @entries.size + @withdrawn.size }

// This builds the entries itself, so that it needs no `proved require`. Every program that imports
// the package would have to prove one for its own lookups, and couldn't if they had effects.
fn arrange(alphabet: Alphabet, surnames: NameList, given: NameList) -> Ballot {
  require surnames.names.size == given.names.size

  claim result.alphabet == alphabet and not result.is_settled.has(true)
  claim result.withdrawn.is_empty()
  claim is_permutation(result.entries, as_entered(surnames, given))

  var entries = as_entered(surnames, given)
  prove entries.all_distinct(entry => entry.index)
  prove is_strict_weak_order(entries, (a, b) => belongs_above(alphabet, a, b))
  prove is_strict_weak_order(entries, (a, b) => goes_above(alphabet, a, b))
  entries.sort_with((a, b) => goes_above(alphabet, a, b))
  prove entries.sorted((a, b) => belongs_above(alphabet, a, b))
  prove entries.all_distinct(entry => entry.index)
  Ballot { alphabet, entries, is_settled: List.filled(entries.size, false) }
}

fn as_entered(surnames: NameList, given: NameList) -> List<Entry> {
  require surnames.names.size == given.names.size

  List.filled_by(surnames.names.size, index => entry_at(surnames, given, index))
}

fn entry_at(surnames: NameList, given: NameList, index: Size) -> Entry {
  require index < surnames.names.size, index < given.names.size

  surname = surnames.names[index]
  given_names = given.names[index]
  Entry {
    index,
    candidate: Candidate { surname: surname.text, given_names: given_names.text },
    surname_key: surname.key,
    given_key: given_names.key,
  }
}

fn goes_above(alphabet: Alphabet, a: Entry, b: Entry) -> Bool {
  claim result == belongs_above(alphabet, a, b)

  if a.surname_key != b.surname_key { return precedes(alphabet, a.surname_key, b.surname_key) }
  if a.given_key != b.given_key { return precedes(alphabet, a.given_key, b.given_key) }
  a.index < b.index
}

// Surnames decide, then given names, and only then the order in which the candidates were entered.
pub spec fn belongs_above(alphabet: Alphabet, a: Entry, b: Entry) -> Bool {
  opaque

  key_is_before(alphabet, a.surname_key, b.surname_key)
    or a.surname_key == b.surname_key and key_is_before(alphabet, a.given_key, b.given_key)
    or are_namesakes(a, b) and a.index < b.index
}

// Once a group is settled, its lot takes the place of the order of entry.
pub spec fn may_stand_above(alphabet: Alphabet, is_settled: Bool, a: Entry, b: Entry) -> Bool {
  belongs_above(alphabet, a, b) or are_namesakes(a, b) and is_settled
}

// Whether the caller's list had this index, whether or not that candidate has since withdrawn.
spec fn Ballot.was_entered(self, index: Int) -> Bool {
  0 <= index < @entries.size + @withdrawn.size
}

spec fn same_text_has_same_key(a: Entry, b: Entry) -> Bool {
  opaque

  (if a.candidate.surname == b.candidate.surname { a.surname_key == b.surname_key })
    and if a.candidate.given_names == b.candidate.given_names { a.given_key == b.given_key }
}

// Two people who aren't namesakes are in the same order on every ballot that has the same draw,
// whoever was entered first and whoever else is running.
pub proof fn entering_first_gains_nothing(
  one: Ballot,
  other: Ballot,
  a: Size,
  b: Size,
  c: Size,
  d: Size,
) {
  require one.alphabet == other.alphabet
  require a < b < one.entries.size, c < other.entries.size, d < other.entries.size
  require are_namesakes(one.entries[a], other.entries[c])
  require are_namesakes(one.entries[b], other.entries[d])
  require not are_namesakes(one.entries[a], one.entries[b])

  claim c < d
}

// A tie can't hide behind a third name: everyone between two candidates with the same surname has
// it too, so they're all linked by pairs that are reported.
pub proof fn tied_candidates_are_adjacent(ballot: Ballot, a: Size, b: Size, c: Size) {
  require a < b < c < ballot.entries.size

  spec entries = ballot.entries
  claim if entries[a].surname_key == entries[c].surname_key {
    entries[b].surname_key == entries[a].surname_key
  }
}

// Everyone between two namesakes is their namesake too.
pub proof fn namesakes_are_adjacent(ballot: Ballot, a: Size, b: Size, c: Size) {
  require a < b < c < ballot.entries.size

  spec entries = ballot.entries
  claim if are_namesakes(entries[a], entries[c]) { are_namesakes(entries[a], entries[b]) }
}

// These two lemmas show that belongs_above is an order that a sort can follow.
proof fn one_belongs_above(alphabet: Alphabet, a: Entry, b: Entry) {
  about belongs_above(alphabet, a, b)

  claim not (belongs_above(alphabet, a, b) and belongs_above(alphabet, b, a))
  claim belongs_above(alphabet, a, b) or belongs_above(alphabet, b, a) or a.index == b.index

  keys_are_totally_ordered(alphabet, a.surname_key, b.surname_key, a.surname_key)
  keys_are_totally_ordered(alphabet, a.given_key, b.given_key, a.given_key)
}

proof fn any_entry_fits_in(alphabet: Alphabet, a: Entry, b: Entry, c: Entry) {
  about belongs_above(alphabet, a, c), belongs_above(alphabet, a, b)

  claim if belongs_above(alphabet, a, c) {
    belongs_above(alphabet, a, b) or belongs_above(alphabet, b, c)
  }

  keys_are_totally_ordered(alphabet, b.surname_key, a.surname_key, c.surname_key)
  keys_are_totally_ordered(alphabet, b.given_key, a.given_key, c.given_key)
}
