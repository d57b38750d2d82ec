// Orders the candidates on a ballot by an alphabet that was drawn at random.
//
// Read the draw with `Alphabet(drawn)`, and order the candidates with
// `Ballot(alphabet, candidates, surname_lookup, given_lookup)`. The ballot's `entries` are in
// order, its `pairs()` say what decided between neighbors, and its `ties()` are the pairs that
// share a surname.

pub module

must be proved
must not panic

import ./src/alphabet
import ./src/ballot
import ./src/comparison
import ./src/entry
import ./src/key
import ./src/lot
import ./src/pair

// What goes in.
pub type Alphabet = alphabet.Alphabet
pub type Candidate = entry.Candidate

// What comes out.
pub type Ballot = ballot.Ballot
pub type Entry = entry.Entry
pub type Key = key.Key
pub type Letter = alphabet.Letter
pub type Pair = pair.Pair
pub type Decision = pair.Decision
pub type Position = comparison.Position

// Why an alphabet, a name or a lot is refused.
pub type AlphabetError = alphabet.AlphabetError
pub type Miscount = alphabet.Miscount
pub type NameError = entry.NameError
pub type Field = entry.Field
pub type KeyError = key.KeyError
pub type LotError = lot.LotError
