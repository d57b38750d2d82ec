// Orders the candidates on a ballot by an alphabet that was drawn at random.
//
// Read the draw with `Alphabet(drawn)`, and order the candidates with
// `Ballot(alphabet, candidates, surname_lookup, given_lookup)`. The ballot's `entries` are in
// order, its `pairs()` say what decided between neighbors, and its `ties()` are the pairs that
// share a surname.
//
// To rotate it, `settle` each of its `unsettled_groups()` by lot, and make a
// `Contest(ballot, districts)`. That gives the `ballot(number)` for each district.
//
// If a candidate drops out, `withdraw` them from the ballot or the contest, which returns their
// entry.

pub module

must be proved
must not panic

import ./src/alphabet
import ./src/ballot
import ./src/comparison
import ./src/contest
import ./src/district
import ./src/entry
import ./src/key
import ./src/lookups
import ./src/pair

// What goes in.
pub type Alphabet = alphabet.Alphabet
pub type Candidate = entry.Candidate

// What comes out.
pub type Ballot = ballot.Ballot
pub type Contest = contest.Contest
pub type DistrictBallot = district.DistrictBallot
pub type FirstPlaces = contest.FirstPlaces
pub type Entry = entry.Entry
pub type Key = key.Key
pub type Letter = alphabet.Letter
pub type Pair = pair.Pair
pub type Decision = pair.Decision
pub type Position = comparison.Position
pub type Rotation = pair.Rotation

// Why an alphabet, a name, a lot, a rotation or a withdrawal is refused.
pub type AlphabetError = alphabet.AlphabetError
pub type Miscount = alphabet.Miscount
pub type NameError = lookups.NameError
pub type Field = lookups.Field
pub type KeyError = key.KeyError
pub type TwoKeys = key.TwoKeys
pub type LotError = ballot.LotError
pub type RotationError = contest.RotationError
pub type UnknownDistrict = contest.UnknownDistrict
pub type WithdrawalError = ballot.WithdrawalError
