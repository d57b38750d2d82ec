// Orders the candidates on a ballot by an alphabet that was drawn at random.

pub module

must be proved
must only panic explicitly

import ./src/alphabet
import ./src/ballot
import ./src/comparison
import ./src/entry
import ./src/key
import ./src/pair

pub type Letter = alphabet.Letter
pub type Alphabet = alphabet.Alphabet
pub type AlphabetError = alphabet.AlphabetError
pub type Miscount = alphabet.Miscount
pub type Key = key.Key
pub type KeyError = key.KeyError
pub type Position = comparison.Position
pub type Candidate = entry.Candidate
pub type Entry = entry.Entry
pub type Field = entry.Field
pub type NameError = entry.NameError
pub type Ballot = ballot.Ballot
pub type Pair = pair.Pair
pub type Decision = pair.Decision
