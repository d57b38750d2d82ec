// A candidate, and the keys that the caller's lookups give their names.

import error
import ./key { Key, KeyError, is_well_formed }

pub data Candidate { surname: Text, given_names: Text = "" }

Candidate is Shown {
  fn text(self) -> Text {
    escaped(if @given_names.is_blank() { @surname } else { "{@given_names} {@surname}" })
  }
}

// A control character or a direction mark in a name could forge, hide or reverse the words that are
// printed around it. No name is cut short.
fn escaped(name: Str) -> Text { error.printable(name, Int.max_value()) }

pub data Keys { surname: Key, given: Key }

// The index is the candidate's place in the caller's list, counted from 0.
pub data Entry { index: Size, candidate: Candidate, surname_key: Key, given_key: Key }

// Names a candidate so that they can be told from a namesake.
internal fn Entry.numbered_name(self) -> Text { "{@candidate} (candidate {@index + 1})" }

// Names a candidate in a refusal. The sum is widened because a caller may give any index at all.
internal fn named(index: Int) -> Text { "candidate {i128(index) + 1}" }

internal fn Entry.ties_fully_with(self, other: Entry) -> Bool {
  @surname_key == other.surname_key and @given_key == other.given_key
}

pub table Field | label: Str {
  surname       | "surname"
  given_names   | "given names"
}

// A lookup turned a candidate's name into a spelling that can't be used as a key.
pub data NameError { index: Size, field: Field, name: Text, spelling: Text, problem: KeyError }

NameError is Shown {
  fn text(self) -> Text {
    "the lookup spells the {@field.label} \"{escaped(@name)}\" of candidate {@index + 1} "
      + "as \"{escaped(@spelling)}\", but {@problem}"
  }
}

pub fn to_key(index: Size, field: Field, name: Str, spelling: Str) -> Key fails NameError {
  claim succeeds == is_well_formed(spelling.char_list())
  claim if succeeds { result.spells(spelling.char_list()) }
  claim if fails error {
    error.index == index
      and error.field == field
      and error.name == name
      and error.spelling == spelling
      and error.problem.is_true_of(spelling.char_list())
  }

  Key(spelling) catch problem { fail NameError { index, field, name, spelling, problem } }
}

// Whether the keys spell what the lookups return for this candidate's names.
pub spec fn Keys.are_those_of<E>(
  self,
  candidate: Candidate,
  surname_lookup: fn(Str) -> Text fails E,
  given_lookup: fn(Str) -> Text fails E,
) -> Bool {
  (surname_lookup(candidate.surname) returns surname and @surname.spells(surname.char_list()))
    and if candidate.given_names.is_blank() {
      @given.parts.is_empty()
    } else {
      given_lookup(candidate.given_names) returns given and @given.spells(given.char_list())
    }
}

pub spec fn can_collate<E>(
  candidate: Candidate,
  surname_lookup: fn(Str) -> Text fails E,
  given_lookup: fn(Str) -> Text fails E,
) -> Bool {
  (surname_lookup(candidate.surname) returns surname and is_well_formed(surname.char_list()))
    and (candidate.given_names.is_blank()
      or given_lookup(candidate.given_names) returns given and is_well_formed(given.char_list()))
}

// Whether the error quotes the first of this candidate's names that can't be used, what its lookup
// returns for it, and what's wrong with that.
pub spec fn NameError.is_true_of<E>(
  self,
  candidate: Candidate,
  surname_lookup: fn(Str) -> Text fails E,
  given_lookup: fn(Str) -> Text fails E,
) -> Bool {
  surname_lookup(candidate.surname) returns surname
    and @problem.is_true_of(@spelling.char_list())
    and not is_well_formed(@spelling.char_list())
    and match @field {
      :surname => @name == candidate.surname and @spelling == surname
      :given_names => is_well_formed(surname.char_list())
        and not candidate.given_names.is_blank()
        and @name == candidate.given_names
        and (given_lookup(candidate.given_names) returns given and @spelling == given)
    }
}
