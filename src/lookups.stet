// The refusal of a name whose lookup's answer can't be used, and the specification of what a ballot
// makes of the lookups' answers.

import ./entry { Candidate, Entry, escaped }
import ./key { KeyError, is_well_formed }
import ./numbering { number_of }

pub table Field | label: Str {
  surname       | "surname"
  given_names   | "given names"
}

// A lookup turned a candidate's name into a spelling that can't be used as a key.
pub data NameError { index: Size, field: Field, name: Text, spelling: Text, problem: KeyError }

NameError is Shown {
  fn text(self) -> Text {
    "the lookup spells the {@field.label} \"{escaped(@name)}\" "
      + "of candidate {number_of(@index)} as \"{escaped(@spelling)}\", but {@problem}"
  }
}

// Whether the entry's keys spell what the lookups return for its candidate's names.
pub spec fn has_looked_up_keys<E>(
  entry: Entry,
  surname_lookup: fn(Str) -> Text fails E,
  given_lookup: fn(Str) -> Text fails E,
) -> Bool {
  candidate = entry.candidate
  (surname_lookup(candidate.surname) returns surname
      and entry.surname_key.spells(surname.char_list()))
    and if candidate.given_names.is_blank() {
      entry.given_key.parts.is_empty()
    } else {
      given_lookup(candidate.given_names) returns given
        and entry.given_key.spells(given.char_list())
    }
}

// Whether each name that's looked up gets an answer that can be used as a key.
pub spec fn has_usable_names<E>(
  candidate: Candidate,
  surname_lookup: fn(Str) -> Text fails E,
  given_lookup: fn(Str) -> Text fails E,
) -> Bool {
  (surname_lookup(candidate.surname) returns surname and is_well_formed(surname.char_list()))
    and (candidate.given_names.is_blank()
      or given_lookup(candidate.given_names) returns given and is_well_formed(given.char_list()))
}

// Whether the error quotes the first of this candidate's names that can't be used, what its lookup
// returns for it, and what's wrong with that.
pub spec fn NameError.is_true_of<E>(
  self,
  candidate: Candidate,
  surname_lookup: fn(Str) -> Text fails E,
  given_lookup: fn(Str) -> Text fails E,
) -> Bool {
  surname_lookup(candidate.surname) returns surname
    and @problem.is_true_of(@spelling.char_list())
    and not is_well_formed(@spelling.char_list())
    and match @field {
      :surname => @name == candidate.surname and @spelling == surname
      :given_names => is_well_formed(surname.char_list())
        and not candidate.given_names.is_blank()
        and @name == candidate.given_names
        and (given_lookup(candidate.given_names) returns given and @spelling == given)
    }
}
