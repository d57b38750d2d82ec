// The candidates' surnames, or their given names, with one key for each text.

import ./key { Key, TwoKeys, is_well_formed }
import ./lookups { Field, NameError }

pub data KeyedName { text: Text, key: Key }

pub type NameList {
  pub readonly field: Field,
  pub readonly names: List<KeyedName> = [],  // One for each candidate, in the order entered.
  first_indexes: Map<Text, Size> = Map(),    // Where each text first is in `names`.
}
  claim every text, first in @first_indexes { is_first_with(@names, text, first) }

  // Each name has the key that its text was first given.
  claim every name in @names {
    @first_indexes.get(name.text) is some(first) and @names.get(first) == name
  }

  // Blank given names have the empty key.
  claim every name in @names {
    if @field == :given_names and name.text.is_blank() { name.key.parts.is_empty() }
  }

pub fn NameList.new(field: Field) -> NameList { NameList { field } }

// Adds the next candidate's name, with what its lookup returned. That's refused if it isn't a key,
// or if the same text has had another.
pub fn NameList.add(edit self, name: Str, spelling: Str) fails NameError {
  require @field == :surname or not name.is_blank()

  spec before = old @names
  spec characters = spelling.char_list()

  claim succeeds
    == (is_well_formed(characters) and every earlier in before {
      if earlier.text == name { earlier.key.spells(characters) }
    })

  claim if succeeds { @names.size == (old @names).size + 1 }
  claim if succeeds {
    @names[..before.size] == before
      and @names[before.size].text == name
      and @names[before.size].key.spells(characters)
  }

  claim if fails error {
    error.index == before.size
      and error.field == @field
      and error.name == name
      and error.spelling == spelling
      and if error.problem is :two_keys(keys) {
        is_first_with(before, name, keys.first_index)
          and keys.first_key == before[keys.first_index].key
          and keys.key.spells(characters)
          and keys.key != keys.first_key
      } else {
        not is_well_formed(characters) and error.problem.is_true_of(characters)
      }
  }

  index = @names.size
  key = to_key(index, @field, name, spelling)
  first_index = @first_indexes.get_or_insert(name, index)

  // Nobody can tell which of two keys is right, and keeping both would hide a tie.
  if @names.get(first_index) is some(first) and first.key != key {
    keys = TwoKeys { first_index, first_key: first.key, key }
    fail NameError { index, field: @field, name, spelling, problem: :two_keys(keys) }
  }

  @names.push(KeyedName { text: name, key })
}

// Adds given names that are blank. They're never looked up, so they can't get a second key.
pub fn NameList.add_blank(edit self, name: Str) {
  require @field == :given_names and name.is_blank()

  spec before = old @names

  claim @names.size == (old @names).size + 1
  claim @names[..before.size] == before
    and @names[before.size].text == name
    and @names[before.size].key.parts.is_empty()

  _ = @first_indexes.get_or_insert(name, @names.size)
  @names.push(KeyedName { text: name, key: Key.empty() })
}

fn to_key(index: Size, field: Field, name: Str, spelling: Str) -> Key fails NameError {
  claim succeeds == is_well_formed(spelling.char_list())
  claim if succeeds { result.spells(spelling.char_list()) }
  claim if fails error {
    error.index == index
      and error.field == field
      and error.name == name
      and error.spelling == spelling
      and error.problem.is_true_of(spelling.char_list())
  }

  Key(spelling) catch problem { fail NameError { index, field, name, spelling, problem } }
}

spec fn is_first_with(names: [KeyedName], text: Str, index: Int) -> Bool {
  0 <= index < names.size
    and names[index].text == text
    and every i in 0..index { names[i].text != text }
}
