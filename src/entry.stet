// A candidate, and their entry on a ballot.
//
// Throughout the package, two candidates *tie* if their surnames have the same key. They're
// *namesakes* if their given names do too, and a *group* is all those who are each other's
// namesakes, if there are two or more.

import error
import ./key { Key }
import ./numbering { number_of }

pub data Candidate { surname: Text, given_names: Text = "" }

Candidate is Shown {
  fn text(self) -> Text {
    escaped(if @given_names.is_blank() { @surname } else { "{@given_names} {@surname}" })
  }
}

// A control character or a direction mark in a name could forge, hide or reverse the words that are
// printed around it. No name is cut short.
internal fn escaped(name: Str) -> Text { error.printable(name, Int.max_value()) }

// The index is the candidate's place in the caller's list, counted from 0.
pub data Entry { index: Size, candidate: Candidate, surname_key: Key, given_key: Key }

// Names a candidate so that they can be told from a namesake.
internal fn Entry.numbered_name(self) -> Text {
  // A contest may have millions of sentences, and an Int prints faster than an i128.
  "{@candidate} (candidate {Int(number_of(@index))})"
}

internal fn Entry.is_namesake_of(self, other: Entry) -> Bool {
  @surname_key == other.surname_key and @given_key == other.given_key
}

// The claims' own definition, so that they don't rely on `is_namesake_of`.
pub spec fn are_namesakes(a: Entry, b: Entry) -> Bool {
  a.surname_key == b.surname_key and a.given_key == b.given_key
}

// Whether one of the entries is that of the candidate who has this index.
pub spec fn has_index(entries: [Entry], index: Int) -> Bool {
  any entry in entries { entry.index == index }
}
