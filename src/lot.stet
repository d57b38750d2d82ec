// The result of drawing lots among candidates whose names both tie.

import ./entry { Entry }

// Each case but the first has a candidate's index, which counts from 0.
pub type LotError =
  | empty
  | no_such_candidate(Int)
  | in_no_group(Int)
  | not_in_group(Int)
  | repeated(Int)
  | missing(Int)
  | already_settled(Int)

LotError is Shown {
  fn text(self) -> Text {
    match self {
      :empty => "the lot has no candidates"
      :no_such_candidate(index) => "the lot has {named(index)}, but there's no such candidate"
      :in_no_group(index) => "the lot has {named(index)}, whose names don't both tie with anyone's"
      :not_in_group(index) =>
        "the lot has {named(index)}, who doesn't belong to the group of its first candidate"
      :repeated(index) => "the lot repeats {named(index)}"
      :missing(index) => "the lot is missing {named(index)}"
      :already_settled(index) => "the group of {named(index)} has already been settled by a lot"
    }
  }
}

// The sum is widened because a lot may hold any number at all.
fn named(index: Int) -> Text { "candidate {i128(index) + 1}" }

// Returns a group's members in the order that the lot drew them.
pub fn in_order_drawn(group: [Entry], lot: [Int]) -> List<Entry> fails LotError {
  var drawn = List<Entry>(), left = copy group
  for index in lot {
    at = left.find_where(member => member.index == index) else {
      if group.any(member => member.index == index) { fail :repeated(index) }
      fail :not_in_group(index)
    }

    drawn.push(left.remove(at))
  }

  if left.first() is some(member) { fail :missing(member.index) }
  drawn
}
