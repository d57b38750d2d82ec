// The result of drawing lots among namesakes.

import ./entry { Entry, has_index }
import ./numbering { number_of }

// Each case but the first has a candidate's index, which counts from 0.
pub type LotError =
  | empty
  | withdrawn(Int)
  | no_such_candidate(Int)
  | in_no_group(Int)
  | not_in_group(Int)
  | repeated(Int)
  | missing(Int)
  | already_settled(Int)

LotError is Shown {
  fn text(self) -> Text {
    match self {
      :empty => "the lot has no candidates"
      :withdrawn(index) => "the lot has candidate {number_of(index)}, who has withdrawn"
      :no_such_candidate(index) =>
        "the lot has candidate {number_of(index)}, but there's no such candidate"
      :in_no_group(index) =>
        "the lot has candidate {number_of(index)}, whose names don't both tie with anyone's"
      :not_in_group(index) => "the lot has candidate {number_of(index)}, "
        + "who doesn't belong to the group of its first candidate"
      :repeated(index) => "the lot repeats candidate {number_of(index)}"
      :missing(index) => "the lot is missing candidate {number_of(index)}"
      :already_settled(index) =>
        "the group of candidate {number_of(index)} has already been settled by a lot"
    }
  }
}

// Returns a group's members in the order that the lot drew them.
pub fn in_order_drawn(group: [Entry], lot: [Int]) -> List<Entry> fails LotError {
  spec is_distinct = group.all_distinct(member => member.index)

  claim if is_distinct { succeeds == has_each_member_once(lot, group) }
  claim if succeeds { is_permutation(result, group) }
  claim if succeeds {
    result.size == lot.size and every i, member in result { member.index == lot[i] }
  }

  claim if fails problem {
    match problem {
      :repeated(index) => is_repeated(lot, index)
      :not_in_group(index) => lot.has(index) and not has_index(group, index)
      :missing(index) => has_index(group, index) and if is_distinct { not lot.has(index) }
      else => false
    }
  }

  var drawn = List<Entry>(), left = copy group
  for done, index in lot {
    invariant is_permutation(drawn + left, group)
    invariant drawn.size == done and every i, member in drawn { member.index == lot[i] }
    invariant every i in 0..done { has_index(group, lot[i]) }
    invariant if is_distinct {
      every member in left {
        every i in 0..done { lot[i] != member.index }
      }
    }

    at = left.find_where(member => member.index == index) else {
      if group.any(member => member.index == index) { fail :repeated(index) }
      fail :not_in_group(index)
    }

    drawn.push(left.remove(at))
  }

  if left.first() is some(member) { fail :missing(member.index) }
  drawn
}

pub spec fn is_repeated(lot: [Int], index: Int) -> Bool {
  any j in 0..lot.size {
    any i in 0..j { lot[i] == index and lot[j] == index }
  }
}

pub spec fn has_each_member_once(lot: [Int], group: [Entry]) -> Bool {
  lot.all_distinct(index => index)
    and (every member in group { lot.has(member.index) })
    and every index in lot { has_index(group, index) }
}
