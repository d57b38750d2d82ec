// An index counts candidates from 0, but whatever is printed numbers them from 1.

// The sum is widened because a caller may give any index at all.
internal fn number_of(index: Int) -> i128 { i128(index) + 1 }
