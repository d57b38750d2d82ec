// The draw that the tests use. This isn't a .tests file, so that the programs in test/ can import
// it too.

pub const draw = "RWQOJMVAHBSGZXNTCIEKUPDYFL"
