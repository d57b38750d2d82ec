const draw = "RWQOJMVAHBSGZXNTCIEKUPDYFL"

test "a letter's rank is its place in the draw" {
  alphabet = Alphabet(draw)
  expect alphabet.rank('R') == 1 and alphabet.rank('A') == 8 and alphabet.rank('L') == 26
}

test "case, white space and commas don't matter" {
  expect Alphabet(" r, w, q\tOJMVAHBSGZ\r\nxntciekupdyfl\n") == Alphabet(draw)
}

test "a missing letter is named" {
  expect Alphabet(draw.replace("Q", "")) fails :not_a_permutation(Miscount {
    missing: ['Q'],
    repeated: [],
  })
}

test "a repeated letter is named, whatever its case" {
  expect Alphabet(draw + each("W", "w", "WW")) fails :not_a_permutation(Miscount {
    missing: [],
    repeated: ['W'],
  })
}

fn refusal(drawn: Str) -> Text {
  _ = Alphabet(drawn) catch problem { return "{problem}" }
  "accepted"
}

test "a refusal says all that is wrong" {
  expect refusal(draw.replace("Q", "O")) == "the drawn alphabet is missing Q and repeats O"
  expect refusal(draw + "ZA") == "the drawn alphabet repeats A, Z"
  expect refusal("")
    == "the drawn alphabet is missing A, B, C, D, E, F, G, H, I, J, K, L, M, "
      + "N, O, P, Q, R, S, T, U, V, W, X, Y, Z"
}

test "a character that only looks like a letter is refused" {
  expect Alphabet(draw.replace("O", "0")) fails :not_a_letter('0')
  expect refusal(draw.replace("A", "\u{410}"))
    == "the drawn alphabet has '\u{410}' (U+0410), which isn't a letter from A to Z"
  expect refusal(draw + "\u{1b}")
    == "the drawn alphabet has U+001B, which isn't a letter from A to Z"
}
