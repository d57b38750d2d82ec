import /tests/draw { draw }

test "a letter's rank is its place in the draw" {
  alphabet = Alphabet(draw)
  expect alphabet.rank('R') == 1 and alphabet.rank('A') == 8 and alphabet.rank('L') == 26
}

test "case, white space and commas don't matter" {
  expect Alphabet(" r, w, q\tOJMVAHBSGZ\r\nxntciekupdyfl\n") == Alphabet(draw)
}

test "a missing letter is named" {
  expect Alphabet(draw.replace("Q", "")) fails :not_a_permutation(Miscount {
    missing: ['Q'],
    repeated: [],
  })
}

test "a repeated letter is named, whatever its case" {
  expect Alphabet(draw + each("W", "w", "WW")) fails :not_a_permutation(Miscount {
    missing: [],
    repeated: ['W'],
  })
}

fn refusal(drawn: Str) -> Text {
  _ = Alphabet(drawn) catch problem { return "{problem}" }
  "accepted"
}

test "a refusal says all that is wrong" {
  expect refusal(draw.replace("Q", "O")) == "the drawn alphabet is missing Q and repeats O"
  expect refusal(draw + "ZA") == "the drawn alphabet repeats A, Z"
  expect refusal("")
    == "the drawn alphabet is missing A, B, C, D, E, F, G, H, I, J, K, L, M, "
      + "N, O, P, Q, R, S, T, U, V, W, X, Y, Z"
}

test "a character that only looks like a letter is refused" {
  expect Alphabet(draw.replace("O", "0")) fails :not_a_letter('0')
  expect refusal(draw.replace("A", "\u{410}"))
    == "the drawn alphabet has '\u{410}' (U+0410), which isn't a letter from A to Z"
  expect refusal(draw + "\u{1b}")
    == "the drawn alphabet has U+001B, which isn't a letter from A to Z"
}

test "the first character that isn't a letter is named" {
  expect Alphabet(draw.replace("O", "0").replace("I", "1")) fails :not_a_letter('0')
}

test "a character that isn't a letter is refused even if all 26 letters are there" {
  stray = each('-', ';', '.', '1', '@', '[', '`', '{', 'é', '\u{200b}')
  expect Alphabet("{stray}{draw}") fails :not_a_letter(stray)
}

test "a refusal names several missing and several repeated letters, from A to Z" {
  expect refusal(draw.replace("R", "Z").replace("L", "A").replace("B", "A"))
    == "the drawn alphabet is missing B, L, R and repeats A, Z"
}

test "a slip of any one letter for another is refused, and the message names both" (
  meant: Letter,
  typed: Letter,
) {
  expect refusal(draw.replace("{meant}", "{typed}"))
    == if meant == typed {
      "accepted"
    } else {
      "the drawn alphabet is missing {meant} and repeats {typed}"
    }
}
