# Reviews

## 2027-01-07, of 00f92e0: no bug found

### What was tried
Everything was run from another project that imports the package.

- 4,000 random elections were compared, line for line, with a separate model in Python. Each had its
  own draw, up to 40 candidates with many ties, hyphens and prefixes, and 14 steps that mixed good
  and bad lots, rotations and withdrawals. Every order, sentence, tie, first place and refusal agreed.
- Draws that are empty or doubled, or have a byte order mark, an accent or a look-alike letter.
- Names with combining accents, soft and non-breaking hyphens, apostrophes or Chinese characters,
  empty surnames, and given names that are only invisible characters.
- The largest and smallest Int as a candidate's index and as a district's number.
- Withdrawing from a copy of a contest, withdrawing everyone, and rotating `contest.drawn` again. The
  compiler refuses a change that's made through `contest.drawn` or `contest.districts`.
- Size: 100,000 namesakes took 0.4 s, and 10,000 lots among 20,000 candidates 1.4 s. Printing every
  sentence for 200 candidates in 30,000 districts, after a withdrawal, took 6 s.

### For the owner to decide
README.md mentions each of these, so they aren't counted as bugs, but each could hurt an office. The
examples use the ticket's case 3: Bo Lee, Al Ward, Eva Martel and Ana Martín, in districts 19, 12, 14.

1. **A withdrawal from a contest can reorder the other names in a district.** This is the open
   question in NOTES.md. District 14 has Martín, Martel, Lee, Ward. After Ward withdraws it has
   Martel, Lee, Martín, so Martín falls from first to last. Places stay evenly shared, but an office
   that only strikes Ward from its made-up ballots no longer has the ballots that the package
   explains. Nothing reports which districts have changed.
2. **A ballot and the contest that was made from it don't share withdrawals, and nothing warns of
   it.** Withdraw someone from the ballot after the rotation, and the call is accepted, but they're
   still on every district's ballot. Or withdraw Ward from the contest, and then rotate the original
   ballot again, as an office might to correct its districts: Ward is back, and first in district
   12. Rotating `contest.drawn` is the safe way to do that.
3. **A withdrawal counts candidates from 0, though everything that's printed counts from 1.** A
   caller who passes on the number that was read out, as `withdraw(1)` for Bo Lee, takes Al Ward
   off. A lot with that slip is usually refused, but a withdrawal is accepted for any number but the
   last. The call doesn't return whom it took off, and only an earlier copy can bring them back.
