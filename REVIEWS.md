# Reviews

## 2027-01-07, of 00f92e0: no bug found

### What was tried
Everything was run from another project that imports the package.

- 4,000 random elections were compared, line for line, with a separate model in Python. Each had its
  own draw, up to 40 candidates with many ties, hyphens and prefixes, and 14 steps that mixed good
  and bad lots, rotations and withdrawals. Every order, sentence, tie, first place and refusal agreed.
- Draws that are empty or doubled, or have a byte order mark, an accent or a look-alike letter.
- Names with combining accents, soft and non-breaking hyphens, apostrophes or Chinese characters,
  empty surnames, and given names that are only invisible characters.
- The largest and smallest Int as a candidate's index and as a district's number.
- Withdrawing from a copy of a contest, withdrawing everyone, and rotating `contest.drawn` again. The
  compiler refuses a change that's made through `contest.drawn` or `contest.districts`.
- Size: 100,000 namesakes took 0.4 s, and 10,000 lots among 20,000 candidates 1.4 s. Printing every
  sentence for 200 candidates in 30,000 districts, after a withdrawal, took 6 s.

### For the owner to decide
README.md mentions each of these, so they aren't counted as bugs, but each could hurt an office. The
examples use the ticket's case 3: Bo Lee, Al Ward, Eva Martel and Ana Martín, in districts 19, 12, 14.

1. **A withdrawal from a contest can reorder the other names in a district.** This is the open
   question in NOTES.md. District 14 has Martín, Martel, Lee, Ward. After Ward withdraws it has
   Martel, Lee, Martín, so Martín falls from first to last. Places stay evenly shared, but an office
   that only strikes Ward from its made-up ballots no longer has the ballots that the package
   explains. Nothing reports which districts have changed.
2. **A ballot and the contest that was made from it don't share withdrawals, and nothing warns of
   it.** Withdraw someone from the ballot after the rotation, and the call is accepted, but they're
   still on every district's ballot. Or withdraw Ward from the contest, and then rotate the original
   ballot again, as an office might to correct its districts: Ward is back, and first in district
   12. Rotating `contest.drawn` is the safe way to do that.
3. **A withdrawal counts candidates from 0, though everything that's printed counts from 1.** A
   caller who passes on the number that was read out, as `withdraw(1)` for Bo Lee, takes Al Ward
   off. A lot with that slip is usually refused, but a withdrawal is accepted for any number but the
   last. The call doesn't return whom it took off, and only an earlier copy can bring them back.

## 2027-01-07, of 44c5545: no bug found

### What was tried
This looked where the review above didn't, mostly from other projects that import the package.

- "Without a withdrawal, every answer stays as it is": one caller was built against this commit and
  against 256d7c2, from before the ticket. It took every list of up to 4 candidates from 4 names,
  with every lot of up to 4 indexes from -1 to 4, and every list of up to 3 districts from -1 to 3,
  before and after each group was settled. All 1.1 million lines were the same, refusals included.
- The lookups that callers will copy, from README.md and the demo, on over 40 surnames such as
  Strauß, Yıldız, O’Neil and Smith–Jones. The demo's was also given every Unicode character. It drops
  only spaces, periods, apostrophes, accents, invisible marks and the Arabic stretching stroke.
- Lookups that read a table, fail in two ways, fail with the package's own `KeyError`, make a ballot
  of their own, or change their answers. Each failure reached the caller unchanged.
- 16 ways to forge, change or serialize an alphabet, a ballot, a contest, a district's ballot or a
  pair. The compiler refused them all.
- 26 tasks that withdrew from their own copies of one contest at once, and district ballots that
  were held through 200 withdrawals. No copy affected another.
- `stet release` of the package and of a caller. The released caller printed what `stet run` did.
- Size: one lot for 20,000 namesakes took 0.4 s, and withdrawing them all from a contest 1.2 s.
  100,000 names in sorted, reversed or repeating order, and 3 million districts, each took under 0.1 s.

### For the owner to decide
Each of these follows a rule that's written down, so none is counted as a bug. The draw is the
ticket's. The three points above still stand.

1. **The demo's lookup misfiles some common surnames, with no refusal.** It knows four particles,
   and strips the start of a longer one: "de los Santos" is filed as LOSSANTOS, and "van de Kamp" as
   DEKAMP. So Eva Santos is above José Cruz, while Ana de los Santos is below him, and their tie isn't
   reported. It also drops accents first, so "Văn Công" loses its first word and is filed as CONG.
   These are one imaginary office's rules, but it's the only example of particles that a caller has.
2. **A lookup that changes its answer can hide a tie.** README.md says that such a lookup is outside
   the proofs. If it gives LI for one Ann Lee and LEE for another, the ballot is accepted with no tie
   and no group, so no lot is drawn. It reads "Ann Lee is above Ann Lee: LI and LEE first differ at
   letter 2, where I was drawn before E." Nothing warns that one surname was given two keys.
3. **Leaving out given names wins a place.** NOTES.md has this rule, but README.md doesn't, and
   `given_names` may be omitted. A Ward whose given names were left out by mistake is above every
   other Ward under any draw. The tie is reported, but as settled by given names.
