# Notes

## Open questions about the spec
None.

## Rules that must always hold
1. A draw is accepted only if it has each of the 26 letters exactly once, and a refusal names the letters that are missing or repeated.
2. Everyone who hasn't withdrawn is on the ballot, and on every district's, exactly once, with their name as it was entered and the number that they had.
3. In the drawn order, of two surnames, the one whose first differing letter was drawn earlier comes first. One that's a prefix of the other comes first, and hyphenated names compare part by part. Given names count only when the surnames tie exactly.
4. Every tie is reported, and a contest reports them once, from the drawn order. Whatever the lookups answer, surnames that were entered with the same text tie, and if the given names were too, those candidates are in one group. So a lookup that gives one text two keys is refused.
5. Every decision and sentence is true of the ballot that it's given for, so the position that's reported for two neighbors is the one that really decided between them.
6. Nobody gains a place by being entered earlier, except within a group whose lot hasn't been entered. A ballot with such a group is never rotated, so no district's order depends on the order in which candidates or districts were entered.
7. A lot has each member of one unsettled group exactly once, and moves nobody outside that group.
8. For each place on the ballot, the numbers of districts where any two candidates who haven't withdrawn hold that place differ by one at most.
9. A withdrawal takes the candidate off the ballot or contest that they were withdrawn from, and off any that's then made from it, and gives back their entry. It never changes which of two other candidates is higher in the drawn order, and never undoes a lot.
10. A lot or a withdrawal that's refused changes nothing.

## Other rules
- A lookup's answer is refused if it has no letters, or has a hyphen without a letter on each side. An answer that isn't a key at all is refused for that, even if the same text has had a key.
- When a candidate, a pair or a refusal is printed, a control character or a direction mark in a name is shown as an escape, such as `\u{d}`. The fields keep the name as it was entered.
- Of the sentences, only a lot's numbers the candidates. Namesakes whom a rotation puts side by side are read out without numbers.
- A lot is taken to be for the group of its first candidate. If it has several faults, the refusal names the first of these that applies:
  1. The first candidate in it who has withdrawn.
  2. The first who doesn't exist.
  3. Its first candidate is in no group. That includes someone whom withdrawals have left alone, even if their group had been settled.
  4. The first who is repeated or doesn't belong to the group.
  5. The topmost member of the group who is missing.
  6. The group has already been settled.
- If several district numbers are below 1 or repeated, the refusal names the lowest.
