# Notes

## Open questions about the spec
None.

## Rules that must always hold
1. A draw is accepted only if it has each of the 26 letters exactly once, and a refusal names the letters that are missing or repeated.
2. A withdrawn candidate is off the ballot or contest that they were withdrawn from, and off any that's then made from it. Everyone else is on the ballot exactly once, with their name as it was entered and the number that they had. So they are on every district's ballot.
3. In the drawn order, of two surnames, the one whose first differing letter was drawn earlier comes first. One that's a prefix of the other comes first, and hyphenated names compare part by part.
4. Given names count only when the surnames tie exactly, and every tie is reported. A contest reports them once, from the drawn order.
5. The position that's reported for two neighbors is the one that really decided between them. Every decision and sentence is true of the ballot that it's given for.
6. Nobody gains a place by being entered earlier, unless both of their names tie and their lot hasn't been entered.
7. A lot has each member of one unsettled group exactly once, and moves nobody outside that group. A lot that's refused changes nothing.
8. No district's order depends on the order in which candidates or districts were entered, so a ballot with an unsettled group is never rotated.
9. For each place on the ballot, the numbers of districts where any two candidates who haven't withdrawn hold that place differ by one at most.
10. A withdrawal never changes which of two other candidates is higher in the drawn order, and never undoes a lot. A withdrawal that's accepted gives back the entry that it took off, and one that's refused changes nothing.
11. On a ballot, surnames that were entered with the same text tie, whatever the lookups answer, and if the given names were too, those candidates are in one group. A lookup that gives one text two keys is refused.

## Other rules
- Given names have their own lookup, and are compared by the drawn alphabet, as surnames are.
- A name that the lookup turns into no letters is refused, and so is a hyphen without a letter on each side.
- If a lookup's answer for a repeated name isn't a key at all, it's refused for that, and not as a second key.
- All given names that aren't blank are looked up, even where no surnames tie, so a name that a lookup can't handle is found whoever else is running.
- When a candidate, a pair or a refusal is printed, a control character or a direction mark in a name is shown as an escape, such as `\u{d}`. The fields keep the name as it was entered.
- A lot, a withdrawal, their refusals and a `NameError` identify a candidate by `index`, which counts from 0, as an entry's does. Whatever is printed counts candidates from 1.
- Of the sentences, only a lot's numbers the candidates. Namesakes whom a rotation puts side by side are read out without numbers.
- A lot is taken to be for the group of its first candidate. If it has several faults, the refusal names the first candidate who has withdrawn, or else one who doesn't exist, or else the first who is repeated or doesn't belong, or else the topmost who is missing. Only a lot with none of those faults is refused as a second lot.
- A lot for someone whom withdrawals have left alone is refused as it is for anyone who ties with nobody, even if their group had been settled.
- If several district numbers are below 1 or repeated, the refusal names the lowest.
