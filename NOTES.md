# Notes

## Open questions about the spec
- **How are given names collated?** The spec only has a lookup for surnames, whose rules could damage a given name: one that drops the particle "Al" would erase the given name "Al". So the caller passes a second lookup for given names, which may be the same function. They're then compared by the drawn alphabet, as surnames are.
- **What if the given names tie too?** The alphabet can't decide, so those candidates stay in the order they were entered, and the pair is reported as unresolved. The office has to settle it, for example by lot.
- **Should a sentence tell namesakes apart?** Two candidates with the same name are read out as "Ann Lee is above Ann Lee", and only each entry's `index` says which is which. The sentence could give their numbers in the list instead.
- **Is a blank surname valid?** By the prefix rule, an empty key or one such as "-SMITH" would take the top of the ballot, and it most likely comes from a slip in the lookup. So a name that the lookup turns into no letters is refused, and so is a hyphen without a letter on each side. A candidate may have no given names at all.

## Rules that must always hold
1. A draw is accepted only if it has each of the 26 letters exactly once, and a refusal names the letters that are missing or repeated.
2. Every candidate is on the ballot exactly once, with their name as it was entered.
3. Of two surnames, the one whose first differing letter was drawn earlier comes first. One that's a prefix of the other comes first, and hyphenated names compare part by part.
4. Given names count only when the surnames tie exactly, and every tie is reported.
5. The position that's reported for two neighbors is the one that really decided between them, and the sentence that's read out for them gives the true reason.
6. Nobody gains a place by being entered earlier, unless both of their names tie.

## Other rules
- Given names that are blank aren't looked up, and that candidate goes above the others with the same surname.
- All other given names are looked up, even where no surnames tie, so a name that a lookup can't handle is found whoever else is running.
- When a candidate, a pair or a `NameError` is printed, a control character or a direction mark in a name is shown as an escape, such as `\u{d}`. The fields keep the name as it was entered.
- A `NameError`'s `index` counts from 0, as an entry's does, but its message counts candidates from 1.
