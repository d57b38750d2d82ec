# ballotorder

A Stet package that orders the candidates on a ballot by an alphabet that was drawn at random. It
says which letter decided between each two neighbors, so that the order can be explained at a public
hearing, and it reports every tie.

Add it to your program with `stet add PATH_TO_THIS_FOLDER elections/ballotorder`.

```stet
import elections/ballotorder { Alphabet, Ballot, Candidate }
import text_search

// Your local rules go here. This one ignores accents and spaces.
fn letters(name: Str) -> Text { text_search.fold(name).replace(" ", "") }

fn main() {
  alphabet = Alphabet("RWQOJMVAHBSGZXNTCIEKUPDYFL")
  candidates: List<Candidate> = [
    Candidate { surname: "Núñez", given_names: "Inés" },
    Candidate { surname: "Martel", given_names: "Eva" },
    Candidate { surname: "Martín", given_names: "Ana" },
  ]

  // The first lookup is for surnames, and the second is for given names.
  ballot = Ballot(alphabet, candidates, letters, letters)
  for entry in ballot.entries { Console.print("{entry.candidate}") }
  for pair in ballot.pairs() { Console.print("{pair}") }
  for tie in ballot.ties() {
    if tie.decision is :unresolved { Console.print("Still to be settled: {tie}") }
  }
}
```
```text
Ana Martín
Eva Martel
Inés Núñez
Ana Martín is above Eva Martel: MARTIN and MARTEL first differ at letter 5, where I was drawn before E.
Eva Martel is above Inés Núñez: MARTEL and NUNEZ first differ at letter 1, where M was drawn before N.
```

demo/main.stet is a longer example, with particles such as "de la", hyphens and a tie.

## Using it

| Call | What it does |
|-|-|
| `Alphabet(drawn)` | Reads the 26 letters, in either case, with or without white space or commas between them. It fails with an `AlphabetError` that names all the missing and repeated letters, or the first character that isn't a letter. |
| `Ballot(alphabet, candidates, surname_lookup, given_lookup)` | Orders the candidates. It fails with a lookup's own failure, or with a `NameError` for the first name whose letters can't be used. |
| `ballot.entries` | The candidates from the top down. Each entry also has its `index` in your list, and the keys that it was sorted by. |
| `ballot.pairs()` | Each two neighbors, as `above`, `below` and a `decision`. A pair prints as a sentence. |
| `ballot.ties()` | The pairs whose surnames tie exactly. |

A **lookup** turns a name into its key: letters from A to Z in either case, with `-` between parts.
It has to deal with everything else, so to treat a space as a break between parts, return a hyphen
for it. It may read a table, and it may fail, but it can't change the candidate list. If both
lookups can fail, they need the same type of failure.

A **decision** is `:surname(position)`, `:given_names(position)` or `:unresolved`. A position has a
`part` and a `letter`, which count from 1 in the key, so the J of SMITH-JONES is part 2, letter 1.
If a pair is unresolved, both names tie and the candidates are in the order that you gave them, so
your office has to settle it.

A key that's a prefix of another comes first, and so does a part. Under any draw, SMITH is above
SMITH-JONES, which is above SMITHSON.

## What's proved

- A draw is accepted exactly when it has each letter once, and nothing else but separators. Its
  order is kept, and the missing and repeated letters in a refusal are exactly the right ones.
- The ballot has every candidate exactly once, unchanged, with the keys that the lookups gave. No
  list is refused if the lookups give a valid key for each name.
- Every two candidates are in the order of the rule: by the drawn alphabet at the first difference,
  prefixes first and part by part, then by given names, and only then by order of entry.
- Two people whose names don't tie are in the same order under the same draw, whoever was entered
  first and whoever else is running.
- Each pair's decision is the true one. Its position is the first where the keys differ, and there
  the upper key has no letter, or one that was drawn earlier.
- `ties()` has exactly the neighbors whose surnames tie, and candidates who tie are never separated
  by someone who doesn't.

The proofs take a lookup to give the same answer whenever it's asked about the same name. They can't
say whether it follows your local rules. They cover the calls that return: three internal
assumptions, such as that an alphabet has every letter, are checked at run time.

The wording of sentences and error messages, and which name a `NameError` blames, are only tested.
Tests also compare the package with a plain model, and order 100,000 candidates, which takes under a
second.
