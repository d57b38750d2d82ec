# ballotorder

A Stet package that orders the candidates on a ballot by an alphabet that was drawn at random. It
says which letter decided between each two neighbors, so that the order can be explained at a public
hearing, and it reports every tie.

Add it to your program with `stet add PATH_TO_THIS_FOLDER elections/ballotorder`.

```stet
import elections/ballotorder { Alphabet, Ballot, Candidate }
import text_search

// Your local rules go here. This one ignores accents and spaces.
fn letters(name: Str) -> Text { text_search.fold(name).replace(" ", "") }

fn main() {
  alphabet = Alphabet("RWQOJMVAHBSGZXNTCIEKUPDYFL")
  candidates: List<Candidate> = [
    Candidate { surname: "Núñez", given_names: "Inés" },
    Candidate { surname: "Martel", given_names: "Eva" },
    Candidate { surname: "Martín", given_names: "Ana" },
  ]

  // The first lookup is for surnames, and the second is for given names.
  ballot = Ballot(alphabet, candidates, letters, letters)
  for entry in ballot.entries { Console.print("{entry.candidate}") }
  for pair in ballot.pairs() { Console.print("{pair}") }
  for tie in ballot.ties() {
    if tie.decision is :unresolved { Console.print("Still to be settled: {tie}") }
  }
}
```
```text
Ana Martín
Eva Martel
Inés Núñez
Ana Martín is above Eva Martel: MARTIN and MARTEL first differ at letter 5, where I was drawn before E.
Eva Martel is above Inés Núñez: MARTEL and NUNEZ first differ at letter 1, where M was drawn before N.
```

demo/main.stet is a longer example, with particles such as "de la", hyphens and a tie.

## Using it

| Call | What it does |
|-|-|
| `Alphabet(drawn)` | Reads the 26 letters, in either case, with or without white space or commas between them. It fails with an `AlphabetError` that names all the missing and repeated letters, or the first character that isn't a letter. |
| `Ballot(alphabet, candidates, surname_lookup, given_lookup)` | Orders the candidates. It fails with a lookup's own failure, or with a `NameError` for the first name whose letters can't be used. |
| `ballot.entries` | The candidates from the top down. Each entry also has its `index` in your list, and the keys that it was sorted by. |
| `ballot.pairs()` | Each two neighbors, as `above`, `below` and a `decision`. A pair prints as a sentence. |
| `ballot.ties()` | The pairs whose surnames tie exactly. |

A **lookup** turns a name into its key: letters from A to Z in either case, with `-` between parts.
It has to deal with everything else, so to treat a space as a break between parts, return a hyphen
for it. It may read a table, and it may fail, but it can't change the candidate list. If both
lookups can fail, they need the same type of failure.

A **decision** is `:surname(position)`, `:given_names(position)` or `:unresolved`. A position has a
`part` and a `letter`, which count from 1 in the key, so the J of SMITH-JONES is part 2, letter 1.
If a pair is unresolved, both names tie and the candidates are in the order that you gave them, so
your office has to settle it. Three or more who tie show as a run of such pairs. Settle the whole
run at once, since a lot for each pair wouldn't give everyone the same chance.

A key that's a prefix of another comes first, and so does a part. Under any draw, SMITH is above
SMITH-JONES, which is above SMITHSON.

## What's proved

- A draw is accepted exactly when it has each letter once, and nothing else but separators. Its
  order is kept. A refusal has the first character that's neither a letter nor a separator, or if
  there's none, exactly the missing and repeated letters, from A to Z.
- The ballot has every candidate exactly once, unchanged, with the keys that the lookups gave. No
  list is refused if the lookups give a valid key for each name.
- A `NameError` has the first name that can't be used, what its lookup returned, and a fault that's
  really there.
- Every two candidates are in the order of the rule: by the drawn alphabet at the first difference,
  prefixes first and part by part, then by given names, and only then by order of entry.
- Two people whose names don't tie are in the same order under the same draw, whoever was entered
  first and whoever else is running.
- Each pair's decision is the true one. Its position is the first where the keys differ, and there
  the upper key has no letter, or one that was drawn earlier.
- The reason that's chosen for a pair's sentence is true, whether it's that one letter was drawn
  before another, that a name has reached a hyphen or has ended, that someone has no given names, or
  that both names tie. Putting that reason into words is only tested.
- `ties()` has exactly the neighbors whose surnames tie, and candidates who tie are never separated
  by someone who doesn't.
- The package doesn't panic, unless a lookup does or memory runs out.

### Where the proofs stop

What's said above of keys and refusals is proved for any lookups that always give the same answer,
or always fail, for the same name (proved.stet). Even for lookups that don't, it's proved that
everyone is on the ballot once and that nothing panics (test/importer.sh). Sorting, pairs, reasons
and ties are proved for any keys, wherever they came from. No proof can say whether a lookup follows
your local rules, or what's in a `NameError` that a lookup makes for itself.

## What's only tested

- The words of sentences and error messages. Whole sentences are compared with a plain model, as are
  the order, the decisions and the ties, for generated lists and for every two short names made of
  A, Z and hyphens.
- A control character or a direction mark in a name is never printed raw.
- Each lookup is called once for each candidate, except for blank given names, and never after a
  failure. A lookup's own failure reaches you unchanged.
- A lookup that changes its answers still gives a ballot in the order of the answers that it gave.
- The example above prints what's shown, and the compiler refuses a lookup that edits the list, or
  a pair that doesn't come from a ballot.
- 100,000 candidates are put in the right order. That takes under a second, but no test times it.
