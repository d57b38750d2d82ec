# ballotorder

Some election offices draw the letters of the alphabet in public, and list the candidates on the
ballot in that alphabet's order. This Stet package does the ordering. It says which letter decided
between each two neighbors, so that the order can be explained at a public hearing, and it reports
every tie. It also takes the result of drawing lots, rotates the ballot from district to district,
and lets a candidate withdraw.

## How names are ordered

You give the package the draw, the candidates and two **lookups**, one for surnames and one for
given names. A lookup is a function of yours that applies your local rules for accents, spaces and
particles such as "de la". It turns a name into its **key**, which has only letters from A to Z, in
either case, and a hyphen between parts. For example, it might turn Núñez into NUNEZ.

1. Surnames are compared by their keys. At the first letter where two differ, the one whose letter
   was drawn earlier goes above.
2. Hyphenated names are compared part by part. A key that's a prefix of another comes first, and so
   does a part. Under any draw, SMITH is above SMITH-JONES, which is above SMITHSON.
3. Two surnames that have the same key are a **tie**. The tie is reported, and the given names are
   then compared in the same way.
4. Candidates whose surnames and given names both tie are **namesakes**, and together they form a
   **group**. They stay in the order that you entered them until your office draws a **lot** for the
   whole group.

**Leaving out given names wins a place.** Under any draw, a Ward whose given names are blank goes
above every Ward who has some. That isn't refused, since some people have only one name, so check
that nobody's were left out by mistake.

## Ordering a ballot

From this folder, make a project next to it, and add the package to that project:

```sh
package=$PWD
stet new ../election tool empty
cd ../election
stet add "$package" elections/ballotorder
```

Replace the new project's src/main.stet with the program below, and run it with `stet run`. It
prints the lines that follow it. The other two programs on this page run in the same way.

```stet
import elections/ballotorder { Alphabet, Ballot, Candidate }
import text_search

// Your local rules go here. This one ignores accents and spaces.
fn letters(name: Str) -> Text { text_search.fold(name).replace(" ", "") }

fn main() {
  alphabet = Alphabet("RWQOJMVAHBSGZXNTCIEKUPDYFL")
  candidates: List<Candidate> = [
    Candidate { surname: "Núñez", given_names: "Inés" },
    Candidate { surname: "Martel", given_names: "Eva" },
    Candidate { surname: "Martín", given_names: "Ana" },
  ]

  // The first lookup is for surnames, and the second is for given names.
  ballot = Ballot(alphabet, candidates, letters, letters)
  for entry in ballot.entries { Console.print("{entry.candidate}") }
  for pair in ballot.pairs() { Console.print("{pair}") }
  for tie in ballot.ties() {
    if tie.decision is :unresolved { Console.print("Still to be settled: {tie}") }
  }
}
```
```text
Ana Martín
Eva Martel
Inés Núñez
Ana Martín is above Eva Martel: MARTIN and MARTEL first differ at letter 5, where I was drawn before E.
Eva Martel is above Inés Núñez: MARTEL and NUNEZ first differ at letter 1, where M was drawn before N.
```

## Writing a lookup

A lookup has to deal with everything in a name that isn't a letter from A to Z or a hyphen, or the
name is refused. To treat a space as a break between parts, return a hyphen for it. A lookup may
read a table, and it may fail, but it can't change the candidate list. If both lookups can fail,
they need the same type of failure. All given names that aren't blank are looked up, even where no
surnames tie, so a name that a lookup can't handle is found whoever else is running.

**A lookup has to give one key for each name,** or it could hide a tie. If it gives another key for
exactly the same text, the ballot is refused. Answers that differ only in case are one key, and
surnames aren't checked against given names.

demo/main.stet is a longer example, with particles, hyphens and a tie. Run it from this package's
folder:

```sh
stet run demo/main.stet
```

Its particles are de, de la, de las, de los, van, van de, van den and van der. Its lookup drops the
longest that begins the surname, as whole words, and leaves a word after it. Case and stray spaces
don't matter, but a word with an accent is never a particle.

**No list of particles suits every name, so an office has to bring its own.** This one files Văn
Công as VANCONG, but as CONG if it's typed without accents, and it doesn't know "von" or "da".

## Lots and rotation

The top of a ballot wins votes, so an office may give each district a different name there. A ballot
that's rotated over districts is a **contest**. The lowest district gets the drawn order, lots
included. Each next higher one gets the order of the one before, with its top name moved to the
bottom. Every group needs its lot before the ballot can be rotated.

**An index counts from 0, but whatever is printed counts candidates from 1.** Entries, lots,
withdrawals and the fields of a refusal all identify a candidate by their `index` in your list.

```stet
import elections/ballotorder { Alphabet, Ballot, Candidate, Contest }
import text_search

fn letters(name: Str) -> Text { text_search.fold(name).replace(" ", "") }

fn main() {
  candidates: List<Candidate> = [
    Candidate { surname: "Lee", given_names: "Ann" },
    Candidate { surname: "Ward", given_names: "Al" },
    Candidate { surname: "Lée", given_names: "Ann" },
  ]

  var ballot = Ballot(Alphabet("RWQOJMVAHBSGZXNTCIEKUPDYFL"), candidates, letters, letters)

  // 1. Find who needs a lot. People number the candidates from 1, but an index counts from 0.
  for group in ballot.unsettled_groups() {
    Console.print("Draw lots among candidates {group.map(member => member.index + 1)}")
  }

  // 2. Enter each lot. Here the office drew candidate 3, and then candidate 1.
  ballot.settle([3, 1].map(number => number - 1))

  // 3. Rotate the ballot over the districts, and print each one's ballot with its reasons.
  contest = Contest(ballot, [19, 12, 14])
  for number in contest.districts {
    district = contest.ballot(number)
    names = district.entries().map(entry => "{entry.candidate}")
    Console.print("District {number}: {names.join(", ")}")
    for pair in district.pairs() { Console.print("  {pair}") }
  }

  // 4. Report the ties, once for the whole contest, and where each candidate is first.
  for tie in contest.ties() { Console.print("Tie: {tie}") }
  for first in contest.first_places() {
    Console.print("{first.entry.candidate} is first in {first.districts}")
  }
}
```
```text
Draw lots among candidates [1, 3]
District 12: Al Ward, Ann Lée, Ann Lee
  Al Ward is above Ann Lée: WARD and LEE first differ at letter 1, where W was drawn before L.
  Ann Lée (candidate 3) is above Ann Lee (candidate 1): both names tie, and the lot put them in this order.
District 14: Ann Lée, Ann Lee, Al Ward
  Ann Lée (candidate 3) is above Ann Lee (candidate 1): both names tie, and the lot put them in this order.
  Ann Lee is above Al Ward: the rotation for district 14 moves 1 name from the top to the bottom.
District 19: Ann Lee, Al Ward, Ann Lée
  Ann Lee is above Al Ward: the rotation for district 19 moves 2 names from the top to the bottom.
  Al Ward is above Ann Lée: WARD and LEE first differ at letter 1, where W was drawn before L.
Tie: Ann Lée (candidate 3) is above Ann Lee (candidate 1): both names tie, and the lot put them in this order.
Al Ward is first in [12]
Ann Lée is first in [14]
Ann Lee is first in [19]
```

## When a candidate withdraws

Don't enter the list again. Withdraw them from the ballot or, once it's rotated, from the contest.
Everyone else keeps their number, lots stand, and someone who's left with no namesake needs no lot.

**Passing a candidate's number takes off the next one,** since an index counts from 0. The call
gives back the entry that it took off, so read that out.

```stet
import elections/ballotorder { Alphabet, Ballot, Candidate, Contest, Entry }
import text_search

fn letters(name: Str) -> Text { text_search.fold(name).replace(" ", "") }

fn read_out(entry: Entry) {
  Console.print("Took off {entry.candidate}, candidate {entry.index + 1}")
}

fn main() {
  candidates: List<Candidate> = [
    Candidate { surname: "Lee", given_names: "Bo" },
    Candidate { surname: "Ward", given_names: "Al" },
    Candidate { surname: "Martel", given_names: "Eva" },
    Candidate { surname: "Martín", given_names: "Ana" },
  ]

  var ballot = Ballot(Alphabet("RWQOJMVAHBSGZXNTCIEKUPDYFL"), candidates, letters, letters)

  // 1. Candidate 3 withdraws before the rotation. As in a lot, an index counts from 0.
  read_out(ballot.withdraw(3 - 1))

  // 2. Candidate 2 withdraws after it. Use the contest, which has its own copy of the ballot.
  var contest = Contest(ballot, [19, 12, 14])
  read_out(contest.withdraw(2 - 1))

  // 3. District 19 should have been 20. Rotate the contest's drawn order, and not `ballot`.
  contest = Contest(contest.drawn, [12, 14, 20])

  // 4. Make up every district's ballot again, since those who remain are rotated afresh.
  for number in contest.districts {
    names = contest.ballot(number).entries().map(entry => "{entry.candidate}")
    Console.print("District {number}: {names.join(", ")}")
  }

  // 5. List who has withdrawn.
  for entry in contest.withdrawn() {
    Console.print("Withdrawn: {entry.candidate}, candidate {entry.index + 1}")
  }
}
```
```text
Took off Eva Martel, candidate 3
Took off Al Ward, candidate 2
District 12: Ana Martín, Bo Lee
District 14: Bo Lee, Ana Martín
District 20: Ana Martín, Bo Lee
Withdrawn: Al Ward, candidate 2
Withdrawn: Eva Martel, candidate 3
```

**A withdrawal from a contest can change the order of the other names in a district.** Striking the
name out would hand its first places to whoever was next, so the contest becomes the one that you'd
get if the candidate had withdrawn before the rotation. A district's ballot that you already hold
isn't updated, so ask for it again.

**A ballot and a contest don't share withdrawals.** That can go wrong in two ways, and neither is
refused:

- A withdrawal from the ballot doesn't reach a contest that's already made, so the candidate stays
  on every district's ballot. Once there's a contest, withdraw them from that.
- Rotating the original ballot again brings back anyone who withdrew from the contest. To change the
  districts, rotate the contest's own drawn order, as step 3 does with `contest.drawn`.

## The calls

| Call | What it does |
|-|-|
| `Alphabet(drawn)` | Reads the 26 letters, in either case, with or without white space or commas between them. It fails with an `AlphabetError` that names all the missing and repeated letters, or the first character that isn't a letter. |
| `Ballot(alphabet, candidates, surname_lookup, given_lookup)` | Orders the candidates. It fails with a lookup's own failure, or with a `NameError` for the first name whose letters can't be used, or that gets a second key. |
| `ballot.entries` | The candidates from the top down. Each entry also has its `index` in your list, and the keys that it was sorted by. |
| `ballot.pairs()` | Each two neighbors, as `above`, `below` and a `decision`. A pair prints as a sentence. |
| `ballot.ties()` | The pairs whose surnames tie exactly. |
| `ballot.unsettled_groups()` | The groups that still need a lot, from the top down, each as a list of entries. |
| `ballot.settle(lot)` | Puts one group in the order drawn. The lot has each member's `index`, **counted from 0**. It fails with a `LotError`, and changes nothing, unless it has each member of one unsettled group once, and nobody else. If it has someone who has withdrawn, that's the fault that it names. |
| `ballot.withdraw(index)` | Takes a candidate off the ballot, by their `index`, **counted from 0**, and returns their entry. It fails with a `WithdrawalError`, and changes nothing, if they aren't in the list or have already withdrawn. |
| `ballot.withdrawn` | The entries of those who have withdrawn, in the order of your list. |
| `Contest(ballot, districts)` | Rotates the ballot over the districts' numbers, which may be in any order and have gaps. It fails with a `RotationError` if there are none, if one is repeated or below 1, or else if a group is unsettled. |
| `contest.districts`, `contest.drawn` | The districts' numbers in rising order, and the ballot in the drawn order. |
| `contest.ballot(number)` | That district's ballot, which has `entries()` and `pairs()`. It fails with `UnknownDistrict` for a number outside the contest. |
| `contest.ties()` | The drawn order's ties, including those that a rotation parts. |
| `contest.first_places()` | For each candidate in the drawn order, their `entry` and the `districts` where they're first, in rising order. |
| `contest.withdraw(index)` | Takes a candidate out of the drawn order, and so off every district's ballot. It returns their entry, or fails, as `ballot.withdraw` does. |
| `contest.withdrawn()` | The entries of those who have withdrawn, before the rotation or after it, in the order of your list. |

A pair's **decision** is `:surname(position)`, `:given_names(position)`, `:unresolved`, `:lot` or
`:rotation(rotation)`. A position has a `part` and a `letter`, which count from 1 in the key, so the
J of SMITH-JONES is part 2, letter 1. A group's pairs are `:unresolved` until its lot is entered.
After that they're `:lot`, even if nobody moved, and are still ties.

In a district, neighbors keep their decision, except where the drawn order's last name is just above
its first. That pair's `rotation` has the `district`, and how many names were `moved`, not counting
full turns.

A `NameError` has the candidate's `index`, the `field`, the `name`, the lookup's `spelling` and a
`problem`. For a second key, that's `:two_keys`, with the `first_index` that had the name, its
`first_key` and the new `key`.

## What's proved

- **The draw** is accepted exactly when it has each letter once, and nothing else but white space
  and commas. Its order is kept.
- **A new ballot** has every candidate once, unchanged, with the keys that the lookups gave, and
  isn't refused if each name gets a valid key.
- **The drawn order** follows the four rules at the top of this page. Each pair's decision is the
  true one, and `ballot.ties()` has exactly the neighbors who tie. Entering first gains nothing,
  except among namesakes who await their lot.
- **A lot** is accepted exactly when it has each member of one unsettled group once, and nobody
  else. They take the group's places in that order, and nobody else moves.
- **A contest** is accepted exactly when it has a district, no district's number is repeated or
  below 1, and no group is unsettled. Each district gets the rotation described above, and no
  candidate on the ballot holds any place in two more districts than another does.
- **A withdrawal** is accepted exactly when the candidate is on the ballot. It takes off only them,
  gives back their entry and undoes no lot. Nobody passes anyone else in the drawn order, but **in a
  district they can.**
- **A refusal** names a fault that's really there, and changes nothing.
- **The package doesn't panic,** unless a lookup does or memory runs out.

What's said of a new ballot, and of refusing a name, is proved for lookups that always give the same
answer, or always fail, for the same name (proved.stet). For any lookup at all, it's proved that
everyone is on the ballot once, that the same text has the same key, and that nothing panics
(tests/importer/any_lookup.stet). The rest is proved for any keys.

No proof can say whether a lookup follows your local rules, what's in a `NameError` that a lookup
makes for itself, or whether a lot was fairly drawn.

## What's only tested

- The words of sentences and error messages are only tested, including the candidates' numbers and
  the escaping of control characters and direction marks.
- Tests check which fault is named when a lot or a list of districts has several.
- Tests check that the order in which people and districts are entered changes no district's
  ballot, if the same people are drawn in each lot. Each step of that is proved, but not the whole.
- Tests check that a contest reports its drawn order's ties and withdrawals.
- Tests check that each lookup is called once for each candidate, except for blank given names, and
  never after a failure. They also check that its own failure reaches you unchanged, and that a
  second key is refused at once, with the right name, keys and candidates.
- The longer example's rule for particles is compared with a plain model. So are the package's
  order, sentences, lots, withdrawals and rotation.
- Scripts run the programs on this page, and check that the compiler refuses a lookup that edits the
  list, or a pair that doesn't come from a ballot.
- Scripts check large inputs, but don't time them. Ordering 200,000 candidates takes under a second,
  and each withdrawal from them about half a millisecond. Reading the ballots of 200 candidates in
  30,000 districts takes about two seconds.

To check all of this, run `stet prove --thorough` and then `stet test --thorough --scripts` in this
folder. `stet prove --list-claims` lists the claims in full.
