import ballotorder { NameError }
import system { FakeLog, FakeStdout }
import /tests/draw { draw }
import /tests/helpers { numbers, person }

test "the demo prints the ballot, its reasons and its ties" {
  var stdout = FakeStdout.new()
  code = with Console = edit stdout, Log = FakeLog.new() { main() }
  expect code == 0
  expect stdout.out.utf8_lossy() == """
    1. Van O'Neil
    2. John F. Smith
    3. Ada Smith-Jones
    4. Paul Smithson
    5. Inés Núñez
    6. José Cruz
    7. María de la Cruz

    Why:
    Van O'Neil is above John F. Smith: ONEIL and SMITH first differ at letter 1, where O was drawn before S.
    John F. Smith is above Ada Smith-Jones: SMITH and SMITH-JONES first differ at letter 1 of part 2, where SMITH has ended.
    Ada Smith-Jones is above Paul Smithson: SMITH-JONES and SMITHSON first differ at letter 6 of part 1, where SMITH-JONES has reached a hyphen.
    Paul Smithson is above Inés Núñez: SMITHSON and NUNEZ first differ at letter 1, where S was drawn before N.
    Inés Núñez is above José Cruz: NUNEZ and CRUZ first differ at letter 1, where N was drawn before C.
    José Cruz is above María de la Cruz: their surnames tie as CRUZ, and the given names JOSE and MARIA first differ at letter 1, where J was drawn before M.

    Ties:
    José Cruz and María de la Cruz: settled by given names

    """
}

test "a stray space doesn't turn a particle into the surname" {
  expect surname_letters(each(" de la Cruz", "de  la Cruz")) == "cruz"
}

table Particles | text: Str {
  absent        | ""
  de            | "de"
  de_la         | "De La"
  van           | "van"
  van_der       | "van der"
}

test "a surname is filed under the word after its particles, however it's spaced" {
  particles = each(Particles.all)
  surname = each("Cruz", "Dean", "Lara", "Vance", "De")
  var typed = each("", " ", "\u{a0} ")
  for word in "{particles.text} {surname}".words() {
    typed.add(word)
    typed.add(each(" ", "  ", "\u{a0}"))
  }

  expect surname_letters(each(typed, copy typed.trim())) == surname.lower_ascii()
}

fn filed_as(surname: Str) -> Text { surname_letters(surname).upper_ascii() }

test filed_as {
  "de los Santos"  => "SANTOS"
  "van de Kamp"    => "KAMP"
  "van den Berg"   => "BERG"
  " De  Las Casas" => "CASAS"
  "de la Peña"     => "PENA"
  "Văn Công"       => "VANCONG"
  "de Lá Cruz"     => "LACRUZ"
  "Vance"          => "VANCE"
  "de los"         => "LOS"
  "De"             => "DE"
}

test "de los Santos ties with Santos" {
  candidates: List<Candidate> = [
    Candidate { surname: "de los Santos", given_names: "Ana" },
    Candidate { surname: "Cruz", given_names: "José" },
    Candidate { surname: "Santos", given_names: "Eva" },
  ]

  ballot = Ballot(Alphabet(draw), candidates, surname_letters, plain_letters)
  expect ballot.entries.map(entry => entry.index + 1) == [1, 3, 2]
  expect ballot.ties().map(tie => (tie.above.index + 1, tie.below.index + 1)) == [(1, 3)]
  expect ballot.ties()[0].decision is :given_names(_)
}

test "a particle after a hyphen stays in the key" {
  candidates = [person("Eva", "de la Cruz-de León"), person("Ana", "Cruz"), person("Al", "Cruzado")]
  ballot = Ballot(Alphabet(draw), candidates, surname_letters, plain_letters)
  expect numbers(ballot.entries) == [2, 1, 3] and ballot.ties().is_empty()
  expect "{ballot.entries[1].surname_key}" == "CRUZ-DELEON"
}

test "a surname that has no letters after its particle is refused" {
  expect Ballot(
    Alphabet(draw),
    [person("", "de .")],
    surname_letters,
    plain_letters,
  ) fails NameError { problem: :no_letters, .. }
}

// Each word as it's typed, its letters, and whether it has an accent.
table Word       | typed: Str   | letters: Str | has_accent: Bool {
  de             | "de"         | "DE"         | false
  la             | "La"         | "LA"         | false
  las            | "las"        | "LAS"        | false
  los            | "LOS"        | "LOS"        | false
  van            | "Van"        | "VAN"        | false
  den            | "den"        | "DEN"        | false
  der            | "der"        | "DER"        | false
  invisible_mark | "\u{200e}de" | "DE"         | false
  full_width     | "ｖａｎ"     | "VAN"        | false
  acute          | "Lá"         | "LA"         | true
  breve          | "Văn"        | "VAN"        | true
  combining      | "de\u{301}"  | "DE"         | true
  stroke         | "Đe"         | "DE"         | true
  longer         | "Vance"      | "VANCE"      | false
  hyphenated     | "la-Peña"    | "LA-PENA"    | true
}

fn model_key(words: [Word]) -> Text {
  unaccented = words.map(word => if word.has_accent { "" } else { word.letters })
  dropped = match unaccented {
    ["DE", "LA" | "LAS" | "LOS", _, ..] | ["VAN", "DE" | "DEN" | "DER", _, ..] => 2
    ["DE" | "VAN", _, ..] => 1
    else => 0
  }

  words[dropped..].map(word => word.letters).join("")
}

test "every surname of up to three words loses just its longest particle" {
  for a in Word.all {
    for b in Word.all {
      for c in Word.all {
        for size in 1..=3 {
          words = [a, b, c]
          expect filed_as(words[..size].map(word => word.typed).join(" "))
            == model_key(words[..size])
        }
      }
    }
  }
}

table Gap   | text: Str {
  single    | " "
  double    | "  "
  no_break  | "\u{a0}"
  with_mark | " \u{200e} "
}

test "any surname loses just its longest particle, however it's spaced" (
  start: Gap?,
  words: List<(Word, Gap)>,
) {
  typed = "{start?.text else ""}" + words.map(((word, gap)) => "{word.typed}{gap.text}").join("")
  expect filed_as(typed) == model_key(words.map(((word, _)) => word))
}

test "a character that the lookup doesn't know is never dropped with a particle" {
  stray = each("\t", "\u{200b}", "´", "2")
  expect surname_letters(each("de{stray} Cruz", "{stray}de Cruz")).contains(stray)
}
