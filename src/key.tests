test "a key is in capitals, and is split at its hyphens" {
  key = Key("Li-wu")
  expect key.parts == [['L', 'I'], ['W', 'U']]
  expect "{key}" == "LI-WU"
}

test "a spelling with no letters is refused" { expect Key("") fails :no_letters }

test "what the lookup should have dealt with is refused" {
  expect Key("de la Cruz") fails :not_a_letter(' ')
  expect Key("Núñez") fails :not_a_letter('ú')
  expect Key("O'Neil") fails :not_a_letter('\'')
}

test "the first character that can't be used is named" {
  expect Key("d'Añó") fails :not_a_letter('\'')
}

test "a hyphen needs a letter on each side" {
  expect Key(each("-", "-Li", "Li-", "Li--Wu")) fails :stray_hyphen
}
