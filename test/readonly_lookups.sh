#!/bin/sh
# Checks that neither lookup can change the candidate list.
. tests/importer/setup.sh

cp "$programs/readonly_lookups.stet" src/caller.stet
stet check src/caller.stet || fail "lookups that change nothing were refused"

for field in surname given_names; do
  sed "s/$field => $field/$field => { candidates.clear(); $field }/" \
    "$programs/readonly_lookups.stet" > src/caller.stet
  expect_refused src/caller.stet capture-edited \
    "a lookup for $field that changes the candidate list wasn't refused for that"
done
