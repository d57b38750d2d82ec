#!/bin/sh
# Runs the proof for any lookup, which is in tests/importer/any_lookup.stet.
. tests/importer/setup.sh

cp "$programs/any_lookup.stet" src/
stet prove src/any_lookup.stet || fail "the proof for any lookup doesn't hold"
