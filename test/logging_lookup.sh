#!/bin/sh
# Checks that a program whose lookup has effects passes its proofs.
. tests/importer/setup.sh

cp "$programs/logging_lookup.stet" src/
stet prove src/logging_lookup.stet || fail "a program whose lookup logs doesn't pass its proofs"
