#!/bin/sh
# Checks that a caller can't make up a pair.
. tests/importer/setup.sh

cp "$programs/forged_pair.stet" src/
expect_refused src/forged_pair.stet not-public "a caller can make a pair without a ballot"
