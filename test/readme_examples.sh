#!/bin/sh
# Checks that each example in README.md prints what's shown, and passes its proofs.
. tests/importer/setup.sh

# Prints README.md's nth block of code in the given language.
readme_block() {
  awk -v fence="\`\`\`$1" -v nth="$2" \
    '/^```/ { inside = $0 == fence && ++seen == nth; next } inside' "$package/README.md"
}

for nth in 1 2 3; do
  readme_block stet $nth > src/main.stet
  readme_block text $nth > expected.txt
  stet run > printed.txt || fail "README.md's example $nth doesn't run"
  diff expected.txt printed.txt || fail "README.md's example $nth doesn't print what's shown"
  stet prove src/main.stet || fail "README.md's example $nth doesn't pass its proofs"
done
