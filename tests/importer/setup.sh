# Each script that uses the package from another project begins by reading this file. It leaves the
# script in a new project, which has added the package as README.md says to.
set -eu

package=$PWD
programs=$package/tests/importer
work=$(mktemp -d)
trap 'rm -rf "$work"' EXIT
cd "$work"
stet new . tool empty
stet add "$package" elections/ballotorder

fail() {
  echo "FAILED: $1"
  exit 1
}

# Expects the compiler to refuse the file $1 with the error code $2, and otherwise fails with $3.
expect_refused() {
  if stet check "$1" > report.txt 2>&1 || ! grep -q "$2" report.txt; then
    cat report.txt
    fail "$3"
  fi
}
