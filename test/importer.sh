#!/bin/sh
# Adds the package to a new project, as a user would, and proves and runs the README's examples.
# A `proved require` on a `pub` function would make every user prove the package's claims again,
# which takes a minute and saves proofs in their project. So such a function has to be `internal`.
set -e
package=$PWD
project=$(mktemp -d)
trap 'rm -rf "$project"' EXIT
cd "$project"
stet new . tool empty
stet add "$package" stats/exactfit
rm -f src/main.tests

# Prints the README's nth block in a language.
block() {
  awk -v fence='```'"$1" -v n="$2" \
    '/^```/ { is_inside = $0 == fence && ++seen == n; next } is_inside' "$package/README.md"
}

for example in 1 2; do
  block stet $example > src/main.stet
  block text $example > expected.txt
  stet prove
  test ! -e proofs
  stet run src/main.stet | diff - expected.txt
done
