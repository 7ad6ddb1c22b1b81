#!/bin/sh
# Adds the package to a new project, as a user would, and proves and runs the README's example.
# A `proved require` on a `pub` function would make every user prove the package's claims again,
# which takes a minute and saves proofs in their project. So such a function has to be `internal`.
set -e
package=$PWD
project=$(mktemp -d)
trap 'rm -rf "$project"' EXIT
cd "$project"
stet new . tool empty
stet add "$package" stats/exactfit
rm -f src/main.tests
sed -n '/^```stet$/,/^```$/p' "$package/README.md" | sed '/^```/d' > src/main.stet
sed -n '/^```text$/,/^```$/p' "$package/README.md" | sed '/^```/d' > expected.txt
stet prove
test ! -e proofs
stet run src/main.stet | diff - expected.txt
