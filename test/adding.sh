#!/bin/sh
# Adding the package has to report no unproved guard, and no loop that may not end.
set -eu
package=$PWD
project=$(mktemp -d)
trap 'rm -rf "$project"' EXIT
cd "$project"
stet new . tool empty > /dev/null 2>&1
stet add "$package" geometry/subspaces > added.txt 2>&1 || { cat added.txt; exit 1; }
grep -q 'calls of `panic`' added.txt || { echo "The report has changed its wording."; exit 1; }
if grep -E 'unproved guard|may not terminate' added.txt; then exit 1; fi
