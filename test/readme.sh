#!/bin/sh
# Each example in README.md has to run as shown. What a line prints is in the comment at its end, or
# else in the one above it.
set -eu
package=$PWD
project=$(mktemp -d)
trap 'rm -rf "$project"' EXIT
cd "$project"
stet new . tool empty > /dev/null 2>&1
stet add "$package" geometry/subspaces > added.txt 2>&1 || { cat added.txt; exit 1; }
rm -f src/*.tests

awk '
  /^```stet$/ { example = "example" ++count; next }
  /^```$/ { example = "" }
  example {
    print > (example ".txt")
    if (match($0, /\/\/ /)) { comment = substr($0, RSTART + RLENGTH) }
    if (/Console\.print/) { print comment > (example ".expected") }
  }
' "$package/README.md"

for example in example*.txt; do
  cp "$example" src/main.stet
  stet run src/main.stet > printed.txt
  diff "${example%.txt}.expected" printed.txt
done
