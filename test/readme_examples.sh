#!/bin/sh
# Adds the package to a new project, as a game would, and builds and runs README.md's examples there.
set -e
package=$PWD
game=$(mktemp -d)
trap 'rm -rf "$game"' EXIT
cd "$game"
stet new . tool empty
stet add "$package" games/parley
awk '/^```/ { file = /stet$/ ? "example" ++count ".txt" : ""; next } file { print > file }' \
  "$package/README.md"

for example in example*.txt; do
  cp "$example" src/main.stet
  stet build -o example
  ./example > printed

  # An example's comments say what it prints.
  sed -n 's|.*Console.print.*// ||p' src/main.stet > promised
  test -s promised
  diff promised printed
done
