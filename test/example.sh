#!/bin/sh
# README.md's first example runs, and prints what README.md says that it does.
. test/common.sh

# Prints README.md's first block in this language.
first_block() {
  awk -v fence="\`\`\`$1" '$0 == fence { inside = 1; next } inside && /^```/ { exit } inside' README.md
}

# Inside its own folder, the package is imported without a scope.
mkdir -p tmp
first_block stet | sed 's|gliding/countryside|countryside|' > tmp/example.stet
build example tmp/example.stet
rm tmp/example.stet

first_block text > "$work/expected"
"$work/example" | diff "$work/expected" -
