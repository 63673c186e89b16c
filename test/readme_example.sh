#!/bin/sh
# Runs README.md's whole example as a new user would, and compares its output with the README's.
set -eu

package=$PWD
work=$(mktemp -d)
trap 'rm -rf "$work"' EXIT

# Prints the README's first block in the given language.
block() {
  awk -v fence="\`\`\`$1" 'inside && /^```/ { exit } inside { print } $0 == fence { inside = 1 }' \
    "$package/README.md"
}

mkdir "$work/project"
cd "$work/project"
stet new . tool empty
stet add "$package" coaster/flightrec
block stet > src/main.stet
stet run > ../output
block text | diff - ../output
