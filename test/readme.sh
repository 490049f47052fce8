#!/bin/sh
# Follows the example in README.md, and expects the output that it shows.
set -e

readme=$PWD/README.md
work=$(mktemp -d)
trap 'rm -rf "$work"' EXIT
mkdir "$work/chorus"
cp -R ./*.stet chorus.fakes proofs demo "$work/chorus"
cd "$work"

# Prints the block of code with the number $1.
block() {
  awk -v wanted="$1" '/^```/ { fences++; next } fences == 2 * wanted - 1' "$readme"
}

eval "$(block 1)"

# Each marked line goes after the line that starts with the same two words as the one above it.
block 2 | awk '
  NR == FNR { if (/Add this/) added[above] = $0; above = $1 " " $2; next }
  { print }
  ($1 " " $2) in added { print added[$1 " " $2] }
' - package.stet > edited
mv edited package.stet

block 3 > src/main.stet
stet run > out
block 4 | diff - out
