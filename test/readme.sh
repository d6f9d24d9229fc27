#!/bin/sh
# Runs README.md's example as a newcomer would, and compares what it prints with what's shown there.
set -e
package=$(pwd)
out=$(mktemp -d)
trap 'rm -r "$out"' EXIT

block() { sed -n "/^\`\`\`$1\$/,/^\`\`\`\$/p" "$package/README.md" | sed '1d;$d'; }

cd "$out"
stet new contest tool empty
cd contest
stet add "$package" club/soccer
block stet > src/main.stet
stet run src/main.stet > ../printed
block text | diff - ../printed
