#!/bin/sh
# Other tests run vector code a lane at a time. This runs the real instructions, at both widths.
set -e
out=$(mktemp -d)
trap 'rm -r "$out"' EXIT

stet build bench/against_plain.stet -o "$out/widest"
"$out/widest" 3600
stet build bench/against_plain.stet --no-avx512 -o "$out/narrower"
"$out/narrower" 301
