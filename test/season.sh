#!/bin/sh
# Reports on a full season of 64 teams, without substitutes and with them, and on one of two teams
# whose matches are very long.
set -e
out=$(mktemp -d)
trap 'rm -r "$out"' EXIT

stet build bench/season.stet -o "$out/season"
"$out/season" 64
"$out/season" 64 3600 64
"$out/season" 2 1000000
