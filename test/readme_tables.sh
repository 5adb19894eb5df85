#!/bin/sh
# Repeats the studies, and checks that README.md's tables are what they print.
set -eu

out=$(mktemp -d)
trap 'rm -r "$out"' EXIT

# Takes a study's file, and the first heading of its table.
check_table() {
  stet build "$1" -o "$out/study"
  "$out/study" > "$out/table"
  sed -n "/^| $2 /,/^\$/p" README.md | grep . | diff - "$out/table"
}

check_table study/main.stet Samples
check_table study/sparse.stet Design
