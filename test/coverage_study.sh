#!/bin/sh
# Repeats the simulation, and checks that README.md's table is what it prints.
set -eu

out=$(mktemp -d)
trap 'rm -r "$out"' EXIT

stet build study/main.stet -o "$out/study"
"$out/study" > "$out/table"
sed -n '/^| Samples /,/^$/p' README.md | grep . | diff - "$out/table"
