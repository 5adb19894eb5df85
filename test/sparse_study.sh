#!/bin/sh
# Repeats the study of sparse designs, and checks that README.md's table is what it prints.
set -eu

out=$(mktemp -d)
trap 'rm -r "$out"' EXIT

stet build study/sparse.stet -o "$out/study"
"$out/study" > "$out/table"
sed -n '/^| Design /,/^$/p' README.md | grep . | diff - "$out/table"
