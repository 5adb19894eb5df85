#!/bin/sh
# Runs each of README.md's examples in a new program, and checks that it prints the text after it.
set -eu

package=$PWD
out=$(mktemp -d)
trap 'rm -rf "$out"' EXIT

stet new "$out/program" tool empty
cd "$out/program"
stet add "$package" stats/intervals

# Takes a language and a number, and prints that one of README.md's blocks in the language.
block() {
  awk -v fence='```'"$1" -v wanted="$2" '
    /^```/ { inside = ($0 == fence && ++seen == wanted); next }
    inside' "$package/README.md"
}

count=$(grep -c '^```stet$' "$package/README.md")
for number in $(seq "$count"); do
  # The first example is a whole program, and each later one is another body for its main.
  if [ "$number" = 1 ]; then
    block stet 1
  else
    block stet 1 | sed '/^fn main/q'
    block stet "$number" | sed 's/^./  &/'
    echo '}'
  fi > src/main.stet

  stet run src/main.stet > "$out/printed"
  block text "$number" | diff - "$out/printed"
done
