#!/bin/sh
# Runs the example in README.md, and checks that it prints what's shown there.
set -eu

readme="$(dirname "$0")/../README.md"

# Prints the contents of the code blocks that are marked with this word.
blocks() {
  awk -v kind="$1" '/^```/ { is_inside = $0 == "```" kind; next } is_inside' "$readme"
}

mkdir -p tmp
ln -s "$PROGRAM" tmp/main
blocks rink > town.rink
blocks console > shown
test -s shown

sed -n 's/^\$ //p' shown | while IFS= read -r command; do
  printf '$ %s\n' "$command"
  sh -c "$command" < /dev/null
done > printed
diff shown printed
