#!/bin/sh
# Checks that README.md shows the example's files as they are, and what $PROGRAM prints for them.
set -eu

cd "$(dirname "$0")/.."

# Prints README.md's Nth block in a language, as in `shown json 2`.
shown() {
  awk -v fence='```'"$1" -v wanted="$2" '
    $0 == "```" { inside = 0 }
    inside { print }
    $0 == fence { inside = (++seen == wanted) }
  ' README.md
}

shown json 1 | diff example/club.json -
shown json 2 | diff example/session.json -
shown text 1 | diff example/report.txt -
"$PROGRAM" example/club.json example/session.json | diff example/report.txt -
