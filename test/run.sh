#!/bin/sh
# Runs the built program, $PROGRAM, on a field far larger than any real one.
set -eu

scratch=$(mktemp -d)
trap 'rm -rf "$scratch"' EXIT
cd "$scratch"

cat > club.json <<'JSON'
{
  "groups": [{"name": "A"}, {"name": "B", "under": 500, "cap": 100}],
  "minimum_pairs": 3,
  "grades": [{"name": "worldwide", "points_per_table": 0.01}],
  "deals": [{"from_deals": 24, "percent": 100}],
  "places": [{"from_pairs": 3, "percents": [100, 70, 50]}],
  "rounding": "nearest"
}
JSON

# Each score is shared by an experienced pair and a new one.
awk 'BEGIN {
  print "{\"grade\": \"worldwide\", \"deals\": 24, \"pairs\": ["
  for (i = 0; i < 100000; i++) {
    printf "%s{\"name\": \"pair %d\", \"score\": %d, \"experience\": [0, %d]}\n",
      (i ? "," : ""), i, int(i / 2), (i % 2 ? 10 : 900)
  }
  print "]}"
}' > session.json

"$PROGRAM" club.json session.json > report

# Group A's full award is 500. Group B's is 250, which its cap cuts to 100.
cat > expected <<'TEXT'
pair 99998 (group A, score 49999): 425.00 from group A
pair 99999 (group B, score 49999): 425.00 from group A
pair 99996 (group A, score 49998): 125.00 from group A
pair 99997 (group B, score 49998): 125.00 from group A
pair 99995 (group B, score 49997): 100.00 from group B
TEXT
grep ' from group ' report | diff expected -
test "$(grep -c '^pair ' report)" = 100000
