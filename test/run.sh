#!/bin/sh
# Runs the built program, $PROGRAM, on sessions far larger than any real one.
set -eu

scratch=$(mktemp -d)
trap 'rm -rf "$scratch"' EXIT
cd "$scratch"

cat > club.json <<'JSON'
{
  "groups": [{"name": "A"}, {"name": "B", "under": 500, "cap": 100}],
  "minimum_pairs": 3,
  "grades": [
    {"name": "worldwide", "points_per_table": 0.01},
    {"name": "generous", "points_per_table": 0.01, "minimum_award": 150},
    {"name": "sectioned", "points_per_table": 0.10, "overall_points_per_table": 0.01}
  ],
  "deals": [{"from_deals": 24, "percent": 100}],
  "places": [{"from_pairs": 3, "percents": [100, 70, 50]}],
  "rounding": "nearest"
}
JSON

# Each score is shared by an experienced pair and a new one.
awk 'BEGIN {
  print "{\"grade\": \"worldwide\", \"deals\": 24, \"pairs\": ["
  for (i = 0; i < 100000; i++) {
    printf "%s{\"name\": \"pair %d\", \"score\": %d, \"experience\": [0, %d]}\n",
      (i ? "," : ""), i, int(i / 2), (i % 2 ? 10 : 900)
  }
  print "]}"
}' > session.json

"$PROGRAM" club.json session.json > report

# Group A's full award is 500. Group B's is 250, which its cap cuts to 100.
cat > expected <<'TEXT'
pair 99998 (group A, score 49999): 425.00 from group A
pair 99999 (group B, score 49999): 425.00 from group A
pair 99996 (group A, score 49998): 125.00 from group A
pair 99997 (group B, score 49998): 125.00 from group A
pair 99995 (group B, score 49997): 100.00 from group B
TEXT
grep ' from group ' report | diff expected -
test "$(grep -c '^pair ' report)" = 100000

# A minimum of 150 raises the tie for A's last paid place, and can't pass B's cap.
sed 's/worldwide/generous/' session.json > generous.json
"$PROGRAM" club.json generous.json > report

cat > expected <<'TEXT'
pair 99998 (group A, score 49999): 425.00 from group A
pair 99999 (group B, score 49999): 425.00 from group A
pair 99996 (group A, score 49998): 150.00 from group A
pair 99997 (group B, score 49998): 150.00 from group A
pair 99995 (group B, score 49997): 100.00 from group B
TEXT
grep ' from group ' report | diff expected -

# 4,000 sections of 13 NS and 12 EW pairs, which are entered a seat at a time. No scores tie.
awk 'BEGIN {
  print "{\"grade\": \"sectioned\", \"deals\": 24, \"pairs\": ["
  for (i = 0; i < 100000; i++) {
    printf "%s{\"name\": \"pair %d\", \"score\": %d, \"experience\": [0, 10],", (i ? "," : ""), i, i
    printf "\"section\": \"S%d\", \"direction\": \"%s\"}\n", i % 4000, (i < 52000 ? "NS" : "EW")
  }
  print "]}"
}' > session.json

timeout 10 "$PROGRAM" club.json session.json > report

# Each field plays for 12.5 tables and pays three places. Three pairs win more overall.
cat > expected <<'TEXT'
pair 48000 (group B, score 48000): 1.25 from group A (section S0, NS)
pair 44000 (group B, score 44000): 0.88 from group A (section S0, NS)
pair 40000 (group B, score 40000): 0.63 from group A (section S0, NS)
pair 96000 (group B, score 96000): 1.25 from group A (section S0, EW)
pair 92000 (group B, score 92000): 0.88 from group A (section S0, EW)
pair 88000 (group B, score 88000): 0.63 from group A (section S0, EW)
pair 99997 (group B, score 99997): 250.00 from group A (overall)
pair 99998 (group B, score 99998): 350.00 from group A (overall)
pair 99999 (group B, score 99999): 500.00 from group A (overall)
TEXT
grep -E ' from group . \((section S0,|overall)' report | diff expected -
test "$(grep -c ' from group ' report)" = 24000
test "$(grep -c '^pair ' report)" = 100000

# The last pair is renamed as the first, in capitals.
sed 's/"pair 99999"/"PAIR 0"/' session.json > alike.json
status=0
timeout 10 "$PROGRAM" club.json alike.json > report 2> message || status=$?
test "$status" = 1
test ! -s report
grep -q '^bridge_awards: the pairs "pair 0" and "PAIR 0" differ only ' message
