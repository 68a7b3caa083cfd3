#!/bin/sh
# Adds the library to a new project, as a user would, and calls it from there.
set -eu

library=$(cd "$(dirname "$0")/.." && pwd)
scratch=$(mktemp -d)
trap 'rm -rf "$scratch"' EXIT
cd "$scratch"

stet new . tool empty
stet add "$library" club/bridge_awards
cp "$library/example/club.json" "$library/example/session.json" src

sed -n '/^```stet$/,/^```$/p' "$library/README.md" | grep -v '^```' > src/sample.stet

# This prints the example's report, and then calls README.md's sample with and without slips.
cat > src/main.stet <<'STET'
import json
import club/bridge_awards { Club, Session }
import club/bridge_awards/report
import ./sample { print_awards }

const club_json: [u8] = embed "club.json"
const session_json: [u8] = embed "session.json"

fn main() {
  club = json.decode_strict<Club>(club_json)
  session = json.decode_strict<Session>(session_json)
  Console.print(report.text(bridge_awards.award_session(club, session)).trim_end())

  in_red = session_json.replace(`"score"`, `"section": "Red", "score"`)
  lavish = club_json.replace(`"points_per_table": 0.10`, `"points_per_table": 9000000000`)
  print_awards(club_json, session_json)
  print_awards(club_json, session_json.replace("Adams & Baker", "Chen & Diaz"))
  print_awards(club_json, session_json.replace(`"club"`, `"Club"`))
  print_awards(club_json, in_red.replace(`"Red", "score": 62.50`, `"red", "score": 62.50`))
  print_awards(lavish, session_json)
}
STET

cat "$library/example/report.txt" - > expected <<'TEXT'
Adams & Baker: 0.21
Chen & Diaz: 0.35
Evans & Fofana: 0.00
Gupta & Haas: 0.21
Ito & Jones: 0.14
Khan & López: 0.00
Meyer & Novak: 0.00
the pair "Chen & Diaz" is listed more than once
the club has no grade named "Club"
the sections "Red" and "red" differ only in capitals, white space or how an accent is typed: spell each section one way
the full award in group A is too large to work out
TEXT
stet run src/main.stet > printed
diff expected printed

# A caller can also build the input without JSON, read all of the working, and tell refusals apart.
cat > src/main.tests <<'STET'
import club/bridge_awards { Contest, DealBand, Grade, Group, Pair, PlaceRow, Placing, Prize, Purse }
import club/bridge_awards { Direction, FieldId, Refusal, Results, Scope, TooLarge }

fn award(grade: Str, names: [Str], directions: [Direction] = []) -> Results {
  club = Club {
    groups: [Group { name: "Open", cap: 0.30 }],
    minimum_pairs: 2,
    grades: [
      Grade { name: "club", points_per_table: 0.5 },
      Grade { name: "congress", points_per_table: 0.5, overall_points_per_table: 1 },
      Grade { name: "short", points_per_table: 0.1, minimum_award: 0.25 },
      Grade { name: "lavish", points_per_table: 90_000_000_000 },
    ],
    deals: [DealBand { from_deals: 18, percent: 80 }],
    places: [PlaceRow { from_pairs: 2, percents: [100, 70] }],
    rounding: :down,
  }

  var pairs = names.map(name => Pair { name, score: 50, experience: [0, 12.5] })
  for at, direction in directions {
    pairs[at].section = "Red"
    pairs[at].direction = direction
  }

  bridge_awards.award_session(club, Session { grade, deals: 18, pairs })
}

test "the working can be read" {
  results = award("club", ["x", "y"])
  contest: Contest = results.contests[0]
  purse = Purse {
    points_per_table: 0.5,
    half_tables: 2,
    deals_percent: 80,
    full_award: 0.4,
    percents: [100, 70],
    rounding: :down,
    cap: 0.30,
  }

  expect contest.field.scores == [50, 50] and contest.payout == :pays(purse)

  prize = Prize { percent: 170, uncapped: 0.34, points: 0.30 }
  expect results.awards[1].placings
    == [Placing { group: "Open", scope: :field(FieldId {}), place: 1, sharing: 2, prize }]
}

test "the minimum, and the share before it was raised, can be read" {
  results = award("short", ["x", "y"])
  expect results.contests[0].payout is :pays(purse) and purse.minimum_award == 0.25
  expect results.awards[1].placings[0].prize
    == Prize { percent: 170, raised_from: 0.06, uncapped: 0.25, points: 0.25 }
}

test "a placing's field and an award's source can be read" {
  won = award("congress", ["x", "y"], [:north_south, :east_west]).awards[1]
  own: Scope = :field(FieldId { section: "Red", direction: :east_west })
  expect won.placings.map(placing => placing.scope) == [own, :overall]
  expect won.won_in == "Open" and won.won_scope == :overall
}

test "each refusal can be told apart" {
  expect award("gala", ["x", "y"]) fails Refusal.unknown_grade("gala")
  expect award("club", ["x", "x"]) fails Refusal.repeated_pair("x")
  expect award("club", ["x", "X"]) fails Refusal.alike_pairs("x", "X")
  expect award("club", ["x", "y"], [:east_west]) fails Refusal.missing_section("y")
  expect award("lavish", ["x", "y"]) fails TooLarge { group: "Open", scope: :field(_) }
}
STET

stet test src/main.tests
