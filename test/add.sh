#!/bin/sh
# Adds the library to a new project, as a user would, and calls it from there.
set -eu

library=$(cd "$(dirname "$0")/.." && pwd)
scratch=$(mktemp -d)
trap 'rm -rf "$scratch"' EXIT
cd "$scratch"

stet new . tool empty
stet add "$library" club/bridge_awards
cp "$library/example/club.json" "$library/example/session.json" src

cat > src/main.stet <<'STET'
import json
import club/bridge_awards { Club, Session }
import club/bridge_awards/report

const club_json: [u8] = embed "club.json"
const session_json: [u8] = embed "session.json"

fn main() {
  club = json.decode_strict<Club>(club_json)
  session = json.decode_strict<Session>(session_json)
  Console.print(report.text(bridge_awards.award_session(club, session)).trim_end())
}
STET

stet run src/main.stet > report
diff "$library/example/report.txt" report
