// The example's data, for the tests of every module.
import json
import ../src/club { Club, Name }
import ../src/points { Points, PointsPerTable }
import ../src/scores { Score }
import ../src/session { Deals, Direction, Pair, Session }

pub const club_json: [u8] = embed "../example/club.json"
pub const session_json: [u8] = embed "../example/session.json"
pub const two_winners_json: [u8] = embed "../example/two_winners.json"

pub const red_and_blue_json: Str = `
  {"grade": "club", "deals": 18, "pairs": [
    {"name": "R1", "section": "Red", "score": 60, "experience": [600, 600]},
    {"name": "R2", "section": "Red", "score": 60, "experience": [600, 600]},
    {"name": "R3", "section": "Red", "score": 45, "experience": [600, 600]},
    {"name": "R4", "section": "Red", "score": 35, "experience": [600, 600]},
    {"name": "E1", "section": "Blue", "direction": "EW", "score": 52, "experience": [600, 600]},
    {"name": "E2", "section": "Blue", "direction": "EW", "score": 50, "experience": [600, 600]},
    {"name": "E3", "section": "Blue", "direction": "EW", "score": 48, "experience": [600, 600]},
    {"name": "N1", "section": "Blue", "direction": "NS", "score": 60, "experience": [600, 600]},
    {"name": "N2", "section": "Blue", "direction": "NS", "score": 55, "experience": [600, 600]},
    {"name": "N3", "section": "Blue", "direction": "NS", "score": 35, "experience": [600, 600]}
  ]}
  `

// The example club's file, with new settings on the group or the grade that's named `owner`. Each
// is a key and its value as JSON, which needn't be valid. It replaces any that has the same key.
pub fn club_json_with(owner: Str, settings: [(Str, Str)]) -> List<u8> {
  start = "\{\"name\": \"{owner}\""
  (before, some(rest)) = club_json.cut_bytes(start) else panic("the example has that name")
  (members, some(after)) = rest.cut('}') else panic("the example is JSON")

  var out = concat([before, start])
  for member in members.split(',') {
    is_replaced = settings.any(((key, _)) => member.contains("\"{key}\""))
    if not member.is_empty() and not is_replaced { out.extend(concat([",", member])) }
  }

  for (key, value) in settings { out.extend(", \"{key}\": {value}") }
  concat([out, "}", after])
}

pub fn sample_club() -> Club {
  json.decode_strict<Club>(club_json) catch e { panic("the example can be read: {e}") }
}

// The example's club, with an overall rate on the club grade.
pub fn club_with_overall(rate: PointsPerTable) -> Club {
  var club = sample_club()
  club.grades[0].overall_points_per_table = rate
  club
}

// The example's club, with a minimum award on the club grade.
pub fn club_with_minimum(minimum: Points) -> Club {
  var club = sample_club()
  club.grades[0].minimum_award = minimum
  club
}

pub fn the_seven() -> Session { read_session(session_json) }
pub fn two_winners() -> Session { read_session(two_winners_json) }
pub fn red_and_blue() -> Session { read_session(red_and_blue_json) }

// These five pairs have a tie and negative scores, and are entered out of order.
pub fn the_five(deals: Deals = 18) -> Session {
  pairs = [
    pair("Low", -1.5, 900),
    pair("Even", 50, 200),
    pair("Top", 61.25, 900),
    pair("Level", 50, 10),
    pair("Last", -2, 200),
  ]
  Session { grade: "club", deals, pairs }
}

// A session of the club grade, which is long enough to pay in full.
pub fn club_night(take pairs: List<Pair>) -> Session { Session { grade: "club", deals: 24, pairs } }

// Puts each of the session's pairs in the section that's chosen for its name.
pub fn in_sections(session: Session, section_of: fn(Str) -> Name) -> Session {
  pairs = session.pairs.map(entry => Pair { ..entry, section: section_of(entry.name) })
  Session { ..session, pairs }
}

// Enters the pair called `original` again, at the end, under `name`.
pub fn with_copy(session: Session, original: Str, name: Name) -> Session {
  entered = session.pairs.first_where(entry => entry.name == original) else panic("it played")
  Session { ..session, pairs: session.pairs + [Pair { ..entered, name }] }
}

fn read_session(source: [u8]) -> Session {
  json.decode_strict<Session>(source) catch e { panic("the example can be read: {e}") }
}

// A pair whose more experienced player holds `held` points.
pub fn pair(
  name: Name,
  score: Score,
  held: Points,
  section: Name? = none,
  direction: Direction? = none,
) -> Pair {
  Pair { name, score, experience: [0, held], section, direction }
}
