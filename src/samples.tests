// The example's data, for the tests of every module.
import json
import ./club { Club, Name }
import ./points { Points, PointsPerTable }
import ./ranking { Score }
import ./session { Pair, Session }

pub const club_json: [u8] = embed "../example/club.json"
pub const session_json: [u8] = embed "../example/session.json"

pub fn sample_club() -> Club {
  json.decode_strict<Club>(club_json) catch e { panic("the example can be read: {e}") }
}

// The example's club, with an overall rate on the club grade.
pub fn club_with_overall(rate: PointsPerTable) -> Club {
  var tables = sample_club()
  tables.grades[0].overall_points_per_table = rate
  tables
}

pub fn the_seven() -> Session {
  json.decode_strict<Session>(session_json) catch e { panic("the example can be read: {e}") }
}

// A pair whose more experienced player holds `held` points.
pub fn pair(name: Name, score: Score, held: Points) -> Pair {
  Pair { name, score, experience: [0, held] }
}
