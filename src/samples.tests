// The example's data, for the tests of every module.
import json
import ./club { Club, Name }
import ./points { Points }
import ./ranking { Score }
import ./session { Pair }

pub const club_json: [u8] = embed "../example/club.json"

pub fn sample_club() -> Club {
  json.decode_strict<Club>(club_json) catch e { panic("the example can be read: {e}") }
}

// A pair whose more experienced player holds `held` points.
pub fn pair(name: Name, score: Score, held: Points) -> Pair {
  Pair { name, score, experience: [0, held] }
}
