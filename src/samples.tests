// The example's data, for the tests of every module.
import json
import ./club { Club }

pub const club_json: [u8] = embed "../example/club.json"

pub fn sample_club() -> Club {
  json.decode_strict<Club>(club_json) catch e { panic("the example can be read: {e}") }
}
