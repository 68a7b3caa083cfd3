// What the director supplies about one session.

must only panic explicitly

import json { Json }
import ./club { Club, Group, Name }
import ./points { Points }
import ./scores { Score }

pub data Session {
  grade: Text,  // The name of one of the club's grades.
  deals: Deals,
  pairs: List<Pair>,
}

pub Session is Json

pub type Deals = Int where it >= 0, "can't be negative"

pub data Pair {
  name: Name,
  score: Score,
  experience: [Points; 2],  // Each player's lifetime points before this session.
  section: Name? = none,
  direction: Direction? = none,
}

pub type Direction = north_south | east_west

pub Direction is Json {
  north_south as "NS"
  east_west as "EW"
}

pub Direction is Shown {
  fn text(self) -> Text {
    match self {
      :north_south => "NS"
      :east_west => "EW"
    }
  }
}

// A field is a section without directions, or one direction of a section. The word "field" always
// means one of these, except in two names that callers use: `Field` and `Contest.field`.
pub data FieldId { section: Name? = none, direction: Direction? = none }

pub fn Pair.field(self) -> FieldId { FieldId { section: @section, direction: @direction } }

pub fn Pair.competes_in(self, group: Group) -> Bool {
  claim result
    == (group.under is none
      or every held in @experience { group.under is some(limit) and held < limit })

  limit = group.under else return true
  max(@experience[0], @experience[1]) < limit
}

// Returns the index of the pair's own group, which is the lowest that it can compete in.
pub fn Pair.own_group(self, club: Club) -> Size {
  claim result < club.groups.size
  claim every index, group in club.groups { @competes_in(group) == (index <= result) }

  club.groups.find_last_where(group => @competes_in(group)) else never
}
