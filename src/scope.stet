// Which of a session's pairs are ranked together.

must only panic explicitly

import ./club { Grade }
import ./points { PointsPerTable }
import ./session { FieldId, Pair }

pub type Scope = field(FieldId) | overall

pub fn Scope.ranks(self, pair: Pair) -> Bool {
  match self {
    :field(field) => pair.section == field.section and pair.direction == field.direction
    :overall => true
  }
}

// Whether the pair counts toward the scope's tables, which makes it one of those that are `seated`.
// Both directions of a section do, and so play for the same full award.
pub fn Scope.seats(self, pair: Pair) -> Bool {
  match self {
    :field(field) => pair.section == field.section
    :overall => true
  }
}

// Returns none if the grade doesn't rank this scope.
pub fn Scope.rate(self, grade: Grade) -> PointsPerTable? {
  match self {
    :field(_) => grade.points_per_table
    :overall => grade.overall_points_per_table
  }
}

// A group's name with its label, as the report and the refusals write it.
pub fn Scope.title(self, group: Str) -> Text {
  :field(field) = self else return "{group} (overall)"
  match (field.section, field.direction) {
    (none, none) => group
    (none, some(direction)) => "{group} ({direction})"
    (some(section), none) => "{group} (section {section})"
    (some(section), some(direction)) => "{group} (section {section}, {direction})"
  }
}
