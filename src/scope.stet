// Which of a session's pairs are ranked together.

must only panic explicitly

import ./club { Grade }
import ./points { PointsPerTable }

pub type Scope = field | overall

// Returns none if the grade doesn't rank this scope.
pub fn Scope.rate(self, grade: Grade) -> PointsPerTable? {
  match self {
    :field => grade.points_per_table
    :overall => grade.overall_points_per_table
  }
}
