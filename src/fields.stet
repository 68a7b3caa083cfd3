// How a session is divided into fields, and the order that they go in.

must only panic explicitly

import ./club { Name }
import ./session { FieldId, Pair }

// Returns each field once, with sections in order of first appearance and NS before EW. A session
// with no pairs still has one, which is empty.
pub fn in_order(pairs: [Pair]) -> List<FieldId> {
  if pairs.is_empty() { return [FieldId {}] }

  sections = Set.of(pairs.map(pair => pair.section))
  Set.of(pairs.map(pair => pair.field())).keys().sorted_by(field => {
    (sections.position(field.section) else never, field.direction is some(:east_west))
  })
}

// Returns the name of a pair that has no section, if others have one.
pub fn missing_section(pairs: [Pair]) -> Name? {
  if pairs.all(pair => pair.section is none) { return none }
  pairs.first_where(pair => pair.section is none)?.name
}
