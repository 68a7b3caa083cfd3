// How a session is divided into fields, and the order that they go in.

must only panic explicitly

import ./club { Name }
import ./session { Direction, FieldId, Pair }

// Returns each field once. A session with no pairs still has one, which is empty.
pub fn in_order(pairs: [Pair]) -> List<FieldId> {
  if pairs.is_empty() { return [FieldId {}] }

  sections = Set.of(pairs.map(pair => pair.section))
  Set.of(pairs.map(pair => pair.field())).keys().sorted_by(field => turn(field, sections))
}

// A field with a lower turn comes first. Sections go in the set's order, and NS before EW.
pub fn turn(field: FieldId, sections: Set<Name?>) -> Int {
  require sections.has(field.section)

  section = sections.position(field.section) else never
  2 * section + Int(field.direction is some(:east_west))
}

// Returns the name of a pair that has no section, if others have one.
pub fn missing_section(pairs: [Pair]) -> Name? {
  if pairs.all(pair => pair.section is none) { return none }
  pairs.first_where(pair => pair.section is none)?.name
}

// Returns the name of a pair that has no direction, if others in its section have one.
pub fn missing_direction(pairs: [Pair]) -> Name? {
  directed = Set.of(pairs.filter(pair => pair.direction is not none).map(pair => pair.section))
  pairs.first_where(pair => pair.direction is none and directed.has(pair.section))?.name
}

// Returns a direction of a section in which nobody sits, though some pairs sit in the other.
pub fn empty_direction(pairs: [Pair]) -> (Name?, Direction)? {
  filled = Set.of(pairs.map(pair => pair.field()))
  for field in filled {
    opponents = opposite(field.direction else continue)
    if not filled.has(FieldId { ..field, direction: opponents }) {
      return (field.section, opponents)
    }
  }

  none
}

table opposite(direction: Direction) -> Direction {
  :north_south => :east_west
  :east_west   => :north_south
}
