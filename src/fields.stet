// How a session is divided into fields, and the order that they go in.

must only panic explicitly

import ./club { Name }
import ./session { FieldId, Pair }

// Returns each field once. A session with no pairs still has one, which is empty.
pub fn in_order(pairs: [Pair]) -> List<FieldId> {
  claim result.all_distinct(field => field)
  claim every pair in pairs { result.has(pair.field()) }
  claim if pairs.is_empty() {
    result == [FieldId {}]
  } else {
    every field in result {
      any pair in pairs { pair.field() == field }
    }
  }

  if pairs.is_empty() { return [FieldId {}] }

  sections = Set.of(pairs.map(pair => pair.section))
  Set.of(pairs.map(pair => pair.field())).keys().sorted_by(field => turn(field, sections))
}

// A field with a lower turn comes first. Sections go in the set's order, and NS before EW.
pub fn turn(field: FieldId, sections: Set<Name?>) -> Int {
  require sections.has(field.section)

  section = sections.position(field.section) else never
  2 * section + Int(field.direction is some(:east_west))
}
