// How a session is divided into fields, and the order that they go in.

must only panic explicitly

import ./club { Name }
import ./session { Direction, FieldId, Pair }

// Returns each field once. A session with no pairs still has one, which is empty.
pub fn in_order(pairs: [Pair]) -> List<FieldId> {
  claim result.all_distinct(field => field)
  claim every pair in pairs { result.has(pair.field()) }
  claim if pairs.is_empty() {
    result == [FieldId {}]
  } else {
    every field in result {
      any pair in pairs { pair.field() == field }
    }
  }

  if pairs.is_empty() { return [FieldId {}] }

  sections = Set.of(pairs.map(pair => pair.section))
  Set.of(pairs.map(pair => pair.field())).keys().sorted_by(field => turn(field, sections))
}

// A field with a lower turn comes first. Sections go in the set's order, and NS before EW.
pub fn turn(field: FieldId, sections: Set<Name?>) -> Int {
  require sections.has(field.section)

  section = sections.position(field.section) else never
  2 * section + Int(field.direction is some(:east_west))
}

// Returns the name of a pair that has no section, if others have one.
pub fn missing_section(pairs: [Pair]) -> Name? {
  claim if result is some(name) {
    any pair in pairs { pair.name == name and pair.section is none }
      and any other in pairs { other.section is not none }
  } else {
    every pair in pairs { pair.section is none } or every pair in pairs { pair.section is not none }
  }

  if pairs.all(pair => pair.section is none) { return none }
  pairs.first_where(pair => pair.section is none)?.name
}

// Returns the name of a pair that has no direction, if others in its section have one.
pub fn missing_direction(pairs: [Pair]) -> Name? {
  claim if result is some(name) {
    any pair in pairs { pair.name == name and lacks_direction(pair, pairs) }
  } else {
    every pair in pairs { not lacks_direction(pair, pairs) }
  }

  directed = Set.of(pairs.filter(pair => pair.direction is not none).map(pair => pair.section))
  pairs.first_where(pair => pair.direction is none and directed.has(pair.section))?.name
}

spec fn lacks_direction(pair: Pair, pairs: [Pair]) -> Bool {
  pair.direction is none and any other in pairs {
    other.section == pair.section and other.direction is not none
  }
}

// Returns a direction of a section in which nobody sits, though some pairs sit in the other.
pub fn empty_direction(pairs: [Pair]) -> (Name?, Direction)? {
  claim if result is some((section, direction)) {
    any pair in pairs { pair.section == section and pair.direction is not none }
      and not is_filled(section, direction, pairs)
  } else {
    every pair in pairs {
      pair.direction is none
        or (is_filled(pair.section, :north_south, pairs)
          and is_filled(pair.section, :east_west, pairs))
    }
  }

  filled = Set.of(pairs.map(pair => pair.field()))
  for field in filled {
    opponents = opposite(field.direction else continue)
    if not filled.has(FieldId { ..field, direction: opponents }) {
      return (field.section, opponents)
    }
  }

  none
}

spec fn is_filled(section: Name?, direction: Direction, pairs: [Pair]) -> Bool {
  any pair in pairs { pair.section == section and pair.direction == direction }
}

table opposite(direction: Direction) -> Direction {
  :north_south => :east_west
  :east_west   => :north_south
}
