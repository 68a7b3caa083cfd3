// Finds the mistakes that a session is refused for, before anyone is ranked.

must only panic explicitly

import ./club { Club, Grade, Name }
import ./names
import ./refusal { Refusal }
import ./session { Direction, FieldId, Pair, Session }

// Returns the session's grade, or fails with the session's first mistake.
pub fn check_session(club: Club, session: Session) -> Grade fails Refusal {
  claim succeeds == (club.grade(session.grade) is not none and have_no_mistake(session.pairs))
  claim if succeeds {
    club.grade(session.grade) == result and have_no_alike_names(session.pairs)
  }

  claim if fails Refusal(reason) { is_true_reason(reason, club, session) }

  grade = club.grade(session.grade) else fail :unknown_grade(session.grade)
  pairs = session.pairs
  if repeated_pair(pairs) is some(name) { fail :repeated_pair(name) }
  if missing_section(pairs) is some(name) { fail :missing_section(name) }
  if alike_pairs(pairs) is some((one, another)) { fail :alike_pairs(one, another) }

  // This comes before the directions, since a misspelled section often lacks one too.
  if alike_sections(pairs) is some((one, another)) { fail :alike_sections(one, another) }
  if missing_direction(pairs) is some(name) { fail :missing_direction(name) }
  if empty_direction(pairs) is some((section, direction)) {
    fail :empty_direction(section, direction)
  }

  grade
}

// A pair that's entered twice would be paid twice, and would push the others down a place.
fn repeated_pair(pairs: [Pair]) -> Name? {
  claim (result is none) == every j in 0..pairs.size {
    every i in 0..j { pairs[i].name != pairs[j].name }
  }

  claim if result is some(name) { pairs.count(pair => pair.name == name) >= 2 }

  var seen = Set<Text>()
  for at, pair in pairs {
    invariant every name in seen { pairs[..at].count(other => other.name == name) >= 1 }

    if not seen.add(pair.name) { return pair.name }
  }

  none
}

// Returns the name of a pair that has no section, if others have one.
fn missing_section(pairs: [Pair]) -> Name? {
  claim if result is some(name) {
    any pair in pairs { pair.name == name and pair.section is none }
      and any other in pairs { other.section is not none }
  } else {
    every pair in pairs { pair.section is none } or every pair in pairs { pair.section is not none }
  }

  if pairs.all(pair => pair.section is none) { return none }
  pairs.first_where(pair => pair.section is none)?.name
}

fn alike_pairs(pairs: [Pair]) -> (Name, Name)? { names.find_alike(pairs.map(pair => pair.name)) }

fn alike_sections(pairs: [Pair]) -> (Name, Name)? {
  claim if result is some((one, another)) {
    names.are_alike(one, another)
      and any pair in pairs { pair.section == one }
      and any pair in pairs { pair.section == another }
  } else {
    every one in pairs {
      every another in pairs {
        if one.section is some(own) and another.section is some(theirs) {
          not names.are_alike(own, theirs)
        }
      }
    }
  }

  sections = Set.of(pairs.filter_map(pair => pair.section)).keys()
  prove every pair in pairs {
    if pair.section is some(name) { sections.has(name) }
  }

  names.find_alike(sections)
}

// Returns the name of a pair that has no direction, if others in its section have one.
fn missing_direction(pairs: [Pair]) -> Name? {
  claim if result is some(name) {
    any pair in pairs { pair.name == name and lacks_direction(pair, pairs) }
  } else {
    every pair in pairs { not lacks_direction(pair, pairs) }
  }

  directed = Set.of(pairs.filter(pair => pair.direction is not none).map(pair => pair.section))
  pairs.first_where(pair => pair.direction is none and directed.has(pair.section))?.name
}

spec fn lacks_direction(pair: Pair, pairs: [Pair]) -> Bool {
  pair.direction is none and any other in pairs {
    other.section == pair.section and other.direction is not none
  }
}

// Returns a direction of a section in which nobody sits, though some pairs sit in the other.
fn empty_direction(pairs: [Pair]) -> (Name?, Direction)? {
  claim if result is some((section, direction)) {
    any pair in pairs { pair.section == section and pair.direction is not none }
      and not is_filled(section, direction, pairs)
  } else {
    every pair in pairs {
      pair.direction is none
        or (is_filled(pair.section, :north_south, pairs)
          and is_filled(pair.section, :east_west, pairs))
    }
  }

  filled = Set.of(pairs.map(pair => pair.field()))
  for field in filled {
    opponents = opposite(field.direction else continue)
    if not filled.has(FieldId { ..field, direction: opponents }) {
      return (field.section, opponents)
    }
  }

  none
}

spec fn is_filled(section: Name?, direction: Direction, pairs: [Pair]) -> Bool {
  any pair in pairs { pair.section == section and pair.direction == direction }
}

table opposite(direction: Direction) -> Direction {
  :north_south => :east_west
  :east_west   => :north_south
}

// Whether every check passes. Each check's own claim says what that means.
pub spec fn have_no_mistake(pairs: [Pair]) -> Bool {
  repeated_pair(pairs) is none
    and missing_section(pairs) is none
    and alike_pairs(pairs) is none
    and alike_sections(pairs) is none
    and missing_direction(pairs) is none
    and empty_direction(pairs) is none
}

// Whether no two pairs' names are alike, and no two sections' names are.
pub spec fn have_no_alike_names(pairs: [Pair]) -> Bool {
  every one in pairs {
    every another in pairs {
      not names.are_alike(one.name, another.name)
        and if one.section is some(own) and another.section is some(theirs) {
          not names.are_alike(own, theirs)
        }
    }
  }
}

// Whether the session really has the mistake that it was refused for.
pub spec fn is_true_reason(reason: Refusal, club: Club, session: Session) -> Bool {
  pairs = session.pairs
  match reason {
    :unknown_grade(name) => name == session.grade and club.grade(name) is none
    :repeated_pair(name) => pairs.count(pair => pair.name == name) >= 2
    :missing_section(name) => missing_section(pairs) == name
    :alike_pairs(one, another) => names.are_alike(one, another)
      and any pair in pairs { pair.name == one }
      and any pair in pairs { pair.name == another }
    :alike_sections(one, another) => names.are_alike(one, another)
      and any pair in pairs { pair.section == one }
      and any pair in pairs { pair.section == another }
    :missing_direction(name) => missing_direction(pairs) == name
    :empty_direction(section, direction) => empty_direction(pairs) == (section, direction)
  }
}
