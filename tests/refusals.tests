// The refusals that a caller gets as data. names.tests has those for alike names, and the command's
// tests have their words and their order.
import ../bridge_awards { Club, FieldId, Grade, Pair, Session, TooLarge }
import ./outcomes { results_for }
import ./samples { club_night, pair, sample_club }

test "a session is refused for an unknown grade, a repeated pair or an enormous award" {
  expect bridge_awards.award_session(sample_club(), Session {
    grade: "gala",
    deals: 24,
    pairs: [],
  }) fails :unknown_grade("gala")

  expect results_for([pair("x", 50, 0), pair("y", 50, 0), pair("x", 40, 0)]) fails :repeated_pair(
    "x"
  )

  lavish = Club {
    ..sample_club(),
    grades: [Grade { name: "club", points_per_table: 9_000_000_000 }],
  }

  pairs = [pair("x", 50, 0), pair("y", 50, 0), pair("z", 40, 0)]
  expect bridge_awards.award_session(lavish, club_night(pairs)) fails TooLarge {
    group: "A",
    scope: :field(FieldId { section: none, direction: none }),
  }
}

test "if one pair has a section, they all need one" {
  pairs: List<Pair> = [pair("x", 50, 0, section: "Red"), pair("y", 50, 0)]
  expect results_for(each(pairs, pairs.reversed())) fails :missing_section("y")
}

test "a section can't borrow its other direction from another section" {
  expect results_for([
    pair("x", 50, 0, section: "Red", direction: :north_south),
    pair("y", 50, 0, section: "Blue", direction: :east_west),
  ]) fails :empty_direction(some("Red"), :east_west)
}
