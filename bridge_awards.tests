import ./src/scores { Score }
import ./tests/samples { club_with_minimum, pair, sample_club, the_seven }

fn club_night(take pairs: List<Pair>) -> Results {
  award_session(sample_club(), Session { grade: "club", deals: 24, pairs })
}

// Group A has four tables, and pays 0.40, 0.28 and 0.20. B and C are the same two tables, and pay
// 0.20 and 0.14.
fn eight_pairs(scores: [Score; 8]) -> Results {
  club_night(List.filled_by(8, i => pair("pair {i}", scores[i], if i < 4 { 900 } else { 10 })))
}

fn paid(results: Results) -> List<Points> { results.awards.map(award => award.points) }

test "a pair that places in several groups receives only its largest award" {
  results = eight_pairs([70, 40, 41, 42, 60, 43, 30, 31])
  expect paid(results) == [0.40, 0, 0, 0, 0.28, 0.20, 0, 0]
  expect results.awards[4].placings.map(placing => placing.points()) == [0.28, 0.20, 0.20]
  expect results.awards[4].won_in == "A"
  expect results.awards[1].won_in is none
}

test "of groups that pay a pair the same, the highest is named" {
  expect eight_pairs([70, 65, 60, 55, 50, 45, 40, 35]).awards[4].won_in == "B"
}

test "an expert pair and a novice pair tie in the top group, and the novices win more in theirs" {
  results = eight_pairs([70, 65, 60, 30, 60, 45, 40, 35])
  expect results.awards[2].placings[0] == results.awards[4].placings[0]
  expect paid(results) == [0.40, 0.28, 0.10, 0, 0.20, 0.14, 0, 0]
}

test "the pairs of a group that's too small still compete above it" {
  results =
    club_night([pair("a1", 50, 900), pair("a2", 40, 900), pair("c1", 60, 10), pair("c2", 45, 10)])
  expect paid(results) == [0.14, 0, 0.20, 0]
}

test "a group's cap doesn't limit what its pairs win in a higher group" {
  pairs = List.filled_by(12, i => pair("pair {i}", Score.units(-i), 0))
  winner =
    award_session(sample_club(), Session { grade: "championship", deals: 24, pairs }).awards[0]
  expect winner.placings.map(placing => placing.points()) == [1.50, 1.50, 0.50]
  expect winner.points == 1.50
}

test "the smallest cap still pays each placed pair, and no cap cuts nothing" {
  (cap, expected): (Points?, List<Points>) =
    each((0.01, [0.01, 0.01, 0, 0.01, 0.01, 0, 0]), (none, [0.21, 0.35, 0, 0.21, 0.14, 0, 0]))
  var tables = sample_club()
  tables.grades[0].cap = cap
  results = award_session(tables, the_seven())
  expect paid(results) == expected
  expect results.awards.filter_map(award => award.won_in) == ["A", "A", "A", "B"]
}

test "the source is chosen from the raised amounts" {
  // The fourth pair's shares are 0.16 for a tie in A, and 0.20 for a win in B.
  scores: [Score; 8] = [70, 60, 60, 60, 30, 45, 40, 35]
  pairs = List.filled_by(8, i => pair("pair {i}", scores[i], if 3 <= i < 7 { 200 } else { 900 }))
  (minimum, points, source): (Points, Points, Name) =
    each((0.19, 0.20, "B"), (0.20, 0.20, "A"), (0.25, 0.25, "A"))
  award =
    award_session(club_with_minimum(minimum), Session { grade: "club", deals: 24, pairs }).awards[3]
  expect award.points == points and award.won_in == source
}

test "the results give the deals that were played, and their band's percentage" {
  (deals, percent): (Deals, Percent?) = each((0, none), (11, none), (17, 60), (24, 100), (33, 100))
  results = award_session(sample_club(), Session { grade: "club", deals, pairs: [] })
  expect (results.deals, results.deals_percent) == (deals, percent)
}

test "a session with no pairs has no awards" { expect club_night([]).awards.is_empty() }

test "a session is refused for an unknown grade, a repeated pair or an enormous award" {
  expect award_session(sample_club(), Session {
    grade: "gala",
    deals: 24,
    pairs: [],
  }) fails :unknown_grade("gala")

  expect club_night([pair("x", 50, 0), pair("y", 50, 0), pair("x", 40, 0)]) fails :repeated_pair(
    "x"
  )

  lavish = Club {
    ..sample_club(),
    grades: [Grade { name: "club", points_per_table: 9_000_000_000 }],
  }

  pairs = [pair("x", 50, 0), pair("y", 50, 0), pair("z", 40, 0)]
  expect award_session(lavish, Session { grade: "club", deals: 24, pairs }) fails TooLarge {
    group: "A",
    scope: :field(FieldId { section: none, direction: none }),
  }
}

fn in_section(section: Name, entry: Pair) -> Pair { Pair { ..entry, section } }

test "each section is ranked apart, and a name that isn't alike makes another section" {
  sections: List<Name> = ["Red", each("Blue", "Réd", "Red.")]
  results = club_night(List.filled_by(7, i => {
    in_section(sections[i % 2], pair("pair {i}", Score.units(-i), 900))
  }))

  expect paid(results) == [0.20, 0.15, 0.14, 0, 0, 0, 0]
  expect results.awards[1].won_scope == :field(FieldId { section: sections[1] })
}

test "a pair's name may be like a section's" {
  expect club_night([in_section("Red", pair("red", 50, 0))]).awards.size == 1
}

test "if one pair has a section, they all need one" {
  pairs: List<Pair> = [in_section("Red", pair("x", 50, 0)), pair("y", 50, 0)]
  expect club_night(each(pairs, pairs.reversed())) fails :missing_section("y")
}

test "a section can't borrow its other direction from another section" {
  expect club_night([
    Pair { ..pair("x", 50, 0), section: "Red", direction: :north_south },
    Pair { ..pair("y", 50, 0), section: "Blue", direction: :east_west },
  ]) fails :empty_direction(some("Red"), :east_west)
}
