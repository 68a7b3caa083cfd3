// The caps on a grade and on a group, and how they meet the minimum award.
import ../bridge_awards { Cap, Points, Score, Session }
import ./outcomes { block, paid, report_on, winners }
import ./samples { club_night, club_with_minimum, pair, sample_club, the_seven, two_winners }

test "a group's cap doesn't limit what its pairs win in a higher group" {
  pairs = List.filled_by(12, i => pair("pair {i}", Score.units(-i), 0))
  winner = bridge_awards.award_session(sample_club(), Session {
    grade: "championship",
    deals: 24,
    pairs,
  }).awards[0]

  expect winner.placings.map(placing => placing.points()) == [1.50, 1.50, 0.50]
  expect winner.points == 1.50
}

test "the smallest cap still pays each placed pair, and no cap cuts nothing" {
  (cap, expected): (Cap?, List<Points>) =
    each((0.01, [0.01, 0.01, 0, 0.01, 0.01, 0, 0]), (none, [0.21, 0.35, 0, 0.21, 0.14, 0, 0]))
  var club = sample_club()
  club.grades[0].cap = cap
  results = bridge_awards.award_session(club, the_seven())
  expect paid(results) == expected
  expect results.awards.filter_map(award => award.won_in) == ["A", "A", "A", "B"]
}

test "a full award just within the limit is held to the cap in each direction" {
  var club = sample_club()
  club.grades[0].points_per_table = 2_000_000_000
  expect winners(report_on(club, two_winners())) == [
    "Chen & Diaz (group B, score 62.5): 1.50 from group A (NS)",
    "Adams & Baker (group A, score 58.33): 1.50 from group A (NS)",
    "Gupta & Haas (group A, score 58.33): 1.50 from group A (EW)",
  ]
}

test "a minimum may equal its grade's cap" {
  expect winners(report_on(club_with_minimum(1.50), the_seven())) == [
    "Chen & Diaz (group B, score 62.5): 1.50 from group A",
    "Adams & Baker (group A, score 58.33): 1.50 from group A",
    "Gupta & Haas (group A, score 58.33): 1.50 from group A",
    "Ito & Jones (group C, score 52.08): 1.50 from group B",
  ]
}

test "a group's cap may be below the minimum, and then the cap wins" {
  // Group B pays Ito, and is given a cap here.
  var club = club_with_minimum(0.60)
  club.groups[1].cap = 0.50
  expect block(report_on(club, the_seven()), "Ito") == """
    Ito & Jones (group C, score 52.08): 0.50 from group B
      A: place 4, unpaid
      B: place 2, 70% of the full award comes to 0.14, raised to 0.60, capped at 0.50
      C: place 1, but the group gives no awards
    """

  // Group C pays P5, and has the example's cap.
  pairs = List.filled_by(
    7,
    i => pair("P{i + 1}", Score.units((60 - i) * 1_0000), if i < 4 { 200 } else { 10 }),
  )
  report = report_on(club_with_minimum(0.60), club_night(pairs))
  expect winners(report) == [
    "P1 (group B, score 60): 0.60 from group A",
    "P2 (group B, score 59): 0.60 from group A",
    "P3 (group B, score 58): 0.60 from group A",
    "P5 (group C, score 56): 0.50 from group C",
  ]
  expect block(report, "P5")
    .ends_with("C: place 1, 100% of the full award comes to 0.15, raised to 0.60, capped at 0.50")
}
