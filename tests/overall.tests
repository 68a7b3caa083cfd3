// Overall awards, for which the whole session is ranked together.
import ../bridge_awards { Score }
import ../report
import ./outcomes { block, blocks, entries, report_on }
import ./samples { club_night, club_with_overall, pair, red_and_blue, the_seven, two_winners }

test "a single field is also ranked overall, where the cap still applies" {
  printed = report_on(club_with_overall(0.50), the_seven())
  expect entries(printed) == [
    "Chen & Diaz (group B, score 62.5): 1.50 from group A (overall)",
    "Adams & Baker (group A, score 58.33): 1.05 from group A (overall)",
    "Gupta & Haas (group A, score 58.33): 1.05 from group A (overall)",
    "Ito & Jones (group C, score 52.08): 0.70 from group B (overall)",
    "Khan & López (group B, score 45.83): 0.00",
    "Evans & Fofana (group A, score 41.67): 0.00",
    "Meyer & Novak (group C, score 31.26): 0.00",
  ]
  expect block(printed, "Chen") == """
    Chen & Diaz (group B, score 62.5): 1.50 from group A (overall)
      A: place 1, 100% of the full award comes to 0.35
      A (overall): place 1, 100% of the full award comes to 1.75, capped at 1.50
      B: place 1, 100% of the full award comes to 0.20
      B (overall): place 1, 100% of the full award comes to 1.00
    """
}

test "a pair takes an overall award only if it's more than its field's" {
  results = bridge_awards.award_session(club_with_overall(0.10), two_winners())
  expect results.awards.map(award => award.placings[1].points()) == [0.21, 0.35, 0, 0.21, 0, 0, 0]

  printed = report.text(results)
  expect entries(printed) == [
    "Chen & Diaz (group B, score 62.5): 0.35 from group A (NS)",
    "Adams & Baker (group A, score 58.33): 0.25 from group A (NS)",
    "Ito & Jones (group C, score 52.08): 0.14 from group B (overall)",
    "Khan & López (group B, score 45.83): 0.00",
    "Gupta & Haas (group A, score 58.33): 0.35 from group A (EW)",
    "Evans & Fofana (group A, score 41.67): 0.00",
    "Meyer & Novak (group C, score 31.26): 0.00",
  ]
  expect block(printed, "Ito") == """
    Ito & Jones (group C, score 52.08): 0.14 from group B (overall)
      A (NS): place 3, unpaid
      A (overall): place 4, unpaid
      B (NS): place 2, unpaid
      B (overall): place 2, 70% of the full award comes to 0.14
      C (NS): place 1, but the group gives no awards
      C (overall): place 1, but the group gives no awards
    """
}

test "sections with and without directions meet overall" {
  results = bridge_awards.award_session(club_with_overall(0.10), red_and_blue())
  expect results.awards[..2].map(award => award.placings[0].points()) == [0.14, 0.14]

  printed = report.text(results)
  expect blocks(printed, "Group A").map(contest => contest.lines()[..2].join("\n")).join("\n")
    == """
      Group A (section Red): 4 pairs
        Full award: 0.1 a table x 2 tables x 80% for the deals = 0.16
      Group A (section Blue, NS): 3 pairs
        Full award: 0.1 a table x 3 tables x 80% for the deals = 0.24
      Group A (section Blue, EW): 3 pairs
        Full award: 0.1 a table x 3 tables x 80% for the deals = 0.24
      Group A (overall): 10 pairs
        Full award: 0.1 a table x 5 tables x 80% for the deals = 0.4
      """
  expect entries(printed) == [
    "R1 (group A, score 60): 0.29 from group A (overall)",
    "R2 (group A, score 60): 0.29 from group A (overall)",
    "R3 (group A, score 45): 0.00",
    "R4 (group A, score 35): 0.00",
    "N1 (group A, score 60): 0.29 from group A (overall)",
    "N2 (group A, score 55): 0.14 from group A (overall)",
    "N3 (group A, score 35): 0.00",
    "E1 (group A, score 52): 0.24 from group A (section Blue, EW)",
    "E2 (group A, score 50): 0.00",
    "E3 (group A, score 48): 0.00",
  ]
  expect printed.count("  A (overall): tied for places 1-3, ") == 3
}

// Returns the entries of the two sections' winners, in README.md's example of one scale.
fn red_and_blue_winners(red: [Score], blue: [Score]) -> List<Text> {
  pairs = List.filled_by(red.size, at => pair("R{at + 1}", red[at], 600, section: "Red"))
    + List.filled_by(blue.size, at => pair("B{at + 1}", blue[at], 600, section: "Blue"))
  printed = report_on(club_with_overall(0.20), club_night(pairs))
  [block(printed, "R1 ").lines()[0], block(printed, "B1 ").lines()[0]]
}

test "overall awards compare scores as they're given, whatever their scale" {
  expect red_and_blue_winners([36, 30, 24, 21, 18, 15], [53, 51, 50, 49, 48, 48, 47, 46, 45, 43])
    == [
      "R1 (group A, score 36): 0.30 from group A (section Red)",
      "B1 (group A, score 53): 1.50 from group A (overall)",
    ]
  expect red_and_blue_winners(
    [75, 62.50, 50, 43.75, 37.50, 31.25],
    [55.21, 53.13, 52.08, 51.04, 50, 50, 48.96, 47.92, 46.88, 44.79],
  )
    == [
      "R1 (group A, score 75): 1.50 from group A (overall)",
      "B1 (group A, score 55.21): 0.80 from group A (overall)",
    ]
}
