// The minimum award for a paid place. caps.tests has what a cap does to it.
import ../bridge_awards { Club, Name, PlaceRow, Points, Score, Session }
import ./outcomes { block, example_report, report_on, winners }
import ./samples { club_night, club_with_minimum, pair, the_five, the_seven, two_winners }

test "small awards are raised to the minimum" {
  report = report_on(club_with_minimum(0.25), the_seven())
  expect winners(report) == [
    "Chen & Diaz (group B, score 62.5): 0.35 from group A",
    "Adams & Baker (group A, score 58.33): 0.25 from group A",
    "Gupta & Haas (group A, score 58.33): 0.25 from group A",
    "Ito & Jones (group C, score 52.08): 0.25 from group B",
  ]
  expect block(report, "Chen")
    .ends_with("B: place 1, 100% of the full award comes to 0.20, raised to 0.25")
  expect block(report, "Group B") == """
    Group B: 4 pairs
      Full award: 0.1 a table x 2 tables x 100% for the deals = 0.2
      Places pay: 100%, 70%
      Minimum award: 0.25
      Awards are rounded to the nearest hundredth, and capped at 1.50
    """
  expect block(report, "Group C") == block(example_report(), "Group C")
  expect block(report, "Ito") == """
    Ito & Jones (group C, score 52.08): 0.25 from group B
      A: place 4, unpaid
      B: place 2, 70% of the full award comes to 0.14, raised to 0.25
      C: place 1, but the group gives no awards
    """
}

test "a share that's exactly the minimum isn't called raised" {
  report = report_on(club_with_minimum(0.21), the_seven())
  expect winners(report) == [
    "Chen & Diaz (group B, score 62.5): 0.35 from group A",
    "Adams & Baker (group A, score 58.33): 0.21 from group A",
    "Gupta & Haas (group A, score 58.33): 0.21 from group A",
    "Ito & Jones (group C, score 52.08): 0.21 from group B",
  ]
  for name in ["Adams", "Gupta"] { expect block(report, name) == block(example_report(), name) }
}

test "shares that round to nothing are raised" {
  var club = club_with_minimum(0.05)
  club.grades[0].points_per_table = 0.001
  report = report_on(club, the_seven())
  expect winners(report) == [
    "Chen & Diaz (group B, score 62.5): 0.05 from group A",
    "Adams & Baker (group A, score 58.33): 0.05 from group A",
    "Gupta & Haas (group A, score 58.33): 0.05 from group A",
    "Ito & Jones (group C, score 52.08): 0.05 from group B",
  ]
  paid = report.lines().filter(line => line.contains("comes to"))
  expect paid.size == 5 and paid.all(line => line.ends_with("comes to 0.00, raised to 0.05"))
}

test "both pairs in a tie for the last paid place get the whole minimum" {
  var session = the_seven()
  session.pairs[5].score = 52.08
  report = report_on(club_with_minimum(0.10), session)
  expect winners(report) == [
    "Chen & Diaz (group B, score 62.5): 0.35 from group A",
    "Adams & Baker (group A, score 58.33): 0.21 from group A",
    "Gupta & Haas (group A, score 58.33): 0.21 from group A",
    "Ito & Jones (group C, score 52.08): 0.10 from group B",
    "Khan & López (group B, score 52.08): 0.10 from group B",
  ]
  line = "  B: tied for places 2-3, 70% of the full award shared by 2 comes to 0.07, raised to 0.10"
  for name in ["Ito", "Khan"] { expect block(report, name).lines().has(line) }
}

test "the source is chosen from the raised amounts" {
  // The fourth pair's shares are 0.16 for a tie in A, and 0.20 for a win in B.
  scores: [Score; 8] = [70, 60, 60, 60, 30, 45, 40, 35]
  pairs = List.filled_by(8, i => pair("pair {i}", scores[i], if 3 <= i < 7 { 200 } else { 900 }))
  (minimum, points, source): (Points, Points, Name) =
    each((0.19, 0.20, "B"), (0.20, 0.20, "A"), (0.25, 0.25, "A"))
  award = bridge_awards.award_session(club_with_minimum(minimum), club_night(pairs)).awards[3]
  expect award.points == points and award.won_in == source
}

test "the minimum applies in each field, and overall unless the full award there is 0" {
  var club = club_with_minimum(0.30)
  club.grades[0].overall_points_per_table = 0.10
  report = report_on(club, two_winners())
  expect winners(report) == [
    "Chen & Diaz (group B, score 62.5): 0.35 from group A (NS)",
    "Adams & Baker (group A, score 58.33): 0.30 from group A (NS)",
    "Ito & Jones (group C, score 52.08): 0.30 from group B (overall)",
    "Gupta & Haas (group A, score 58.33): 0.35 from group A (EW)",
  ]
  expect block(report, "Adams").lines()[1..] == [
    "  A (NS): place 2, 70% of the full award comes to 0.25, raised to 0.30",
    "  A (overall): tied for places 2-3, 120% of the full award shared by 2 comes to 0.21, raised to 0.30",
  ]

  club.grades[0].overall_points_per_table = 0
  unrated = report_on(club, two_winners())
  expect winners(unrated) == winners(report).filter(entry => not entry.starts_with("Ito"))
  for group in ["A", "B", "C"] {
    expect not block(unrated, "Group {group} (overall)").contains("Minimum award")
  }
}

test "a short night pays the whole minimum, and one that's too short pays nothing" {
  club = club_with_minimum(0.25)
  short = report_on(club, Session { ..the_seven(), deals: 12 })
  expect winners(short) == [
    "Chen & Diaz (group B, score 62.5): 0.25 from group A",
    "Adams & Baker (group A, score 58.33): 0.25 from group A",
    "Gupta & Haas (group A, score 58.33): 0.25 from group A",
    "Ito & Jones (group C, score 52.08): 0.25 from group B",
  ]

  too_short = report_on(club, Session { ..the_seven(), deals: 11 })
  expect winners(too_short).is_empty() and not too_short.contains("Minimum award")
}

test "a contest whose row pays no places shows the minimum, and gives it to nobody" {
  club = Club { ..club_with_minimum(0.25), places: [PlaceRow { from_pairs: 1, percents: [] }] }
  report = report_on(club, the_five())
  expect report.contains("  Places pay: nothing\n  Minimum award: 0.25\n")
  expect winners(report).is_empty()
}
