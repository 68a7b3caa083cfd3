import ./src/club { Club, Grade, Group, PlaceRow }
import ./src/scores { Score }
import ./tests/reports { block, blocks, entries, example_report, report_on, winners }
import ./tests/samples { club_with_minimum, club_with_overall, pair, red_and_blue, sample_club }
import ./tests/samples { chen_apart, club_night, the_seven, two_winners, with_copy }
import ./src/session { Pair, Session }

// These five pairs have a tie and negative scores, and are entered out of order.
fn report_on_five(club: Club, deals: Size = 18) -> Text {
  pairs = [
    pair("Low", -1.5, 900),
    pair("Even", 50, 200),
    pair("Top", 61.25, 900),
    pair("Level", 50, 10),
    pair("Last", -2, 200),
  ]
  report_on(club, Session { grade: "club", deals, pairs })
}

test "the report shows each step, from the highest score down" {
  capped = Club {
    ..sample_club(),
    grades: [Grade { name: "club", points_per_table: 0.125, cap: 0.20 }],
  }

  expect report_on_five(capped) == """
    Grade: club
    Deals: 18

    Group A: 5 pairs
      Full award: 0.125 a table x 2.5 tables x 80% for the deals = 0.25
      Places pay: 100%, 70%
      Awards are rounded to the nearest hundredth, and capped at 0.20

    Group B: 3 pairs
      Full award: 0.125 a table x 1.5 tables x 80% for the deals = 0.15
      Places pay: 100%
      Awards are rounded to the nearest hundredth, and capped at 0.20

    Group C: 1 pair
      No awards: the group is below the minimum size

    Top (group A, score 61.25): 0.20 from group A
      A: place 1, 100% of the full award comes to 0.25, capped at 0.20

    Even (group B, score 50): 0.09 from group A
      A: tied for places 2-3, 70% of the full award shared by 2 comes to 0.09
      B: tied for places 1-2, 100% of the full award shared by 2 comes to 0.08

    Level (group C, score 50): 0.09 from group A
      A: tied for places 2-3, 70% of the full award shared by 2 comes to 0.09
      B: tied for places 1-2, 100% of the full award shared by 2 comes to 0.08
      C: place 1, but the group gives no awards

    Low (group A, score -1.5): 0.00
      A: place 4, unpaid

    Last (group B, score -2): 0.00
      A: place 5, unpaid
      B: place 3, unpaid

    """
}

test "the report says why a short session gives nothing" {
  expect report_on_five(sample_club(), deals: 11)
    .contains("Group A: 5 pairs\n  No awards: too few deals were played\n")
}

test "the report describes a group with no cap and no paid places" {
  bare = Club {
    ..sample_club(),
    grades: [Grade { name: "club", points_per_table: 1 }],
    places: [PlaceRow { from_pairs: 1, percents: [] }],
    rounding: :down,
  }

  expect report_on_five(bare).contains("  Places pay: nothing\n  Awards are rounded down\n")
}

test "a name can't add a line to the report" {
  session = club_night([pair("Ann\nBob: 9.00", 50, 900)])
  expect report_on(sample_club(), session).contains("\nAnn\u{FFFD}Bob: 9.00 (group A")
}

// Returns a report in which the only grade, group, section and pair all have this name.
fn report_naming(name: Str) -> Text {
  club = Club {
    ..sample_club(),
    groups: [Group { name }],
    grades: [Grade { name, points_per_table: 1 }],
    minimum_pairs: 1,
    places: [PlaceRow { from_pairs: 1, percents: [100] }],
  }

  report_on(club, Session {
    grade: name,
    deals: 24,
    pairs: [Pair { ..pair(name, 50, 0), section: name }],
  })
}

test "a control character in any kind of name is replaced" {
  control = each("\n", "\r", "\t", "\u{1B}", "\u{7F}", "\u{85}", "\u{9B}", "\u{2028}", "\u{202E}")
  expect report_naming("x{control}y") == report_naming("x#y").replace("#", "\u{FFFD}")
}

test "the report names the club's rounding" {
  (rounding, words): (Rounding, Str) =
    each((:up, "up"), (:down, "down"), (:nearest, "to the nearest hundredth"))
  expect report_on_five(Club { ..sample_club(), rounding })
    .contains("\n  Awards are rounded {words}, and capped at 1.50\n")
}

test "a large field is counted in the same way, whether it's odd or even" {
  (size, tables): (Size, Str) = each((2000, "1000"), (2001, "1000.5"))
  pairs = List.filled_by(size, index => pair("pair {index}", 50, 900))
  report = report_on(sample_club(), club_night(pairs))
  expect report.lines()[3] == "Group A: {size} pairs"
  expect report.lines()[4].starts_with("  Full award: 0.1 a table x {tables} tables x ")
}

test "a group's working doesn't depend on the percentage that's beside it in the results" {
  pairs = [pair("x", 60, 900), pair("y", 50, 900), pair("z", 40, 900)]
  results = bridge_awards.award_session(sample_club(), Session { grade: "club", deals: 18, pairs })
  expect text(Results { ..results, deals_percent: none })
    .contains("  Full award: 0.1 a table x 1.5 tables x 80% for the deals = 0.12\n")
}

test "a single field is also ranked overall, where the cap still applies" {
  report = report_on(club_with_overall(0.50), the_seven())
  expect entries(report) == [
    "Chen & Diaz (group B, score 62.5): 1.50 from group A (overall)",
    "Adams & Baker (group A, score 58.33): 1.05 from group A (overall)",
    "Gupta & Haas (group A, score 58.33): 1.05 from group A (overall)",
    "Ito & Jones (group C, score 52.08): 0.70 from group B (overall)",
    "Khan & López (group B, score 45.83): 0.00",
    "Evans & Fofana (group A, score 41.67): 0.00",
    "Meyer & Novak (group C, score 31.26): 0.00",
  ]
  expect block(report, "Chen") == """
    Chen & Diaz (group B, score 62.5): 1.50 from group A (overall)
      A: place 1, 100% of the full award comes to 0.35
      A (overall): place 1, 100% of the full award comes to 1.75, capped at 1.50
      B: place 1, 100% of the full award comes to 0.20
      B (overall): place 1, 100% of the full award comes to 1.00
    """
}

test "two directions have their own winners and places, and share their tables" {
  report = report_on(sample_club(), two_winners())
  expect report.lines()
      .filter(line => ["Group", "  Full", "  Places", "  No"].any(start => line.starts_with(start)))
      .join("\n")
    == """
      Group A (NS): 4 pairs
        Full award: 0.1 a table x 3.5 tables x 100% for the deals = 0.35
        Places pay: 100%, 70%
      Group B (NS): 3 pairs
        Full award: 0.1 a table x 2 tables x 100% for the deals = 0.2
        Places pay: 100%
      Group C (NS): 1 pair
        No awards: the group is below the minimum size
      Group A (EW): 3 pairs
        Full award: 0.1 a table x 3.5 tables x 100% for the deals = 0.35
        Places pay: 100%
      Group B (EW): 1 pair
        No awards: the group is below the minimum size
      Group C (EW): 1 pair
        No awards: the group is below the minimum size
      """
  expect entries(report) == [
    "Chen & Diaz (group B, score 62.5): 0.35 from group A (NS)",
    "Adams & Baker (group A, score 58.33): 0.25 from group A (NS)",
    "Ito & Jones (group C, score 52.08): 0.00",
    "Khan & López (group B, score 45.83): 0.00",
    "Gupta & Haas (group A, score 58.33): 0.35 from group A (EW)",
    "Evans & Fofana (group A, score 41.67): 0.00",
    "Meyer & Novak (group C, score 31.26): 0.00",
  ]
}

test "a pair takes an overall award only if it's more than its field's" {
  results = bridge_awards.award_session(club_with_overall(0.10), two_winners())
  expect results.awards.map(award => award.placings[1].points()) == [0.21, 0.35, 0, 0.21, 0, 0, 0]

  report = text(results)
  expect entries(report) == [
    "Chen & Diaz (group B, score 62.5): 0.35 from group A (NS)",
    "Adams & Baker (group A, score 58.33): 0.25 from group A (NS)",
    "Ito & Jones (group C, score 52.08): 0.14 from group B (overall)",
    "Khan & López (group B, score 45.83): 0.00",
    "Gupta & Haas (group A, score 58.33): 0.35 from group A (EW)",
    "Evans & Fofana (group A, score 41.67): 0.00",
    "Meyer & Novak (group C, score 31.26): 0.00",
  ]
  expect block(report, "Ito") == """
    Ito & Jones (group C, score 52.08): 0.14 from group B (overall)
      A (NS): place 3, unpaid
      A (overall): place 4, unpaid
      B (NS): place 2, unpaid
      B (overall): place 2, 70% of the full award comes to 0.14
      C (NS): place 1, but the group gives no awards
      C (overall): place 1, but the group gives no awards
    """
}

test "sections with and without directions meet overall" {
  results = bridge_awards.award_session(club_with_overall(0.10), red_and_blue())
  expect results.awards[..2].map(award => award.placings[0].points()) == [0.14, 0.14]

  report = text(results)
  expect blocks(report, "Group A").map(contest => contest.lines()[..2].join("\n")).join("\n") == """
    Group A (section Red): 4 pairs
      Full award: 0.1 a table x 2 tables x 80% for the deals = 0.16
    Group A (section Blue, NS): 3 pairs
      Full award: 0.1 a table x 3 tables x 80% for the deals = 0.24
    Group A (section Blue, EW): 3 pairs
      Full award: 0.1 a table x 3 tables x 80% for the deals = 0.24
    Group A (overall): 10 pairs
      Full award: 0.1 a table x 5 tables x 80% for the deals = 0.4
    """
  expect entries(report) == [
    "R1 (group A, score 60): 0.29 from group A (overall)",
    "R2 (group A, score 60): 0.29 from group A (overall)",
    "R3 (group A, score 45): 0.00",
    "R4 (group A, score 35): 0.00",
    "N1 (group A, score 60): 0.29 from group A (overall)",
    "N2 (group A, score 55): 0.14 from group A (overall)",
    "N3 (group A, score 35): 0.00",
    "E1 (group A, score 52): 0.24 from group A (section Blue, EW)",
    "E2 (group A, score 50): 0.00",
    "E3 (group A, score 48): 0.00",
  ]
  expect report.count("  A (overall): tied for places 1-3, ") == 3
}

// Returns the entries of the two sections' winners, in README.md's example of one scale.
fn red_and_blue_winners(red: [Score], blue: [Score]) -> List<Text> {
  var pairs = List<Pair>()
  for at, score in red {
    pairs.push(Pair { ..pair("R{at + 1}", score, 600), section: "Red" })
  }

  for at, score in blue {
    pairs.push(Pair { ..pair("B{at + 1}", score, 600), section: "Blue" })
  }

  report = report_on(club_with_overall(0.20), club_night(pairs))
  [block(report, "R1 ").lines()[0], block(report, "B1 ").lines()[0]]
}

test "overall awards compare scores as they're given, whatever their scale" {
  expect red_and_blue_winners([36, 30, 24, 21, 18, 15], [53, 51, 50, 49, 48, 48, 47, 46, 45, 43])
    == [
      "R1 (group A, score 36): 0.30 from group A (section Red)",
      "B1 (group A, score 53): 1.50 from group A (overall)",
    ]
  expect red_and_blue_winners(
    [75, 62.50, 50, 43.75, 37.50, 31.25],
    [55.21, 53.13, 52.08, 51.04, 50, 50, 48.96, 47.92, 46.88, 44.79],
  )
    == [
      "R1 (group A, score 75): 1.50 from group A (overall)",
      "B1 (group A, score 55.21): 0.80 from group A (overall)",
    ]
}

test "a session with no pairs has one empty field, and any overall" {
  (club, labels): (Club, List<Str>) =
    each((sample_club(), [""]), (club_with_overall(0.10), ["", " (overall)"]))
  empty = labels.flat_map(label => ["A", "B", "C"].map(group => {
    "\nGroup {group}{label}: 0 pairs\n  No awards: the group is below the minimum size\n"
  }))

  expect report_on(club, club_night([])) == "Grade: club\nDeals: 24\n" + empty.join("")
}

test "small awards are raised to the minimum" {
  report = report_on(club_with_minimum(0.25), the_seven())
  expect winners(report) == [
    "Chen & Diaz (group B, score 62.5): 0.35 from group A",
    "Adams & Baker (group A, score 58.33): 0.25 from group A",
    "Gupta & Haas (group A, score 58.33): 0.25 from group A",
    "Ito & Jones (group C, score 52.08): 0.25 from group B",
  ]
  expect block(report, "Chen")
    .ends_with("B: place 1, 100% of the full award comes to 0.20, raised to 0.25")
  expect block(report, "Group B") == """
    Group B: 4 pairs
      Full award: 0.1 a table x 2 tables x 100% for the deals = 0.2
      Places pay: 100%, 70%
      Minimum award: 0.25
      Awards are rounded to the nearest hundredth, and capped at 1.50
    """
  expect block(report, "Group C") == block(example_report(), "Group C")
  expect block(report, "Ito") == """
    Ito & Jones (group C, score 52.08): 0.25 from group B
      A: place 4, unpaid
      B: place 2, 70% of the full award comes to 0.14, raised to 0.25
      C: place 1, but the group gives no awards
    """
}

test "a share that's exactly the minimum isn't called raised" {
  report = report_on(club_with_minimum(0.21), the_seven())
  expect winners(report) == [
    "Chen & Diaz (group B, score 62.5): 0.35 from group A",
    "Adams & Baker (group A, score 58.33): 0.21 from group A",
    "Gupta & Haas (group A, score 58.33): 0.21 from group A",
    "Ito & Jones (group C, score 52.08): 0.21 from group B",
  ]
  for name in ["Adams", "Gupta"] { expect block(report, name) == block(example_report(), name) }
}

test "both pairs in a tie for the last paid place get the whole minimum" {
  var session = the_seven()
  session.pairs[5].score = 52.08
  report = report_on(club_with_minimum(0.10), session)
  expect winners(report) == [
    "Chen & Diaz (group B, score 62.5): 0.35 from group A",
    "Adams & Baker (group A, score 58.33): 0.21 from group A",
    "Gupta & Haas (group A, score 58.33): 0.21 from group A",
    "Ito & Jones (group C, score 52.08): 0.10 from group B",
    "Khan & López (group B, score 52.08): 0.10 from group B",
  ]
  line = "  B: tied for places 2-3, 70% of the full award shared by 2 comes to 0.07, raised to 0.10"
  for name in ["Ito", "Khan"] { expect block(report, name).lines().has(line) }
}

test "the minimum applies in each field, and overall unless the full award there is 0" {
  var club = club_with_minimum(0.30)
  club.grades[0].overall_points_per_table = 0.10
  report = report_on(club, two_winners())
  expect winners(report) == [
    "Chen & Diaz (group B, score 62.5): 0.35 from group A (NS)",
    "Adams & Baker (group A, score 58.33): 0.30 from group A (NS)",
    "Ito & Jones (group C, score 52.08): 0.30 from group B (overall)",
    "Gupta & Haas (group A, score 58.33): 0.35 from group A (EW)",
  ]
  expect block(report, "Adams").lines()[1..] == [
    "  A (NS): place 2, 70% of the full award comes to 0.25, raised to 0.30",
    "  A (overall): tied for places 2-3, 120% of the full award shared by 2 comes to 0.21, raised to 0.30",
  ]

  club.grades[0].overall_points_per_table = 0
  unrated = report_on(club, two_winners())
  expect winners(unrated) == winners(report).filter(entry => not entry.starts_with("Ito"))
  for group in ["A", "B", "C"] {
    expect not block(unrated, "Group {group} (overall)").contains("Minimum award")
  }
}

test "shares that round to nothing are raised" {
  var club = club_with_minimum(0.05)
  club.grades[0].points_per_table = 0.001
  report = report_on(club, the_seven())
  expect winners(report) == [
    "Chen & Diaz (group B, score 62.5): 0.05 from group A",
    "Adams & Baker (group A, score 58.33): 0.05 from group A",
    "Gupta & Haas (group A, score 58.33): 0.05 from group A",
    "Ito & Jones (group C, score 52.08): 0.05 from group B",
  ]
  paid = report.lines().filter(line => line.contains("comes to"))
  expect paid.size == 5 and paid.all(line => line.ends_with("comes to 0.00, raised to 0.05"))
}

test "a short night pays the whole minimum, and one that's too short pays nothing" {
  club = club_with_minimum(0.25)
  short = report_on(club, Session { ..the_seven(), deals: 12 })
  expect winners(short) == [
    "Chen & Diaz (group B, score 62.5): 0.25 from group A",
    "Adams & Baker (group A, score 58.33): 0.25 from group A",
    "Gupta & Haas (group A, score 58.33): 0.25 from group A",
    "Ito & Jones (group C, score 52.08): 0.25 from group B",
  ]

  too_short = report_on(club, Session { ..the_seven(), deals: 11 })
  expect winners(too_short).is_empty() and not too_short.contains("Minimum award")
}

test "the working shows a cap that's below the minimum" {
  var club = club_with_minimum(0.60)
  club.groups[1].cap = 0.50
  expect block(report_on(club, the_seven()), "Ito") == """
    Ito & Jones (group C, score 52.08): 0.50 from group B
      A: place 4, unpaid
      B: place 2, 70% of the full award comes to 0.14, raised to 0.60, capped at 0.50
      C: place 1, but the group gives no awards
    """
}

test "a minimum may equal its grade's cap" {
  expect winners(report_on(club_with_minimum(1.50), the_seven())) == [
    "Chen & Diaz (group B, score 62.5): 1.50 from group A",
    "Adams & Baker (group A, score 58.33): 1.50 from group A",
    "Gupta & Haas (group A, score 58.33): 1.50 from group A",
    "Ito & Jones (group C, score 52.08): 1.50 from group B",
  ]
}

test "a group's cap may be below the minimum, and then the cap wins" {
  pairs = List.filled_by(
    7,
    i => pair("P{i + 1}", Score.units((60 - i) * 1_0000), if i < 4 { 200 } else { 10 }),
  )
  report = report_on(club_with_minimum(0.60), club_night(pairs))
  expect winners(report) == [
    "P1 (group B, score 60): 0.60 from group A",
    "P2 (group B, score 59): 0.60 from group A",
    "P3 (group B, score 58): 0.60 from group A",
    "P5 (group C, score 56): 0.50 from group C",
  ]
  expect block(report, "P5")
    .ends_with("C: place 1, 100% of the full award comes to 0.15, raised to 0.60, capped at 0.50")
}

test "a contest whose row pays no places shows the minimum, and gives it to nobody" {
  report = report_on_five(Club {
    ..club_with_minimum(0.25),
    places: [PlaceRow { from_pairs: 1, percents: [] }],
  })

  expect report.contains("  Places pay: nothing\n  Minimum award: 0.25\n")
  expect winners(report).is_empty()
}

test "swapped partners or a dropped accent make another pair" {
  swapped = with_copy(the_seven(), "Chen & Diaz", "Diaz & Chen")
  expect winners(report_on(sample_club(), swapped)) == [
    "Chen & Diaz (group B, score 62.5): 0.34 from group A",
    "Diaz & Chen (group B, score 62.5): 0.34 from group A",
    "Adams & Baker (group A, score 58.33): 0.10 from group A",
    "Gupta & Haas (group A, score 58.33): 0.10 from group A",
  ]

  unaccented = with_copy(the_seven(), "Khan & López", "Khan & Lopez")
  expect winners(report_on(sample_club(), unaccented)) == [
    "Chen & Diaz (group B, score 62.5): 0.40 from group A",
    "Adams & Baker (group A, score 58.33): 0.24 from group A",
    "Gupta & Haas (group A, score 58.33): 0.24 from group A",
    "Ito & Jones (group C, score 52.08): 0.18 from group B",
  ]
}

test "a section that's spelled the same each time keeps its stray space" {
  session = chen_apart(the_seven(), "Red ", "Red ")
  expect winners(report_on(sample_club(), session)) == [
    "Chen & Diaz (group B, score 62.5): 0.35 from group A (section Red )",
    "Adams & Baker (group A, score 58.33): 0.21 from group A (section Red )",
    "Gupta & Haas (group A, score 58.33): 0.21 from group A (section Red )",
    "Ito & Jones (group C, score 52.08): 0.14 from group B (section Red )",
  ]
}

test "a full award just within the limit is held to the cap in each direction" {
  var club = sample_club()
  club.grades[0].points_per_table = 2_000_000_000
  expect winners(report_on(club, two_winners())) == [
    "Chen & Diaz (group B, score 62.5): 1.50 from group A (NS)",
    "Adams & Baker (group A, score 58.33): 1.50 from group A (NS)",
    "Gupta & Haas (group A, score 58.33): 1.50 from group A (EW)",
  ]
}

test "grades whose names differ only in capitals are two grades" {
  var club = sample_club()
  club.grades.push(Grade { name: "Club", points_per_table: 0.20 })
  expect winners(report_on(club, Session { ..the_seven(), grade: "Club" })) == [
    "Chen & Diaz (group B, score 62.5): 0.70 from group A",
    "Adams & Baker (group A, score 58.33): 0.42 from group A",
    "Gupta & Haas (group A, score 58.33): 0.42 from group A",
    "Ito & Jones (group C, score 52.08): 0.28 from group B",
  ]
  expect report_on(club, the_seven()) == example_report()
}

test "paid places beyond the last pair go to nobody" {
  club = Club {
    ..sample_club(),
    places: [PlaceRow { from_pairs: 3, percents: [100, 70, 50, 35, 20] }],
  }

  pairs = [pair("Ann", 50, 0), pair("Bob", 50, 0), pair("Cy", 50, 0)]
  report = report_on(club, club_night(pairs))
  for name in ["Ann", "Bob", "Cy"] {
    expect block(report, name).lines()[..2] == [
      "{name} (group C, score 50): 0.11 from group A",
      "  A: tied for places 1-3, 220% of the full award shared by 3 comes to 0.11",
    ]
  }
}
