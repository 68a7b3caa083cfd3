// The report's wording and layout. The rules of the awards are tested by subject in tests/.
import ./bridge_awards { Club, Grade, Group, PlaceRow, Session }
import ./tests/outcomes { report_on }
import ./tests/samples { club_night, club_with_overall, pair, sample_club, the_five }

test "the report shows each step, from the highest score down" {
  capped = Club {
    ..sample_club(),
    grades: [Grade { name: "club", points_per_table: 0.125, cap: 0.20 }],
  }

  expect report_on(capped, the_five()) == """
    Grade: club
    Deals: 18

    Group A: 5 pairs
      Full award: 0.125 a table x 2.5 tables x 80% for the deals = 0.25
      Places pay: 100%, 70%
      Awards are rounded to the nearest hundredth, and capped at 0.20

    Group B: 3 pairs
      Full award: 0.125 a table x 1.5 tables x 80% for the deals = 0.15
      Places pay: 100%
      Awards are rounded to the nearest hundredth, and capped at 0.20

    Group C: 1 pair
      No awards: the group is below the minimum size

    Top (group A, score 61.25): 0.20 from group A
      A: place 1, 100% of the full award comes to 0.25, capped at 0.20

    Even (group B, score 50): 0.09 from group A
      A: tied for places 2-3, 70% of the full award shared by 2 comes to 0.09
      B: tied for places 1-2, 100% of the full award shared by 2 comes to 0.08

    Level (group C, score 50): 0.09 from group A
      A: tied for places 2-3, 70% of the full award shared by 2 comes to 0.09
      B: tied for places 1-2, 100% of the full award shared by 2 comes to 0.08
      C: place 1, but the group gives no awards

    Low (group A, score -1.5): 0.00
      A: place 4, unpaid

    Last (group B, score -2): 0.00
      A: place 5, unpaid
      B: place 3, unpaid

    """
}

test "the report says why a short session gives nothing" {
  expect report_on(sample_club(), the_five(deals: 11))
    .contains("Group A: 5 pairs\n  No awards: too few deals were played\n")
}

test "the report describes a group with no cap and no paid places" {
  bare = Club {
    ..sample_club(),
    grades: [Grade { name: "club", points_per_table: 1 }],
    places: [PlaceRow { from_pairs: 1, percents: [] }],
    rounding: :down,
  }

  expect report_on(bare, the_five()).contains("  Places pay: nothing\n  Awards are rounded down\n")
}

test "a name can't add a line to the report" {
  session = club_night([pair("Ann\nBob: 9.00", 50, 900)])
  expect report_on(sample_club(), session).contains("\nAnn\u{FFFD}Bob: 9.00 (group A")
}

// Returns a report in which the only grade, group, section and pair all have this name.
fn report_naming(name: Str) -> Text {
  club = Club {
    ..sample_club(),
    groups: [Group { name }],
    grades: [Grade { name, points_per_table: 1 }],
    minimum_pairs: 1,
    places: [PlaceRow { from_pairs: 1, percents: [100] }],
  }

  report_on(club, Session { grade: name, deals: 24, pairs: [pair(name, 50, 0, section: name)] })
}

test "a control character in any kind of name is replaced" {
  control = each("\n", "\r", "\t", "\u{1B}", "\u{7F}", "\u{85}", "\u{9B}", "\u{2028}", "\u{202E}")
  expect report_naming("x{control}y") == report_naming("x#y").replace("#", "\u{FFFD}")
}

test "the report names the club's rounding" {
  (rounding, words): (Rounding, Str) =
    each((:up, "up"), (:down, "down"), (:nearest, "to the nearest hundredth"))
  expect report_on(Club { ..sample_club(), rounding }, the_five())
    .contains("\n  Awards are rounded {words}, and capped at 1.50\n")
}

test "a large field is counted in the same way, whether it's odd or even" {
  (size, tables): (Size, Str) = each((2000, "1000"), (2001, "1000.5"))
  pairs = List.filled_by(size, index => pair("pair {index}", 50, 900))
  report = report_on(sample_club(), club_night(pairs))
  expect report.lines()[3] == "Group A: {size} pairs"
  expect report.lines()[4].starts_with("  Full award: 0.1 a table x {tables} tables x ")
}

test "a group's working doesn't depend on the percentage that's beside it in the results" {
  pairs = [pair("x", 60, 900), pair("y", 50, 900), pair("z", 40, 900)]
  results = bridge_awards.award_session(sample_club(), Session { grade: "club", deals: 18, pairs })
  expect text(Results { ..results, deals_percent: none })
    .contains("  Full award: 0.1 a table x 1.5 tables x 80% for the deals = 0.12\n")
}

test "a session with no pairs has one empty field, and any overall" {
  (club, labels): (Club, List<Str>) =
    each((sample_club(), [""]), (club_with_overall(0.10), ["", " (overall)"]))
  empty = labels.flat_map(label => ["A", "B", "C"].map(group => {
    "\nGroup {group}{label}: 0 pairs\n  No awards: the group is below the minimum size\n"
  }))

  expect report_on(club, club_night([])) == "Grade: club\nDeals: 24\n" + empty.join("")
}
