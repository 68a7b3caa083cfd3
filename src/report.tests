import ./club { Club, Grade, PlaceRow }
import ./samples { pair, sample_club }
import ./session { Session }

fn report_for(club: Club, deals: Size = 18) -> Text {
  pairs = [
    pair("Low", -1.5, 900),
    pair("Even", 50, 200),
    pair("Top", 61.25, 900),
    pair("Level", 50, 10),
    pair("Last", -2, 200),
  ]
  text(awards.award_session(club, Session { grade: "club", deals, pairs })) catch _ {
    panic("the session is valid")
  }
}

test "the report shows each step, from the highest score down" {
  capped = Club {
    ..sample_club(),
    grades: [Grade { name: "club", points_per_table: 0.125, cap: 0.20 }],
  }

  expect report_for(capped) == """
    Grade: club
    Deals: 18

    Group A: 5 pairs
      Full award: 0.125 a table x 2.5 tables x 80% for the deals = 0.25
      Places pay: 100%, 70%
      Awards are rounded to the nearest hundredth, and capped at 0.20

    Group B: 3 pairs
      Full award: 0.125 a table x 1.5 tables x 80% for the deals = 0.15
      Places pay: 100%
      Awards are rounded to the nearest hundredth, and capped at 0.20

    Group C: 1 pair
      No awards: the group is below the minimum size

    Top (group A, score 61.25): 0.20 from group A
      A: place 1, 100% of the full award comes to 0.25, capped at 0.20

    Even (group B, score 50): 0.09 from group A
      A: tied for places 2-3, 70% of the full award shared by 2 comes to 0.09
      B: tied for places 1-2, 100% of the full award shared by 2 comes to 0.08

    Level (group C, score 50): 0.09 from group A
      A: tied for places 2-3, 70% of the full award shared by 2 comes to 0.09
      B: tied for places 1-2, 100% of the full award shared by 2 comes to 0.08
      C: place 1, but the group gives no awards

    Low (group A, score -1.5): 0.00
      A: place 4, unpaid

    Last (group B, score -2): 0.00
      A: place 5, unpaid
      B: place 3, unpaid

    """
}

test "the report says why a short session gives nothing" {
  expect report_for(sample_club(), deals: 11)
    .contains("Group A: 5 pairs\n  No awards: too few deals were played\n")
}

test "the report describes a group with no cap and no paid places" {
  bare = Club {
    ..sample_club(),
    grades: [Grade { name: "club", points_per_table: 1 }],
    places: [PlaceRow { from_pairs: 1, percents: [] }],
    rounding: :down,
  }

  expect report_for(bare).contains("  Places pay: nothing\n  Awards are rounded down\n")
}

test "a name can't add a line to the report" {
  session = Session { grade: "club", deals: 24, pairs: [pair("Ann\nBob: 9.00", 50, 900)] }
  expect text(awards.award_session(sample_club(), session))
    .contains("\nAnn\u{FFFD}Bob: 9.00 (group A")
}
