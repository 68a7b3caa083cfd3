// Groups, places, ties and deals, which every session has. Each other subject has a file in tests/.
import ./tests/outcomes { block, paid, report_on, results_for }
import ./tests/samples { club_night, pair, sample_club }

// Group A has four tables, and pays 0.40, 0.28 and 0.20. B and C are the same two tables, and pay
// 0.20 and 0.14.
fn eight_pairs(scores: [Score; 8]) -> Results {
  results_for(List.filled_by(8, i => pair("pair {i}", scores[i], if i < 4 { 900 } else { 10 })))
}

test "a pair that places in several groups receives only its largest award" {
  results = eight_pairs([70, 40, 41, 42, 60, 43, 30, 31])
  expect paid(results) == [0.40, 0, 0, 0, 0.28, 0.20, 0, 0]
  expect results.awards[4].placings.map(placing => placing.points()) == [0.28, 0.20, 0.20]
  expect results.awards[4].won_in == "A"
  expect results.awards[1].won_in is none
}

test "of groups that pay a pair the same, the highest is named" {
  expect eight_pairs([70, 65, 60, 55, 50, 45, 40, 35]).awards[4].won_in == "B"
}

test "an expert pair and a novice pair tie in the top group, and the novices win more in theirs" {
  results = eight_pairs([70, 65, 60, 30, 60, 45, 40, 35])
  expect results.awards[2].placings[0] == results.awards[4].placings[0]
  expect paid(results) == [0.40, 0.28, 0.10, 0, 0.20, 0.14, 0, 0]
}

test "the pairs of a group that's too small still compete above it" {
  results =
    results_for([pair("a1", 50, 900), pair("a2", 40, 900), pair("c1", 60, 10), pair("c2", 45, 10)])
  expect paid(results) == [0.14, 0, 0.20, 0]
}

test "paid places beyond the last pair go to nobody" {
  club = Club {
    ..sample_club(),
    places: [PlaceRow { from_pairs: 3, percents: [100, 70, 50, 35, 20] }],
  }

  pairs = [pair("Ann", 50, 0), pair("Bob", 50, 0), pair("Cy", 50, 0)]
  report = report_on(club, club_night(pairs))
  for name in ["Ann", "Bob", "Cy"] {
    expect block(report, name).lines()[..2] == [
      "{name} (group C, score 50): 0.11 from group A",
      "  A: tied for places 1-3, 220% of the full award shared by 3 comes to 0.11",
    ]
  }
}

test "the results give the deals that were played, and their band's percentage" {
  (deals, percent): (Deals, Percent?) = each((0, none), (11, none), (17, 60), (24, 100), (33, 100))
  results = award_session(sample_club(), Session { grade: "club", deals, pairs: [] })
  expect (results.deals, results.deals_percent) == (deals, percent)
}

test "a session with no pairs has no awards" { expect results_for([]).awards.is_empty() }
