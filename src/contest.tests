import ../tests/samples { pair, sample_club }
import ./session { FieldId }

const only_field: Scope = :field(FieldId {})

// Two pairs each from groups A, B and C.
fn six_pairs(deals: Size = 24) -> Session {
  Session {
    grade: "club",
    deals,
    pairs: [
      pair("a1", 60, 900),
      pair("a2", 45, 900),
      pair("b1", 55, 200),
      pair("b2", 40, 200),
      pair("c1", 55, 10),
      pair("c2", 45, 10),
    ],
  }
}

fn contest_in(group: Size, session: Session) -> Contest {
  club = sample_club()
  Contest(club, club.grades[0], club.groups[group], only_field, session)
}

test "a group is scaled by its own tables, and includes the pairs from below" {
  expect contest_in(0, six_pairs()).placing(60).points() == 0.30
  expect contest_in(1, six_pairs()).placing(55) == Placing {
    group: "B",
    scope: only_field,
    place: 1,
    sharing: 2,
    prize: Prize { percent: 170, uncapped: 0.17, points: 0.17 },
  }
}

test "a group below the minimum size is ranked, but gives no awards" {
  novices = contest_in(2, six_pairs())
  expect novices.payout is :too_few_pairs
  expect novices.placing(55)
    == Placing { group: "C", scope: only_field, place: 1, sharing: 1, prize: none }
}

test "a short session pays less, and one that's too short pays nothing" {
  expect contest_in(0, six_pairs(deals: 18)).placing(60).points() == 0.24
  expect contest_in(0, six_pairs(deals: 11)).payout is :too_few_deals
}

test "the lower of the grade's cap and the group's applies" {
  (grade_cap, group_cap, expected): (Cap?, Cap?, Points) = each(
    (none, none, 0.30),
    (0.20, none, 0.20),
    (none, 0.20, 0.20),
    (0.20, 0.10, 0.10),
    (0.10, 0.20, 0.10),
  )
  grade = Grade { name: "club", points_per_table: 0.10, cap: grade_cap }
  group = Group { name: "A", cap: group_cap }
  expect Contest(sample_club(), grade, group, only_field, six_pairs()).placing(60).points()
    == expected
}

test "an award that's too large to work out is refused" {
  grade = Grade { name: "club", points_per_table: 9_000_000_000 }
  expect Contest(
    sample_club(),
    grade,
    Group { name: "A" },
    only_field,
    six_pairs(),
  ) fails TooLarge { group: "A", scope: only_field }
}

test "only a group that gives awards is refused, and only above the limit" {
  // Six pairs make three tables, so these come to 9,223,372,036.8546 and 9,223,372,036.8549.
  largest = Grade { name: "club", points_per_table: 3_074_457_345.6182 }
  too_large = Grade { name: "club", points_per_table: 3_074_457_345.6183 }
  club = sample_club()
  [open, _, novices] = club.groups else panic("the example has three groups")

  expect Contest(club, largest, open, only_field, six_pairs()).placing(60).points()
    == 9_223_372_036.85
  expect Contest(club, too_large, open, only_field, six_pairs()) fails TooLarge {
    group: "A",
    scope: only_field,
  }

  expect Contest(club, too_large, open, only_field, six_pairs(deals: 11)).payout is :too_few_deals
  expect Contest(
    club,
    Grade { ..largest, points_per_table: 900_000_000_000 },
    novices,
    only_field,
    six_pairs(),
  ).payout is :too_few_pairs
}
