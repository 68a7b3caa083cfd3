fn purse(cap: Points? = none, minimum_award: Points? = none) -> Purse {
  Purse {
    points_per_table: 0.10,
    half_tables: 13,
    deals_percent: 100,
    full_award: 0.65,
    percents: [100, 70, 50],
    rounding: :nearest,
    cap,
    minimum_award,
  }
}

fn Purse.pays(self, place: Size, sharing: Size = 1) -> Points {
  @prize(Standing { ahead: place - 1, sharing }).points
}

test "each place pays its percentage, and those past the table pay nothing" {
  expect [1, 2, 3, 4, 100].map(place => purse().pays(place)) == [0.65, 0.46, 0.33, 0, 0]
}

test "a tie is shared before it's rounded" {
  // Rounding first would give (0.46 + 0.33) / 2, and so 0.40.
  expect purse().prize(Standing { ahead: 1, sharing: 2 })
    == Prize { percent: 120, uncapped: 0.39, points: 0.39 }
}

test "a tie for the last paid place is shared by all who are in it" {
  expect purse().pays(3, sharing: 2) == 0.16
  expect purse().pays(1, sharing: 10) == 0.14
  expect purse().pays(3, sharing: 100) == 0
}

test "a cap applies to each pair's share" {
  expect purse(cap: 0.50).prize(Standing { ahead: 0, sharing: 2 })
    == Prize { percent: 170, uncapped: 0.55, points: 0.50 }
  expect purse(cap: 0.50).pays(2) == 0.46
}

test "only a paid place whose share is below the minimum is raised" {
  prizes =
    [0, 1, 2, 3].map(ahead => purse(minimum_award: 0.46).prize(Standing { ahead, sharing: 1 }))
  expect prizes.map(prize => prize.points) == [0.65, 0.46, 0.46, 0]
  expect prizes.map(prize => prize.raised_from) == [none, none, 0.33, none]
}

test "each pair in a tie that reaches a paid place gets the whole minimum" {
  expect purse(minimum_award: 0.25).prize(Standing { ahead: 2, sharing: 100 })
    == Prize { percent: 50, raised_from: 0, uncapped: 0.25, points: 0.25 }
}

test "a place that's listed at 0% isn't raised" {
  listed = Purse { ..purse(minimum_award: 0.25), percents: [100, 0, 0] }
  expect listed.pays(2, sharing: each(1, 2, 3)) == 0
}

test "a cap holds even if the minimum is above it" {
  expect purse(cap: 0.50, minimum_award: 0.60).prize(Standing { ahead: 1, sharing: 1 })
    == Prize { percent: 70, raised_from: 0.46, uncapped: 0.60, points: 0.50 }
}

// No club can have a cap of 0, but a caller can build such a Purse and ask it for a prize.
test "a purse with a cap of 0 pays nothing, even with a minimum" {
  expect purse(cap: 0).pays(1) == 0
  expect purse(cap: 0, minimum_award: 0.60).pays(1) == 0
}
