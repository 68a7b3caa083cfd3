fn purse(cap: Points? = none) -> Purse {
  Purse {
    points_per_table: 0.10,
    half_tables: 13,
    deals_percent: 100,
    full_award: 0.65,
    percents: [100, 70, 50],
    rounding: :nearest,
    cap,
  }
}

fn Purse.pays(self, place: Size, sharing: Size = 1) -> Points {
  @prize(Standing { ahead: place - 1, sharing }).points
}

test "each place pays its percentage, and those past the table pay nothing" {
  expect [1, 2, 3, 4, 100].map(place => purse().pays(place)) == [0.65, 0.46, 0.33, 0, 0]
}

test "a tie is shared before it's rounded" {
  // Rounding first would give (0.46 + 0.33) / 2, and so 0.40.
  expect purse().prize(Standing { ahead: 1, sharing: 2 })
    == Prize { percent: 120, uncapped: 0.39, points: 0.39 }
}

test "a tie for the last paid place is shared by all who are in it" {
  expect purse().pays(3, sharing: 2) == 0.16
  expect purse().pays(1, sharing: 10) == 0.14
  expect purse().pays(3, sharing: 100) == 0
}

test "a cap applies to each pair's share" {
  expect purse(cap: 0.50).prize(Standing { ahead: 0, sharing: 2 })
    == Prize { percent: 170, uncapped: 0.55, points: 0.50 }
  expect purse(cap: 0.50).pays(2) == 0.46
  expect purse(cap: 0).pays(1) == 0
}
