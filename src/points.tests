test "the full award grows with the tables and the deals, and isn't rounded" {
  expect full_award(0.10, 12, 100) == 0.6
  expect full_award(0.10, 13, 100) == 0.65
  expect full_award(0.10, 13, 80) == 0.52
  expect full_award(0.0001, 1, 0.01) == 0.000_000_005
}

test "a full award that's too large to hold is none" {
  expect full_award(9_000_000_000, 2, 100) == 9_000_000_000
  expect full_award(9_000_000_000, 3, 100) is none
  expect full_award(900_000_000_000_000, 1 << 40, 90_000_000_000_000_000) is none
}

test "a share is rounded as the club prescribes" {
  // These are 0.324, 0.325 and 0.326.
  fulls: List<ExactPoints> = [0.648, 0.65, 0.652]
  expect fulls.map(full => share(full, 50, 1, :up)) == [0.33, 0.33, 0.33]
  expect fulls.map(full => share(full, 50, 1, :down)) == [0.32, 0.32, 0.32]
  expect fulls.map(full => share(full, 50, 1, :nearest)) == [0.32, 0.33, 0.33]
}

test "a whole number of hundredths isn't moved by rounding" {
  rounding = each(Rounding.all)
  expect share(0.6, 170, 2, rounding) == 0.51
  expect share(0.6, 0, 3, rounding) == 0
}

test "the least fraction of a hundredth is rounded up" {
  expect share(0.000_000_005, 0.01, 1000, :up) == 0.01
}
