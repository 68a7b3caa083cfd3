// The arithmetic of an award, which is exact until it's rounded once, to hundredths of a point.

must only panic explicitly

pub type Points = Decimal(2) where it >= 0, "can't be negative"
pub type PointsPerTable = Decimal(4) where it >= 0, "can't be negative"
pub type Percent = Decimal(2) where it >= 0, "can't be negative"

// Nine places hold any product of a rate (four), a number of tables (one) and a percentage (four).
pub type ExactPoints = Decimal(9) where it >= 0

// With `nearest`, exactly half a hundredth goes up.
pub type Rounding = up | down | nearest

// Returns what a place that pays 100% is worth, or none if that's more than an ExactPoints holds.
pub fn full_award(per_table: PointsPerTable, seated: Size, deals_percent: Percent) -> ExactPoints? {
  spec exact = exact_full_award(per_table.units, seated, deals_percent.units)
  claim if result is some(award) { award.units == exact } else { exact > largest_full_award }

  // Two pairs make a table, so each is five tenths of one.
  tenths_of_tables = seated * 5
  product = i128(per_table.units) * tenths_of_tables
  units = try product.checked_mul(deals_percent.units)
  ExactPoints.units(try Int.of(units))
}

// Returns each pair's part, when `sharing` pairs divide `percent` of the full award between them.
pub fn share(full: ExactPoints, percent: Percent, sharing: Size, rounding: Rounding) -> Points {
  require sharing >= 1, percent.units <= sharing * 100_00
  claim result.units == rounded_share(full.units, percent.units, sharing, rounding)

  // This product has 13 decimal places, and a hundredth has two, so 11 are rounded away.
  total = i128(full.units) * percent.units
  divisor = i128(sharing) * 100_000_000_000
  mode: Round = match rounding {
    :up => :ceiling
    :down => :floor
    :nearest => :half_up
  }

  hundredths = total.div_round(divisor, mode) else never
  Points.units(Int(hundredths))
}

// What follows is only for claims. It shares no number with the code above, so that one slip can't
// change both.

const one_point = 1_000_000_000  // In the units of an ExactPoints.
const hundred_percent = 100_00   // 100%, in the units of a Percent.

// A hundredth of a point, in the units of a full award times a percentage.
const hundredth = one_point * hundred_percent / 100

// The most that an ExactPoints holds, in its units, which is about 9.2 billion points.
pub const largest_full_award = 9_223_372_036_854_775_807

// What `full_award` should return, with each Decimal given as its units. The tables are counted in
// tenths, which gives the product the nine places of an ExactPoints.
pub spec fn exact_full_award(per_table: Int, seated: Int, deals_percent: Int) -> Int {
  tenths_of_a_table_per_pair = 5
  per_table * (seated * tenths_of_a_table_per_pair) * deals_percent
}

// What `share` should return, with each Decimal given as its units.
pub spec fn rounded_share(full: Int, percent: Int, sharing: Int, rounding: Rounding) -> Int {
  if sharing < 1 { 0 } else { rounded(full * percent, sharing * hundredth, rounding) }
}

spec fn rounded(numerator: Int, divisor: Int, rounding: Rounding) -> Int {
  if divisor < 1 { return 0 }
  match rounding {
    :up => (numerator + divisor - 1) / divisor
    :down => numerator / divisor
    :nearest => (2 * numerator + divisor) / (2 * divisor)
  }
}

// Rounding moves a share by less than a hundredth, and only in the way that the club chose. So tied
// pairs can't together gain or lose more than that each.
pub proof fn rounding_stays_close(full: Int, percent: Int, sharing: Int, rounding: Rounding) {
  require full >= 0, percent >= 0, sharing >= 1

  spec hundredth_each = sharing * hundredth
  spec gain = rounded_share(full, percent, sharing, rounding) * hundredth_each - full * percent
  claim match rounding {
    :up => 0 <= gain < hundredth_each
    :down => -hundredth_each < gain <= 0
    :nearest => -hundredth_each < 2 * gain <= hundredth_each
  }
}

// If one tie's places average at least `middle` and another's at most that, rounding can't put the
// second ahead.
pub proof fn rounding_keeps_order(
  full: Int,
  rounding: Rounding,
  middle: Int,
  high: Int,
  high_sharing: Int,
  low: Int,
  low_sharing: Int,
) {
  require full >= 0, high_sharing >= 1, low_sharing >= 1
  require high >= middle * high_sharing, 0 <= low <= middle * low_sharing
  claim rounded_share(full, high, high_sharing, rounding)
    >= rounded_share(full, low, low_sharing, rounding)

  compare_with_one_place(full * high, high_sharing, full * middle, rounding)
  compare_with_one_place(full * low, low_sharing, full * middle, rounding)
}

// Compares a share of `total` with an amount that one pair has to itself.
proof fn compare_with_one_place(total: Int, sharing: Int, alone: Int, rounding: Rounding) {
  require total >= 0, sharing >= 1, alone >= 0

  spec shared = rounded(total, sharing * hundredth, rounding)
  spec single = rounded(alone, hundredth, rounding)
  claim if total >= alone * sharing { shared >= single }
  claim if total <= alone * sharing { shared <= single }

  // The amounts at which rounding changes its answer keep their order when they're scaled.
  spec boundary = single * hundredth
  scaling_keeps_order(shared, single, sharing)
  scaling_keeps_order(alone, boundary, sharing)  // Where `down` begins, and `up` ends.
  scaling_keeps_order(alone, boundary + hundredth, sharing)  // Where `down` ends.
  scaling_keeps_order(alone, boundary - hundredth, sharing)  // Where `up` begins.
  scaling_keeps_order(alone, boundary + hundredth / 2, sharing)  // Where `nearest` ends.
}
