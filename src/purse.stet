// What a group pays for each place, with ties shared, and the minimum and the cap applied.

must only panic explicitly

import ./club { PlacePercents }
import ./points { ExactPoints, Percent, Points, PointsPerTable, Rounding }
import ./scores { Standing }

pub data Purse {
  points_per_table: PointsPerTable,
  half_tables: Size,       // The pairs that are `seated`, each of which makes half a table.
  deals_percent: Percent,  // What the full award was scaled by, for the deals played.
  full_award: ExactPoints,
  percents: PlacePercents,
  rounding: Rounding,
  // The lower of the grade's cap and the group's. This isn't a `Cap`, since a caller may build a
  // purse of its own, with a cap of 0.
  cap: Points?,
  minimum_award: Points? = none,  // This is none if the grade has none, or the full award is 0.
}

// What each pair receives for a place, or for a tie.
pub data Prize {
  percent: Percent,  // The total for all the places that the tie occupies.
  uncapped: Points,  // The rounded share, or the minimum award if the share was raised to that.
  points: Points,
  raised_from: Points? = none,  // The rounded share, if it was raised.
}

pub fn Purse.prize(self, standing: Standing) -> Prize {
  require standing.sharing >= 1
  claim result.is_for(self, standing.ahead, standing.sharing)

  // A tie may reach past the last place that's paid. All of its pairs still share what's there.
  start = min(standing.ahead, @percents.size)
  end = min(standing.ahead + standing.sharing, @percents.size)
  percent = Percent.units(@percents[start..end].sum(place => place.units))
  proof places_add_up(self, standing.ahead, standing.ahead + standing.sharing)
  share = points.share(@full_award, percent, standing.sharing, @rounding)
  uncapped = if percent > 0 and @minimum_award is some(least) { max(share, least) } else { share }

  // The cap comes last, so that it holds even if the minimum is above it.
  Prize {
    percent,
    uncapped,
    points: if @cap is some(cap) { min(uncapped, cap) } else { uncapped },
    raised_from: if share < uncapped { share } else { none },
  }
}

// Whether each step of the working is right, for `sharing` tied pairs with `ahead` above them.
pub spec fn Prize.is_for(self, purse: Purse, ahead: Int, sharing: Int) -> Bool {
  share = points.rounded_share(purse.full_award.units, @percent.units, sharing, purse.rounding)
  least = purse.least_for(@percent.units)
  @percent.units == purse.pooled_percent(ahead, sharing)
    and @uncapped.units == max(share, least)
    and (if share < least { @raised_from?.units == share } else { @raised_from is none })
    and @points.units == purse.due(ahead, sharing)
}

// The hundredths of a point that each of `sharing` tied pairs is due, with `ahead` pairs above
// them.
pub spec fn Purse.due(self, ahead: Int, sharing: Int) -> Int {
  percent = @pooled_percent(ahead, sharing)
  share = points.rounded_share(@full_award.units, percent, sharing, @rounding)
  raised = max(share, @least_for(percent))
  if @cap is some(cap) { min(raised, cap.units) } else { raised }
}

// The hundredths that a share is raised to, if its places pay `percent` units between them.
spec fn Purse.least_for(self, percent: Int) -> Int {
  if percent > 0 and @minimum_award is some(least) { least.units } else { 0 }
}

// The total percentage, in units, for all the places that a tie occupies.
pub spec fn Purse.pooled_percent(self, ahead: Int, sharing: Int) -> Int {
  range_list(ahead, ahead + sharing).sum(index => @percent_at(index))
}

// The percentage, in units, for the place that has `index` places above it.
spec fn Purse.percent_at(self, index: Int) -> Int {
  if 0 <= index < @percents.size { @percents[index].units } else { 0 }
}

proof fn places_add_up(purse: Purse, from: Int, to: Int) {
  require 0 <= from <= to

  spec paid = purse.percents.size
  claim range_list(from, to).sum(index => purse.percent_at(index))
    == purse.percents[min(from, paid)..min(to, paid)].sum(place => place.units)

  decreases to - from

  if from < to { places_add_up(purse, from, to - 1) }
}

// No place pays more than the one before it, so if any of a tie's places is paid, its first is.
pub proof fn a_tie_is_paid_if_its_first_place_is(purse: Purse, ahead: Size, sharing: Size) {
  require sharing >= 1
  claim if ahead < purse.percents.size and purse.percents[ahead] > 0 {
    purse.pooled_percent(ahead, sharing) > 0
  } else {
    purse.pooled_percent(ahead, sharing) == 0
      and every index in ahead..purse.percents.size { purse.percents[index] == 0 }
  }
}

// However the ties fall, a higher place is never due less than a lower one.
pub proof fn higher_is_due_no_less(purse: Purse, high: Standing, low: Standing) {
  require high.sharing >= 1, low.sharing >= 1, high.ahead + high.sharing <= low.ahead
  claim purse.due(high.ahead, high.sharing) >= purse.due(low.ahead, low.sharing)

  spec middle = purse.percent_at(low.ahead)
  spec high_places = range_list(high.ahead, high.ahead + high.sharing)
  spec low_places = range_list(low.ahead, low.ahead + low.sharing)

  // Each higher place pays at least the first of the lower ones, and each lower one at most that.
  prove every index in high_places { middle <= purse.percent_at(index) <= 100_00 }
  prove every index in low_places { 0 <= purse.percent_at(index) <= middle }
  points.rounding_keeps_order(
    purse.full_award.units,
    purse.rounding,
    middle,
    high_places.sum(index => purse.percent_at(index)),
    high.sharing,
    low_places.sum(index => purse.percent_at(index)),
    low.sharing,
  )
}
