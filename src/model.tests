// Compares the library with a slow model, which was written from the spec and calls none of it.
import ./awards
import ./club { Club, DealBand, Grade, Group, PlacePercent, PlaceRow }
import ./points { Points, PointsPerTable, Percent, Rounding }
import ./ranking { Score }
import ./session { Pair, Session }

// These ranges are narrow, so that scores often tie, and values often fall exactly on a limit.
type Few = Int where 0 <= it <= 5
type Cents = Int where 0 <= it <= 150
type Parts = Int where 0 <= it <= 100_00

data Entry { score: Few, first_held: Few, second_held: Few }

// The choices that make up a club and a session. Every one of them is valid.
data Draw {
  entries: [Entry; 16],
  absent: Int where 0 <= it <= 16,
  deals: Few,
  minimum: Few,
  rate: Parts,
  short_percent: Parts,
  small_places: [Parts; 2],
  large_places: [Parts; 6],
  caps: [Cents?; 4],
  rounding: Rounding,
}

fn Draw.cap(self, index: Int) -> Points? { @caps[index].map(cents => Points.units(cents)) }

fn falling(parts: [Parts]) -> List<PlacePercent> {
  parts.sorted().reversed().map(units => PlacePercent.units(units))
}

fn Draw.club(self) -> Club {
  Club {
    groups: [
      Group { name: "A", cap: @cap(0) },
      Group { name: "B", under: 5, cap: @cap(1) },
      Group { name: "C", under: 2, cap: @cap(2) },
    ],
    minimum_pairs: @minimum + 1,
    grades: [Grade { name: "club", points_per_table: PointsPerTable.units(@rate), cap: @cap(3) }],
    deals: [
      DealBand { from_deals: 1, percent: Percent.units(@short_percent) },
      DealBand { from_deals: 3, percent: 125 },
    ],
    places: [
      PlaceRow { from_pairs: 1, percents: falling(@small_places) },
      PlaceRow { from_pairs: 7, percents: falling(@large_places) },
    ],
    rounding: @rounding,
  }
}

fn Draw.session(self) -> Session {
  pairs = List.filled_by(16 - @absent, index => {
    entry = @entries[index]
    experience = [Points(entry.first_held), Points(entry.second_held)]
    Pair { name: "pair {index}", score: Score(entry.score - 2), experience }
  })

  Session { grade: "club", deals: @deals, pairs }
}

// Returns a pair's place in a group and its hundredths of a point, or none if it isn't in it.
fn model(draw: Draw, group: Int, entry: Entry) -> (Int, Int)? {
  limit = [1000, 5, 2][group]
  if entry.first_held >= limit or entry.second_held >= limit { return none }

  field = draw.entries[..16 - draw.absent]
    .filter(other => other.first_held < limit and other.second_held < limit)
    .sorted_by(other => -other.score)
  table = (if field.size >= 7 { draw.large_places[..] } else { draw.small_places[..] }).sorted_by(
    parts => -parts
  )

  var places = List<Int>(), pooled = 0
  for index, other in field {
    if other.score != entry.score { continue }
    places.push(index + 1)
    if index < table.size { pooled += table[index] }
  }

  if field.size <= draw.minimum or draw.deals == 0 { return (places[0], 0) }

  // The award is the fraction top / bottom, in hundredths of a point.
  deals_parts = if draw.deals >= 3 { 125_00 } else { draw.short_percent }
  top = i128(100) * draw.rate * field.size * deals_parts * pooled
  bottom = i128(10_000) * 2 * 100_00 * 100_00 * places.size
  goes_up = match draw.rounding {
    :up => top % bottom > 0
    :down => false
    :nearest => top % bottom * 2 >= bottom
  }

  var cents = Int(top / bottom) + Int(goes_up)
  for cap in [draw.caps[group], draw.caps[3]] {
    if cap is some(most) and cents > most { cents = most }
  }

  (places[0], cents)
}

test "every place and award matches the model" (draw: Draw) {
  results = awards.award_session(draw.club(), draw.session())
  expect results.awards.map(award => award.pair) == draw.session().pairs

  for index, award in results.awards {
    expected = [0, 1, 2].filter_map(group => model(draw, group, draw.entries[index]))
    expect award.placings.map(placing => (Int(placing.place), placing.points().units)) == expected
    expect award.points.units == expected.map(((_, cents)) => cents).max()
  }
}

test "the order in which pairs are entered makes no difference" (draw: Draw) {
  backward = Session { ..draw.session(), pairs: draw.session().pairs.reversed() }
  expect awards.award_session(draw.club(), backward).awards.reversed()
    == awards.award_session(draw.club(), draw.session()).awards
}
