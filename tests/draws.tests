// Makes up clubs and sessions for the generated tests. Every one of them can be awarded.
import random { Rng }
import ../src/club { Cap, Club, DealBand, Grade, Group, Name, PlacePercent, PlaceRow }
import ../src/points { Percent, Points, PointsPerTable, Rounding }
import ../src/scores { Score }
import ../src/session { Direction, Pair, Session }

pub const most_pairs = 120

pub data Draw { seed: Int, pairs: Int where 0 <= it <= most_pairs, is_divided: Bool }

pub fn one_of_each_size() -> List<Draw> {
  [false, true].flat_map(is_divided => {
    List.filled_by(most_pairs + 1, pairs => Draw { seed: 0, pairs, is_divided })
  })
}

pub fn Draw.inputs(self) -> (Club, Session) { inputs_for(@seed, @pairs, @is_divided) }

// This can also make a session that's too large to try in every generated test.
pub fn inputs_for(seed: Int, pairs: Size, is_divided: Bool = false) -> (Club, Session) {
  // Generated seeds are often small, so each number of pairs has clubs of its own.
  var rng = random.new(i128(seed) * (most_pairs + 1) + pairs)
  club = draw_club(edit rng)
  var session = draw_session(edit rng, club, pairs)
  if is_divided { divide(edit rng, edit session.pairs) }
  (club, session)
}

fn draw_club(edit rng: Rng) -> Club {
  limits = rising(edit rng, 0, 6, one_of(edit rng, [2, 500_00]))[1..].reversed()
  var groups: List<Group> = [Group { name: "Open", cap: draw_cap(edit rng) }]
  for limit in limits {
    groups.push(Group { name: "U{limit}", under: Points.units(limit), cap: draw_cap(edit rng) })
  }

  grades = List.filled_by(rng.between(1, 4), index => draw_grade(edit rng, "grade {index}"))
  deals = rising(edit rng, rng.between(1, 12), 4, 15)
    .map(from_deals => DealBand { from_deals, percent: Percent.units(amount(edit rng, 200_00)) })
  minimum_pairs = rng.between(1, one_of(edit rng, [3, 6, 30]))
  places = rising(edit rng, rng.between(1, minimum_pairs), 6, one_of(edit rng, [6, 40]))
    .map(from_pairs => PlaceRow { from_pairs, percents: draw_percents(edit rng) })
  Club { groups, minimum_pairs, grades, deals, places, rounding: one_of(edit rng, Rounding.all) }
}

fn draw_grade(edit rng: Rng, name: Name) -> Grade {
  points_per_table = draw_rate(edit rng)
  overall_points_per_table = if rng.chance(0.5) { draw_rate(edit rng) } else { none }
  cap = draw_cap(edit rng)
  minimum_award = draw_minimum(edit rng).map(least => min(least, cap else least))
  Grade { name, points_per_table, overall_points_per_table, cap, minimum_award }
}

fn draw_rate(edit rng: Rng) -> PointsPerTable {
  PointsPerTable.units(amount(edit rng, one_of(edit rng, [100, 1_0000, 5000_0000])))
}

fn draw_percents(edit rng: Rng) -> List<PlacePercent> {
  paid = rng.between(0, one_of(edit rng, [6, 30]))
  List.filled_by(paid, _ => PlacePercent.units(amount(edit rng, 100_00))).sorted().reversed()
}

fn draw_cap(edit rng: Rng) -> Cap? {
  if rng.chance(0.6) { return none }
  Points.units(max(amount(edit rng, one_of(edit rng, [1_50, 2000_00])), 1))
}

fn draw_minimum(edit rng: Rng) -> Points? {
  if rng.chance(0.4) { return none }
  Points.units(amount(edit rng, one_of(edit rng, [10, 1_50, 2000_00])))
}

// Scores often tie, and the deals and the experience are often on a limit or next to one.
fn draw_session(edit rng: Rng, club: Club, size: Size) -> Session {
  spread = one_of(edit rng, [0, 3, size, 1_000_000])
  score_step = one_of(edit rng, [1, 2500, 10_0000])
  limits = club.groups.map(group => group.under?.units else 3000_00)
  pairs = List.filled_by(size, index => Pair {
    name: "pair {rng.below(100)}.{index}",
    score: Score.units(rng.between(-spread, spread) * score_step),
    experience: [Points.units(near(edit rng, limits)), Points.units(near(edit rng, limits))],
  })

  grade = club.grades[rng.below(club.grades.size)].name
  Session {
    grade,
    deals: near(edit rng, club.deals.map(band => Int(band.from_deals)) + [100]),
    pairs,
  }
}

// Scatters the pairs among sections, and gives some of those directions, which may be far from
// even.
fn divide(edit rng: Rng, edit pairs: [Pair]) {
  sections = one_of(edit rng, [1, 1, 2, 3, 12])
  is_named = sections > 1 or rng.chance(0.5)
  for section, members in List.filled_by(pairs.size, at => at).group_by(_ => rng.below(sections)) {
    has_directions = members.size >= 2 and rng.chance(0.7)
    var directions = copy Direction.all[..]
    while directions.size < members.size { directions.push(one_of(edit rng, Direction.all)) }
    rng.shuffle(edit directions)
    for seat, at in members {
      if is_named { pairs[at].section = "S{section}" }
      if has_directions { pairs[at].direction = directions[seat] }
    }
  }
}

// From one to `most` numbers, which start at `first` and rise by up to `step` at a time.
fn rising(edit rng: Rng, first: Int, most: Int, step: Int) -> List<Int> {
  var numbers: List<Int> = [first]
  for index in 1..rng.between(1, most) { numbers.push(numbers[index - 1] + rng.between(1, step)) }
  numbers
}

// A number from 0 to `most`, which is often a round one.
fn amount(edit rng: Rng, most: Int) -> Int {
  if rng.chance(0.5) { most / 10 * rng.between(0, 10) } else { rng.between(0, most) }
}

// A number that's within one of a limit, or else anywhere below it.
fn near(edit rng: Rng, limits: [Int]) -> Int {
  limit = one_of(edit rng, limits)
  if rng.chance(0.7) { limit + rng.between(-1, 1) } else { rng.between(0, limit) }
}

fn one_of<T: Copy>(edit rng: Rng, choices: [T]) -> T { choices[rng.below(choices.size)] }
