// A club's award tables. Their rules are in their types, so a table that breaks one can't be read.

must only panic explicitly

import json { Json }
import ./points { Percent, Points, PointsPerTable, Rounding }

pub data Club {
  groups: Groups,
  minimum_pairs: Count,  // A group gives no awards if fewer pairs than this compete in it.
  grades: Grades,
  deals: DealBands,
  places: PlaceRows,
  rounding: Rounding,
} where places[0].from_pairs <= minimum_pairs, "places needs a row that covers minimum_pairs"

pub Club is Json

pub type Name = Text where not it.is_blank(), "can't be blank"
pub type Count = Int where it >= 1, "must be at least 1"

// A cap of 0 would pay nobody, and is easily written for no cap, since a minimum of 0 is none.
pub type Cap = Points where it > 0, "can't be 0: leave it out for no cap"

// An experience group, for pairs whose players each hold fewer lifetime points than `under`.
pub data Group { name: Name, under: Points? = none, cap: Cap? = none }

pub type Groups = List<Group>
  where it.size >= 1 and it[0].under is none, "must begin with the top group, which has no `under`",
    every i in 1..it.size { it[i].is_below(it[i - 1]) },
    "must each have a lower `under` than the last",
    are_distinct(it.map(group => group.name)), "can't repeat a name"

// A kind of event, such as an ordinary club night or a championship.
pub data Grade {
  name: Name,
  points_per_table: PointsPerTable,
  overall_points_per_table: PointsPerTable? = none,  // Without this, nobody is ranked overall.
  cap: Cap? = none,
  minimum_award: Points? = none,  // What a paid place's share is raised to. 0 is the same as none.
}
  where if minimum_award is some(least) and cap is some(most) { least <= most },
    "minimum_award can't be above cap"

pub type Grades = List<Grade> where are_distinct(it.map(grade => grade.name)), "can't repeat a name"

// A session of `from_deals` or more pays `percent` of the grade's rate, until the next band begins.
pub data DealBand { from_deals: Count, percent: Percent }

pub type DealBands = List<DealBand>
  where it.size >= 1, "can't be empty",
    every i in 1..it.size { it[i - 1].from_deals < it[i].from_deals },
    "must be in rising order of from_deals"

// A group of `from_pairs` or more pays these places, until the next row begins.
pub data PlaceRow { from_pairs: Count, percents: PlacePercents }

pub type PlaceRows = List<PlaceRow>
  where it.size >= 1, "can't be empty",
    every i in 1..it.size { it[i - 1].from_pairs < it[i].from_pairs },
    "must be in rising order of from_pairs"

// What each place pays, from first down, as a percentage of the full award.
pub type PlacePercents = List<PlacePercent>
  where every i in 1..it.size { it[i - 1] >= it[i] },
    "can't pay a place more than the one before it"

pub type PlacePercent = Decimal(2) where 0 <= it <= 100, "must be from 0 to 100"

fn are_distinct(names: [Name]) -> Bool {
  claim result == every j in 0..names.size {
    every i in 0..j { names[i] != names[j] }
  }

  Set.of(names).size == names.size
}

fn Group.is_below(self, higher: Group) -> Bool {
  limit = @under else return false
  higher_limit = higher.under else return true
  limit < higher_limit
}

pub fn Club.grade(self, name: Str) -> Grade? {
  claim if result is some(grade) {
    grade.name == name and @grades.has(grade)
  } else {
    every grade in @grades { grade.name != name }
  }

  @grades.first_where(grade => grade.name == name)
}

// Returns none if the session was too short for any band, and so gives no awards.
pub fn Club.deal_band(self, deals: Int) -> DealBand? {
  claim if result is some(band) { @deals.has(band) and band.from_deals <= deals }
  claim every other in @deals {
    if other.from_deals <= deals { result is some(band) and other.from_deals <= band.from_deals }
  }

  @deals.last_where(band => band.from_deals <= deals)
}

// Returns none if a group of this many pairs is below the minimum size, and so gives no awards.
pub fn Club.place_row(self, pairs: Int) -> PlaceRow? {
  claim (result is none) == (pairs < @minimum_pairs)
  claim if result is some(row) {
    @places.has(row) and row.from_pairs <= pairs and every other in @places {
      if other.from_pairs <= pairs { other.from_pairs <= row.from_pairs }
    }
  }

  if pairs < @minimum_pairs { return none }
  @places.last_where(row => row.from_pairs <= pairs)
}

pub proof fn a_name_stands_for_one_group(club: Club) {
  claim every i, one in club.groups {
    every j, another in club.groups { i == j or one.name != another.name }
  }
}
