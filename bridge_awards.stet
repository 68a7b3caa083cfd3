// The library's entry point, which turns a session's results into ranking points.

pub module

part promises

must only panic explicitly

import ./src/club
import ./src/contest
import ./src/fields
import ./src/points
import ./src/purse
import ./src/ranking
import ./src/scope
import ./src/session

// What a caller gives.
pub type Club = club.Club
pub type Name = club.Name
pub type Count = club.Count
pub type Group = club.Group
pub type Groups = club.Groups
pub type Grade = club.Grade
pub type Grades = club.Grades
pub type DealBand = club.DealBand
pub type DealBands = club.DealBands
pub type PlaceRow = club.PlaceRow
pub type PlaceRows = club.PlaceRows
pub type PlacePercent = club.PlacePercent
pub type PlacePercents = club.PlacePercents
pub type Session = session.Session
pub type Pair = session.Pair
pub type Direction = session.Direction
pub type Deals = session.Deals
pub type Score = ranking.Score
pub type Points = points.Points
pub type PointsPerTable = points.PointsPerTable
pub type Percent = points.Percent
pub type Rounding = points.Rounding

// The working that comes back, and the failure of an award that's too large.
pub type Contest = contest.Contest
pub type Scope = scope.Scope
pub type FieldId = session.FieldId
pub type Payout = contest.Payout
pub type Placing = contest.Placing
pub type TooLarge = contest.TooLarge
pub type Purse = purse.Purse
pub type Prize = purse.Prize
pub type Field = ranking.Field
pub type Standing = ranking.Standing
pub type ExactPoints = points.ExactPoints

pub data Results {
  grade: Grade,
  deals: Deals,
  deals_percent: Percent?,  // This is none if the session was too short to give awards.
  contests: List<Contest>,  // Each field's groups from the top down, and then any overall.
  awards: List<Award>,      // One for each pair, in the order that they were given.
}

pub data Award {
  pair: Pair,
  points: Points,
  won_in: Name?,      // The highest group that paid this much, or none if the pair has no points.
  won_scope: Scope?,  // Where that group paid it. This is overall only if the field paid less.
  placings: Placings,
}

// A pair's placing in each group, from the top down to its own. A group's overall placing, if
// there is one, follows that in the pair's field.
pub type Placings = List<Placing> where it.size >= 1

pub type Refusal =
  | unknown_grade(Text)
  | repeated_pair(Name)
  | missing_section(Name)  // This pair has no section, though others have.
  | missing_direction(Name)  // This pair has no direction, though others in its section have.
  | empty_direction(section: Name?, direction: Direction)  // The whole section sits the other way.

pub fn award_session(club: Club, session: Session) -> Results fails Refusal | TooLarge {
  claim never panics
  claim terminates
  claim if succeeds { result.is_for(club, session) }
  claim succeeds
    == (club.grade(session.grade) is some(grade)
      and repeated_name(session.pairs) is none
      and every group in club.groups {
        every scope: Scope { not contest.is_too_large(club, grade, group, scope, session) }
      })

  // The reason that's given for a refusal is true.
  claim if fails Refusal(:unknown_grade(name)) {
    name == session.grade and club.grade(name) is none
  }

  claim if fails Refusal(:repeated_pair(name)) {
    session.pairs.count(pair => pair.name == name) >= 2
  }

  claim if fails TooLarge(refusal) {
    club.grade(session.grade) is some(grade) and any group in club.groups {
      group.name == refusal.group
        and contest.is_too_large(club, grade, group, refusal.scope, session)
    }
  }

  grade = club.grade(session.grade) else fail :unknown_grade(session.grade)
  if repeated_name(session.pairs) is some(name) { fail :repeated_pair(name) }
  if fields.missing_section(session.pairs) is some(name) { fail :missing_section(name) }
  if fields.missing_direction(session.pairs) is some(name) { fail :missing_direction(name) }
  if fields.empty_direction(session.pairs) is some((section, direction)) {
    fail :empty_direction(section, direction)
  }

  by_field = contests_by_field(club, grade, session)
  overall = hold_contests(club, grade, :overall, session)
  awards = session.pairs.map(pair => {
    award_pair(pair, by_field[pair.field()][..pair.own_group(club) + 1], overall)
  })

  contests = by_field.values().flat_map(in_field => in_field) + overall
  deals_percent = club.deal_band(session.deals)?.percent
  Results { grade, deals: session.deals, deals_percent, contests, awards }
}

fn contests_by_field(club: Club, grade: Grade, session: Session) -> Map<FieldId, List<Contest>> {
  // Each field looks only at its own section, since a session may have thousands.
  sections = session.pairs.group_by(pair => pair.section)
  Map.of(fields.in_order(session.pairs), field => {
    pairs = sections.get(field.section) else []
    section = Session { grade: session.grade, deals: session.deals, pairs }
    (field, hold_contests(club, grade, :field(field), section))
  })
}

// Returns each group's contest from the top down, or no contests if the grade doesn't rank the
// scope.
fn hold_contests(club: Club, grade: Grade, scope: Scope, session: Session) -> List<Contest> {
  if scope.rate(grade) is none { return [] }
  club.groups.map(group => Contest(club, grade, group, scope, session))
}

// A pair that's entered twice would be paid twice, and would push the others down a place.
fn repeated_name(pairs: [Pair]) -> Name? {
  claim (result is none) == every j in 0..pairs.size {
    every i in 0..j { pairs[i].name != pairs[j].name }
  }

  claim if result is some(name) { pairs.count(pair => pair.name == name) >= 2 }

  var seen = Set<Text>()
  for at, pair in pairs {
    invariant every name in seen { pairs[..at].count(other => other.name == name) >= 1 }

    if not seen.add(pair.name) { return pair.name }
  }

  none
}

// `in_field` goes down to the pair's own group. `overall` has every group, or none.
fn award_pair(pair: Pair, in_field: [Contest], overall: [Contest]) -> Award {
  require in_field.size >= 1
  proved require every contest in in_field { contest.field.scores.has(pair.score) }
  claim result.is_for(pair, in_field)

  var placings = List<Placing>()
  for level, contest in in_field {
    placings.push(contest.placing(pair.score))
    if overall.get(level) is some(wider) { placings.push(wider.placing(pair.score)) }
  }

  // Of equal awards this finds the first, which is the one to name as the source.
  best = placings.max_by(placing => placing.points()) else never
  points = best.points()
  if points == 0 {
    return Award { pair, points, won_in: none, won_scope: none, placings }
  }

  Award { pair, points, won_in: best.group, won_scope: best.scope, placings }
}

// Whether these are the right results. promises.stet proves the spec's rules from this.
pub spec fn Results.is_for(self, club: Club, session: Session) -> Bool {
  club.grade(session.grade) == @grade
    and @deals == session.deals
    and @deals_percent == club.deal_band(session.deals)?.percent
    and @contests.size == club.groups.size
    and @awards.size == session.pairs.size
    and every index, contest in @contests {
      contest.is_for(club, @grade, club.groups[index], session)
    }
    and every index, pair in session.pairs {
      @awards[index].is_for(pair, @contests[..pair.own_group(club) + 1])
    }
}

// Whether this has the pair's placing in each contest, the largest award, and its source.
spec fn Award.is_for(self, pair: Pair, contests: [Contest]) -> Bool {
  @pair == pair
    and @placings.size == contests.size
    and every index, contest in contests {
      contest.field.scores.has(pair.score) and @placings[index] == contest.placing(pair.score)
    }
    and every placing in @placings { placing.points() <= @points }
    and any level in 0..@placings.size {
      @is_first_paid_in(level)
        and @won_in == if @points > 0 { some(contests[level].group) } else { none }
    }
}

// Whether the group at this level paid the pair its award, and each higher one paid it less.
pub spec fn Award.is_first_paid_in(self, level: Int) -> Bool {
  0 <= level < @placings.size
    and @placings[level].points() == @points
    and every higher in 0..level { @placings[higher].points() < @points }
}
