// The library's entry point, which turns a session's results into ranking points.

pub module

part promises

must only panic explicitly

import ./src/club { a_name_stands_for_one_group }
import ./src/contest
import ./src/fields
import ./src/names
import ./src/points
import ./src/purse
import ./src/ranking
import ./src/scope
import ./src/session

// What a caller gives.
pub type Club = club.Club
pub type Name = club.Name
pub type Count = club.Count
pub type Cap = club.Cap
pub type Group = club.Group
pub type Groups = club.Groups
pub type Grade = club.Grade
pub type Grades = club.Grades
pub type DealBand = club.DealBand
pub type DealBands = club.DealBands
pub type PlaceRow = club.PlaceRow
pub type PlaceRows = club.PlaceRows
pub type PlacePercent = club.PlacePercent
pub type PlacePercents = club.PlacePercents
pub type Session = session.Session
pub type Pair = session.Pair
pub type Direction = session.Direction
pub type Deals = session.Deals
pub type Score = ranking.Score
pub type Points = points.Points
pub type PointsPerTable = points.PointsPerTable
pub type Percent = points.Percent
pub type Rounding = points.Rounding

// The working that comes back, and the failure of an award that's too large.
pub type Contest = contest.Contest
pub type Scope = scope.Scope
pub type FieldId = session.FieldId
pub type Payout = contest.Payout
pub type Placing = contest.Placing
pub type TooLarge = contest.TooLarge
pub type Purse = purse.Purse
pub type Prize = purse.Prize
pub type Field = ranking.Field
pub type Standing = ranking.Standing
pub type ExactPoints = points.ExactPoints

pub data Results {
  grade: Grade,
  deals: Deals,
  deals_percent: Percent?,  // This is none if the session was too short to give awards.
  contests: List<Contest>,  // Each field's groups from the top down, and then any overall.
  awards: List<Award>,      // One for each pair, in the order that they were given.
}

pub data Award {
  pair: Pair,
  points: Points,
  won_in: Name?,      // The highest group that paid this much, or none if the pair has no points.
  won_scope: Scope?,  // Where that group paid it. This is overall only if the field paid less.
  placings: Placings,
}

// A pair's placing in each group, from the top down to its own. A group's overall placing, if
// there is one, follows that in the pair's field.
pub type Placings = List<Placing> where it.size >= 1

pub type Refusal =
  | unknown_grade(Text)
  | repeated_pair(Name)
  | missing_section(Name)  // This pair has no section, though others have.
  // These differ only in capitals, white space or how an accent is typed.
  | alike_pairs(Name, Name)
  | alike_sections(Name, Name)
  | missing_direction(Name)  // This pair has no direction, though others in its section have.
  | empty_direction(section: Name?, direction: Direction)  // The whole section sits the other way.

// Tells the director what to mend. The command prints these words too.
pub Refusal is Shown {
  fn text(self) -> Text {
    differ = "differ only in capitals, white space or how an accent is typed"
    names.escaped(match self {
      :unknown_grade(name) => "the club has no grade named \"{name}\""
      :repeated_pair(name) => "the pair \"{name}\" is listed more than once"
      :missing_section(name) => "the pair \"{name}\" needs a section, since other pairs have one"
      :alike_pairs(one, another) =>
        "the pairs \"{one}\" and \"{another}\" {differ}: enter each pair once"
      :alike_sections(one, another) =>
        "the sections \"{one}\" and \"{another}\" {differ}: spell each section one way"
      :missing_direction(name) =>
        "the pair \"{name}\" needs a direction, since other pairs in its section have one"
      :empty_direction(section, direction) => {
        whole = if section is some(name) { "section \"{name}\"" } else { "the session" }
        "{whole} has no {direction} pairs: give it both directions, or neither"
      }
    })
  }
}

pub fn award_session(club: Club, session: Session) -> Results fails Refusal | TooLarge {
  claim never panics
  claim terminates
  claim if succeeds { result.is_for(club, session) }
  claim if succeeds {
    are_in_order(result.contests, club, result.grade, fields.in_order(session.pairs), session)
  }

  // No slip in spelling has a pair paid twice, or ranked apart from its section.
  claim if succeeds {
    every one in session.pairs {
      every another in session.pairs {
        not names.are_alike(one.name, another.name)
          and if one.section is some(own) and another.section is some(theirs) {
            not names.are_alike(own, theirs)
          }
      }
    }
  }

  claim succeeds
    == (club.grade(session.grade) is some(grade)
      and repeated_name(session.pairs) is none
      and fields.missing_section(session.pairs) is none
      and alike_pairs(session.pairs) is none
      and alike_sections(session.pairs) is none
      and fields.missing_direction(session.pairs) is none
      and fields.empty_direction(session.pairs) is none
      and every group in club.groups {
        every scope: Scope { not contest.is_too_large(club, grade, group, scope, session) }
      })

  // The reason that's given for a refusal is true.
  claim if fails Refusal(:unknown_grade(name)) {
    name == session.grade and club.grade(name) is none
  }

  claim if fails Refusal(:repeated_pair(name)) {
    session.pairs.count(pair => pair.name == name) >= 2
  }

  claim if fails Refusal(:missing_section(name)) { fields.missing_section(session.pairs) == name }
  claim if fails Refusal(:alike_pairs(one, another)) {
    names.are_alike(one, another)
      and any pair in session.pairs { pair.name == one }
      and any pair in session.pairs { pair.name == another }
  }

  claim if fails Refusal(:alike_sections(one, another)) {
    names.are_alike(one, another)
      and any pair in session.pairs { pair.section == one }
      and any pair in session.pairs { pair.section == another }
  }

  claim if fails Refusal(:missing_direction(name)) {
    fields.missing_direction(session.pairs) == name
  }

  claim if fails Refusal(:empty_direction(section, direction)) {
    fields.empty_direction(session.pairs) == (section, direction)
  }

  claim if fails TooLarge(refusal) {
    club.grade(session.grade) is some(grade) and refusal.is_true(club, grade, session)
  }

  grade = club.grade(session.grade) else fail :unknown_grade(session.grade)
  if repeated_name(session.pairs) is some(name) { fail :repeated_pair(name) }
  if fields.missing_section(session.pairs) is some(name) { fail :missing_section(name) }
  if alike_pairs(session.pairs) is some((one, another)) { fail :alike_pairs(one, another) }

  // This comes before the directions, since a misspelled section often lacks one too.
  if alike_sections(session.pairs) is some((one, another)) { fail :alike_sections(one, another) }
  if fields.missing_direction(session.pairs) is some(name) { fail :missing_direction(name) }
  if fields.empty_direction(session.pairs) is some((section, direction)) {
    fail :empty_direction(section, direction)
  }

  rank_session(club, grade, session)
}

fn rank_session(club: Club, grade: Grade, session: Session) -> Results {
  proved require club.grade(session.grade) == grade
  claim if succeeds { result.is_for(club, session) }
  claim if succeeds {
    are_in_order(result.contests, club, result.grade, fields.in_order(session.pairs), session)
  }

  claim if succeeds {
    every group in club.groups {
      every scope: Scope { not contest.is_too_large(club, grade, group, scope, session) }
    }
  }

  claim if fails TooLarge(refusal) { refusal.is_true(club, grade, session) }

  order = fields.in_order(session.pairs)
  by_field = contests_by_field(club, grade, order, session)
  overall = hold_contests(club, grade, :overall, session)
  proof no_scope_is_too_large(club, grade, order, session)

  contests = by_field.values().flat_map(in_field => in_field) + overall
  proof joining_keeps_the_contests(
    contests,
    by_field.values(),
    overall,
    club,
    grade,
    order,
    session,
  )

  awards = session.pairs.map(pair => {
    in_field = by_field[pair.field()]
    proof pair_is_scored(in_field, club, grade, :field(pair.field()), session, pair)
    proof pair_is_scored(overall, club, grade, :overall, session, pair)
    award = award_pair(pair, in_field[..pair.own_group(club) + 1], overall)
    proof placings_come_from_the_contests(award, contests, in_field, overall, club, grade, session)
    award
  })

  deals_percent = club.deal_band(session.deals)?.percent
  Results { grade, deals: session.deals, deals_percent, contests, awards }
}

fn contests_by_field(
  club: Club,
  grade: Grade,
  order: [FieldId],
  session: Session,
) -> Map<FieldId, List<Contest>> {
  proved require order.all_distinct(field => field)
  claim if succeeds {
    result.keys() == order
      and every field in order { result.has(field) }
      and every field, contests in result { are_for(contests, club, grade, :field(field), session) }
  }

  claim if succeeds {
    every field in order {
      every group in club.groups {
        not contest.is_too_large(club, grade, group, :field(field), session)
      }
    }
  }

  claim if fails TooLarge(refusal) { refusal.is_true(club, grade, session) }

  // Each field looks only at its own section, since a session may have thousands.
  sections = session.pairs.group_by(pair => pair.section)
  Map.of(order, field => {
    pairs = sections.get(field.section) else []
    section = Session { grade: session.grade, deals: session.deals, pairs }
    proof contest.only_the_section_counts(club, grade, field, section, session)
    (field, hold_contests(club, grade, :field(field), section))
  })
}

// Returns each group's contest from the top down, or no contests if the grade doesn't rank the
// scope.
fn hold_contests(club: Club, grade: Grade, scope: Scope, session: Session) -> List<Contest> {
  claim if succeeds { are_for(result, club, grade, scope, session) }
  claim succeeds
    == every group in club.groups { not contest.is_too_large(club, grade, group, scope, session) }
  claim if fails TooLarge(refusal) {
    refusal.scope == scope and refusal.is_true(club, grade, session)
  }

  if scope.rate(grade) is none { return [] }
  club.groups.map(group => Contest(club, grade, group, scope, session))
}

// A pair that's entered twice would be paid twice, and would push the others down a place.
fn repeated_name(pairs: [Pair]) -> Name? {
  claim (result is none) == every j in 0..pairs.size {
    every i in 0..j { pairs[i].name != pairs[j].name }
  }

  claim if result is some(name) { pairs.count(pair => pair.name == name) >= 2 }

  var seen = Set<Text>()
  for at, pair in pairs {
    invariant every name in seen { pairs[..at].count(other => other.name == name) >= 1 }

    if not seen.add(pair.name) { return pair.name }
  }

  none
}

fn alike_pairs(pairs: [Pair]) -> (Name, Name)? { names.find_alike(pairs.map(pair => pair.name)) }

fn alike_sections(pairs: [Pair]) -> (Name, Name)? {
  claim if result is some((one, another)) {
    names.are_alike(one, another)
      and any pair in pairs { pair.section == one }
      and any pair in pairs { pair.section == another }
  } else {
    every one in pairs {
      every another in pairs {
        if one.section is some(own) and another.section is some(theirs) {
          not names.are_alike(own, theirs)
        }
      }
    }
  }

  sections = Set.of(pairs.filter_map(pair => pair.section)).keys()
  prove every pair in pairs {
    if pair.section is some(name) { sections.has(name) }
  }

  names.find_alike(sections)
}

// `in_field` goes down to the pair's own group. `overall` has every group, or none.
fn award_pair(pair: Pair, in_field: [Contest], overall: [Contest]) -> Award {
  require in_field.size >= 1
  proved require every contest in in_field { contest.field.scores.has(pair.score) }
  proved require overall.is_empty()
    or (in_field.size <= overall.size
      and every level in 0..in_field.size { overall[level].field.scores.has(pair.score) })
  claim result.pair == pair and result.is_the_largest()
  claim are_placings_in(result.placings, pair.score, in_field, overall)

  var placings = List<Placing>()
  for level, contest in in_field {
    invariant are_placings_in(placings, pair.score, in_field[..level], overall)

    placings.push(contest.placing(pair.score))
    if overall.get(level) is some(wider) { placings.push(wider.placing(pair.score)) }
  }

  // Of equal awards this finds the first, which is the one to name as the source.
  best = placings.max_by(placing => placing.points()) else never
  points = best.points()
  if points == 0 {
    return Award { pair, points, won_in: none, won_scope: none, placings }
  }

  Award { pair, points, won_in: best.group, won_scope: best.scope, placings }
}

// Whether these are the right results. promises.stet proves the spec's rules from this.
pub spec fn Results.is_for(self, club: Club, session: Session) -> Bool {
  club.grade(session.grade) == @grade
    and @deals == session.deals
    and @deals_percent == club.deal_band(session.deals)?.percent
    and @awards.size == session.pairs.size
    and every contest in @contests {
      any group in club.groups { contest.is_for(club, @grade, group, session) }
    }
    and every at, award in @awards {
      award.pair == session.pairs[at] and award.is_for(club, @grade, @contests)
    }
}

// Whether these are the contests of each field in turn, and then any overall ones.
pub spec fn are_in_order(
  contests: [Contest],
  club: Club,
  grade: Grade,
  order: [FieldId],
  session: Session,
) -> Bool {
  groups = club.groups.size
  contests.size >= order.size * groups
    and every turn, field in order {
      are_for(contests[turn * groups..(turn + 1) * groups], club, grade, :field(field), session)
    }
    and are_for(contests[order.size * groups..], club, grade, :overall, session)
}

// Whether these are a scope's contests, from the top group down.
spec fn are_for(
  contests: [Contest],
  club: Club,
  grade: Grade,
  scope: Scope,
  session: Session,
) -> Bool {
  contests.size == (if scope.rate(grade) is none { 0 } else { club.groups.size })
    and every level, contest in contests {
      contest.scope == scope and contest.is_for(club, grade, club.groups[level], session)
    }
}

// Whether these are a score's placings in each contest, with each overall one after the field's.
spec fn are_placings_in(
  placings: [Placing],
  score: Score,
  in_field: [Contest],
  overall: [Contest],
) -> Bool {
  if overall.size == 0 {
    placings.size == in_field.size
      and every line, placing in placings { in_field[line].gives(score, placing) }
  } else {
    placings.size == 2 * in_field.size
      and in_field.size <= overall.size
      and every line, placing in placings {
        if line % 2 == 0 {
          in_field[line / 2].gives(score, placing)
        } else {
          overall[line / 2].gives(score, placing)
        }
      }
  }
}

// Whether the pair is ranked where it should be, by these contests, and has the largest award.
spec fn Award.is_for(self, club: Club, grade: Grade, contests: [Contest]) -> Bool {
  @lists_its_rankings(club, grade)
    and every placing in @placings {
      any contest in contests { contest.gives(@pair.score, placing) }
    }
    and @is_the_largest()
}

// Whether the placings go from the top group to the pair's own, each in its field and any overall.
spec fn Award.lists_its_rankings(self, club: Club, grade: Grade) -> Bool {
  groups = @pair.own_group(club) + 1
  if grade.overall_points_per_table is none {
    @placings.size == groups and every line, placing in @placings {
      placing.group == club.groups[line].name and placing.scope == :field(@pair.field())
    }
  } else {
    @placings.size == 2 * groups and every line, placing in @placings {
      placing.group == club.groups[line / 2].name
        and if line % 2 == 0 {
          placing.scope == :field(@pair.field())
        } else {
          placing.scope is :overall
        }
    }
  }
}

// Whether the pair has the largest of its awards, and the first placing that paid it is the source.
spec fn Award.is_the_largest(self) -> Bool {
  every placing in @placings { placing.points() <= @points } and any line, source in @placings {
    @is_first_paid_in(line)
      and if @points > 0 {
        @won_in == source.group and @won_scope == source.scope
      } else {
        @won_in is none and @won_scope is none
      }
  }
}

// Whether the placing at this index paid the pair its award, and each earlier one paid it less.
pub spec fn Award.is_first_paid_in(self, line: Int) -> Bool {
  0 <= line < @placings.size
    and @placings[line].points() == @points
    and every earlier in 0..line { @placings[earlier].points() < @points }
}
