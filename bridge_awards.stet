// The library's entry point, which turns a session's results into ranking points.

pub module

part promises, right_results, proofs/award_steps, proofs/promise_steps

must only panic explicitly

import ./src/checks
import ./src/club { a_name_stands_for_one_group }
import ./src/contest
import ./src/fields
import ./src/points
import ./src/purse
import ./src/ranking
import ./src/refusal
import ./src/scope
import ./src/session

// What a caller gives.
pub type Club = club.Club
pub type Name = club.Name
pub type Count = club.Count
pub type Cap = club.Cap
pub type Group = club.Group
pub type Groups = club.Groups
pub type Grade = club.Grade
pub type Grades = club.Grades
pub type DealBand = club.DealBand
pub type DealBands = club.DealBands
pub type PlaceRow = club.PlaceRow
pub type PlaceRows = club.PlaceRows
pub type PlacePercent = club.PlacePercent
pub type PlacePercents = club.PlacePercents
pub type Session = session.Session
pub type Pair = session.Pair
pub type Direction = session.Direction
pub type Deals = session.Deals
pub type Score = ranking.Score
pub type Points = points.Points
pub type PointsPerTable = points.PointsPerTable
pub type Percent = points.Percent
pub type Rounding = points.Rounding

// Why a session is refused.
pub type Refusal = refusal.Refusal
pub type TooLarge = contest.TooLarge

// The working that comes back.
pub type Contest = contest.Contest
pub type Scope = scope.Scope
pub type FieldId = session.FieldId
pub type Payout = contest.Payout
pub type Placing = contest.Placing
pub type Purse = purse.Purse
pub type Prize = purse.Prize
pub type Field = ranking.Field
pub type Standing = ranking.Standing
pub type ExactPoints = points.ExactPoints

pub data Results {
  grade: Grade,
  deals: Deals,
  deals_percent: Percent?,  // This is none if the session was too short to give awards.
  contests: List<Contest>,  // Each field's groups from the top down, and then any overall.
  awards: List<Award>,      // One for each pair, in the order that they were given.
}

pub data Award {
  pair: Pair,
  points: Points,
  won_in: Name?,      // The highest group that paid this much, or none if the pair has no points.
  won_scope: Scope?,  // Where that group paid it. This is overall only if the field paid less.
  placings: Placings,
}

// A pair's placing in each group, from the top down to its own. A group's overall placing, if
// there is one, follows that in the pair's field.
pub type Placings = List<Placing> where it.size >= 1

pub fn award_session(club: Club, session: Session) -> Results fails Refusal | TooLarge {
  claim never panics
  claim terminates
  claim if succeeds { result.is_for(club, session) }
  claim if succeeds {
    are_in_order(result.contests, club, result.grade, fields.in_order(session.pairs), session)
  }

  // No slip in spelling has a pair paid twice, or ranked apart from its section.
  claim if succeeds { checks.have_no_alike_names(session.pairs) }

  // A session is refused exactly when something is wrong with it, and the reason given is true.
  claim succeeds
    == (club.grade(session.grade) is some(grade)
      and checks.have_no_mistake(session.pairs)
      and every group in club.groups {
        every scope: Scope { not contest.is_too_large(club, grade, group, scope, session) }
      })

  claim if fails Refusal(reason) { checks.is_true_reason(reason, club, session) }
  claim if fails TooLarge(refusal) {
    club.grade(session.grade) is some(grade) and refusal.is_true(club, grade, session)
  }

  grade = checks.check_session(club, session)
  rank_session(club, grade, session)
}

fn rank_session(club: Club, grade: Grade, session: Session) -> Results {
  proved require club.grade(session.grade) == grade
  claim if succeeds { result.is_for(club, session) }
  claim if succeeds {
    are_in_order(result.contests, club, result.grade, fields.in_order(session.pairs), session)
  }

  claim if succeeds {
    every group in club.groups {
      every scope: Scope { not contest.is_too_large(club, grade, group, scope, session) }
    }
  }

  claim if fails TooLarge(refusal) { refusal.is_true(club, grade, session) }

  order = fields.in_order(session.pairs)
  by_field = contests_by_field(club, grade, order, session)
  overall = hold_contests(club, grade, :overall, session)
  proof no_scope_is_too_large(club, grade, order, session)

  contests = by_field.values().flat_map(in_field => in_field) + overall
  proof joining_keeps_the_contests(
    contests,
    by_field.values(),
    overall,
    club,
    grade,
    order,
    session,
  )

  awards = session.pairs.map(pair => {
    in_field = by_field[pair.field()]
    proof pair_is_scored(in_field, club, grade, :field(pair.field()), session, pair)
    proof pair_is_scored(overall, club, grade, :overall, session, pair)
    award = award_pair(pair, in_field[..pair.own_group(club) + 1], overall)
    proof placings_come_from_the_contests(award, contests, in_field, overall, club, grade, session)
    award
  })

  deals_percent = club.deal_band(session.deals)?.percent
  Results { grade, deals: session.deals, deals_percent, contests, awards }
}

fn contests_by_field(
  club: Club,
  grade: Grade,
  order: [FieldId],
  session: Session,
) -> Map<FieldId, List<Contest>> {
  proved require order.all_distinct(field => field)
  claim if succeeds {
    result.keys() == order
      and every field in order { result.has(field) }
      and every field, contests in result { are_for(contests, club, grade, :field(field), session) }
  }

  claim if succeeds {
    every field in order {
      every group in club.groups {
        not contest.is_too_large(club, grade, group, :field(field), session)
      }
    }
  }

  claim if fails TooLarge(refusal) { refusal.is_true(club, grade, session) }

  // Each field looks only at its own section, since a session may have thousands.
  sections = session.pairs.group_by(pair => pair.section)
  Map.of(order, field => {
    pairs = sections.get(field.section) else []
    section = Session { grade: session.grade, deals: session.deals, pairs }
    proof contest.only_the_section_counts(club, grade, field, section, session)
    (field, hold_contests(club, grade, :field(field), section))
  })
}

// Returns each group's contest from the top down, or no contests if the grade doesn't rank the
// scope.
fn hold_contests(club: Club, grade: Grade, scope: Scope, session: Session) -> List<Contest> {
  claim if succeeds { are_for(result, club, grade, scope, session) }
  claim succeeds
    == every group in club.groups { not contest.is_too_large(club, grade, group, scope, session) }
  claim if fails TooLarge(refusal) {
    refusal.scope == scope and refusal.is_true(club, grade, session)
  }

  if scope.rate(grade) is none { return [] }
  club.groups.map(group => Contest(club, grade, group, scope, session))
}

// `in_field` goes down to the pair's own group. `overall` has every group, or none.
fn award_pair(pair: Pair, in_field: [Contest], overall: [Contest]) -> Award {
  require in_field.size >= 1
  proved require every contest in in_field { contest.field.scores.has(pair.score) }
  proved require overall.is_empty()
    or (in_field.size <= overall.size
      and every level in 0..in_field.size { overall[level].field.scores.has(pair.score) })
  claim result.pair == pair and result.is_the_largest()
  claim are_placings_in(result.placings, pair.score, in_field, overall)

  var placings = List<Placing>()
  for level, contest in in_field {
    invariant are_placings_in(placings, pair.score, in_field[..level], overall)

    placings.push(contest.placing(pair.score))
    if overall.get(level) is some(wider) { placings.push(wider.placing(pair.score)) }
  }

  // Of equal awards this finds the first, which is the one to name as the source.
  best = placings.max_by(placing => placing.points()) else never
  points = best.points()
  if points == 0 {
    return Award { pair, points, won_in: none, won_scope: none, placings }
  }

  Award { pair, points, won_in: best.group, won_scope: best.scope, placings }
}
