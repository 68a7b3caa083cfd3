// The library's entry point, which turns a session's results into ranking points.

pub module

part src/awards                                // Ranks a session that has passed its checks.
part promises, right_results                   // What's proved of the results.
part proofs/award_steps, proofs/promise_steps  // The steps of those proofs.

must only panic explicitly

import ./src/checks
import ./src/club
import ./src/contest
import ./src/fields
import ./src/points
import ./src/purse
import ./src/refusal
import ./src/scope
import ./src/scores
import ./src/session

// Returns each pair's award with all of its working, or refuses the session.
pub fn award_session(club: Club, session: Session) -> Results fails Refusal | TooLarge {
  claim never panics
  claim terminates
  claim if succeeds { result.is_for(club, session) }
  claim if succeeds {
    are_in_order(result.contests, club, result.grade, fields.in_order(session.pairs), session)
  }

  // No slip in spelling has a pair paid twice, or ranked apart from its section.
  claim if succeeds { checks.have_no_alike_names(session.pairs) }

  // A session is refused exactly when something is wrong with it, and the reason given is true.
  claim succeeds
    == (club.grade(session.grade) is some(grade)
      and checks.have_no_mistake(session.pairs)
      and every scope: Scope { full_awards_fit(club, grade, scope, session) })

  claim if fails Refusal(reason) { checks.is_true_reason(reason, club, session) }
  claim if fails TooLarge(refusal) {
    club.grade(session.grade) is some(grade) and refusal.is_true(club, grade, session)
  }

  grade = checks.check_session(club, session)
  rank_session(club, grade, session)
}

pub data Results {
  grade: Grade,
  deals: Deals,
  deals_percent: Percent?,  // This is none if the session was too short to give awards.
  contests: List<Contest>,  // Each field's groups from the top down, and then any overall.
  awards: List<Award>,      // One for each pair, in the order that they were given.
}

pub data Award {
  pair: Pair,
  points: Points,
  won_in: Name?,      // The highest group that paid this much, or none if the pair has no points.
  won_scope: Scope?,  // Where that group paid it. This is overall only if the field paid less.
  placings: Placings,
}

// A pair's placing in each group, from the top down to its own. A group's overall placing, if
// there is one, follows that in the pair's field.
pub type Placings = List<Placing> where it.size >= 1

// What a caller gives.
pub type Club = club.Club
pub type Name = club.Name
pub type Count = club.Count
pub type Cap = club.Cap
pub type Group = club.Group
pub type Groups = club.Groups
pub type Grade = club.Grade
pub type Grades = club.Grades
pub type DealBand = club.DealBand
pub type DealBands = club.DealBands
pub type PlaceRow = club.PlaceRow
pub type PlaceRows = club.PlaceRows
pub type PlacePercent = club.PlacePercent
pub type PlacePercents = club.PlacePercents
pub type Session = session.Session
pub type Pair = session.Pair
pub type Direction = session.Direction
pub type Deals = session.Deals
pub type Score = scores.Score
pub type Points = points.Points
pub type PointsPerTable = points.PointsPerTable
pub type Percent = points.Percent
pub type Rounding = points.Rounding

// Why a session is refused.
pub type Refusal = refusal.Refusal
pub type TooLarge = contest.TooLarge

// The working that comes back.
pub type Contest = contest.Contest  // One group's ranking, in one field or overall.
pub type Scope = scope.Scope
pub type FieldId = session.FieldId  // A field: a section, or one direction of a section.
pub type Payout = contest.Payout
pub type Placing = contest.Placing
pub type Purse = purse.Purse
pub type Prize = purse.Prize
pub type Field = scores.Field  // Not a field, but one contest's sorted scores.
pub type Standing = scores.Standing
pub type ExactPoints = points.ExactPoints
