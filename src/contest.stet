// A contest is one group's ranking, in one field or overall: who is in it, what it pays, and where
// a score places.

must only panic explicitly

import ./club { Cap, Club, Grade, Group, Name }
import ./names
import ./points { Points, exact_full_award, largest_full_award }
import ./purse { Prize, Purse, higher_is_due_no_less }
import ./scope { Scope }
import ./scores { Field, Score }
import ./session { FieldId, Pair, Session }

pub data Contest {
  group: Name,
  scope: Scope,  // The field that it's held in, or overall.
  field: Field,  // Despite the name, these are its pairs' sorted scores.
  payout: Payout,
}

pub type Payout = pays(Purse) | too_few_pairs | too_few_deals

// How a pair did in one contest.
pub data Placing {
  group: Name,
  scope: Scope,
  place: Size,    // One more than the number of pairs that scored better.
  sharing: Size,  // How many pairs have this score, including this one.
  prize: Prize?,  // This is none if the group gives no awards.
}

// The group's full award is more than an ExactPoints holds, which is about nine billion points.
pub data TooLarge { group: Name, scope: Scope }

pub TooLarge is Shown {
  fn text(self) -> Text {
    names.escaped("the full award in group {@scope.title(@group)} is too large to work out")
  }
}

pub fn Contest.new(
  club: Club,
  grade: Grade,
  group: Group,
  scope: Scope,
  session: Session,
) -> Contest fails TooLarge {
  require scope.rate(grade) is not none
  claim if succeeds {
    result.scope == scope and result.is_for(club, grade, group, session)
  }

  claim fails == is_too_large(club, grade, group, scope, session)
  claim if fails TooLarge(refusal) { refusal.group == group.name and refusal.scope == scope }

  entrants = session.pairs.filter(pair => scope.ranks(pair) and pair.competes_in(group))
  scores = entrants.map(pair => pair.score)
  prove scores.size == session.pairs.count(pair => scope.ranks(pair) and pair.competes_in(group))
  seated = session.pairs.count(pair => scope.seats(pair) and pair.competes_in(group))
  payout = find_payout(club, grade, group, scope, scores.size, seated, session.deals)
  Contest { group: group.name, scope, field: Field(scores), payout }
}

// The `pairs` that are ranked decide the places, and those that are `seated` decide the tables.
fn find_payout(
  club: Club,
  grade: Grade,
  group: Group,
  scope: Scope,
  pairs: Size,
  seated: Size,
  deals: Int,
) -> Payout {
  require scope.rate(grade) is not none
  claim if succeeds {
    result.follows_tables(club, grade, group, scope, pairs, seated, deals)
  }

  claim fails
    == (pairs >= club.minimum_pairs
      and club.deal_band(deals) is some(band)
      and scope.rate(grade) is some(rate)
      and exact_full_award(rate.units, seated, band.percent.units) > largest_full_award)

  row = club.place_row(pairs) else return :too_few_pairs
  band = club.deal_band(deals) else return :too_few_deals
  rate = scope.rate(grade) else never
  full_award = points.full_award(rate, seated, band.percent)
    else fail TooLarge { group: group.name, scope }
  cap = lower_cap(grade.cap, group.cap)
  minimum_award = if full_award == 0 or grade.minimum_award == 0 {
    none
  } else {
    grade.minimum_award
  }

  :pays(Purse {
    points_per_table: rate,
    half_tables: seated,
    deals_percent: band.percent,
    full_award,
    percents: row.percents,
    rounding: club.rounding,
    cap,
    minimum_award,
  })
}

fn lower_cap(first: Cap?, second: Cap?) -> Cap? {
  claim result == first or result == second
  claim if first is some(cap) { result is some(lower) and lower <= cap }
  claim if second is some(cap) { result is some(lower) and lower <= cap }

  if first is some(a) and second is some(b) { min(a, b) } else { first else second }
}

pub fn Contest.placing(self, score: Score) -> Placing {
  proved require @field.scores.has(score)
  spec ahead = @field.scores.count(other => other > score)
  spec sharing = @field.scores.count(other => other == score)
  claim result.group == @group and result.scope == @scope
  claim result.place == ahead + 1 and result.sharing == sharing
  claim if @payout is :pays(purse) {
    result.prize is some(prize) and prize.is_for(purse, ahead, sharing)
  } else {
    result.prize is none
  }

  standing = @field.standing(score)
  prize = if @payout is :pays(purse) { purse.prize(standing) } else { none }
  Placing {
    group: @group,
    scope: @scope,
    place: standing.ahead + 1,
    sharing: standing.sharing,
    prize,
  }
}

pub fn Placing.points(self) -> Points { @prize?.points else 0 }

pub spec fn Contest.gives(self, score: Score, placing: Placing) -> Bool {
  @field.scores.has(score) and placing == @placing(score)
}

pub spec fn TooLarge.is_true(self, club: Club, grade: Grade, session: Session) -> Bool {
  any group in club.groups {
    group.name == @group and is_too_large(club, grade, group, @scope, session)
  }
}

// Whether the group gives awards, and its full award is more than an ExactPoints holds.
pub spec fn is_too_large(
  club: Club,
  grade: Grade,
  group: Group,
  scope: Scope,
  session: Session,
) -> Bool {
  pairs = session.pairs.count(pair => scope.ranks(pair) and pair.competes_in(group))
  seated = session.pairs.count(pair => scope.seats(pair) and pair.competes_in(group))
  pairs >= club.minimum_pairs
    and club.deal_band(session.deals) is some(band)
    and scope.rate(grade) is some(rate)
    and exact_full_award(rate.units, seated, band.percent.units) > largest_full_award
}

// Whether this holds just the scores of its scope's pairs that compete in the group, and pays by
// the tables.
pub spec fn Contest.is_for(self, club: Club, grade: Grade, group: Group, session: Session) -> Bool {
  entrants = session.pairs.filter(pair => @scope.ranks(pair) and pair.competes_in(group))
  seated = session.pairs.count(pair => @scope.seats(pair) and pair.competes_in(group))
  @group == group.name
    and is_permutation(@field.scores, entrants.map(pair => pair.score))
    and @payout.follows_tables(
      club, grade, group, @scope, @field.scores.size, seated, session.deals,
    )
}

pub spec fn Payout.follows_tables(
  self,
  club: Club,
  grade: Grade,
  group: Group,
  scope: Scope,
  pairs: Size,
  seated: Size,
  deals: Int,
) -> Bool {
  match self {
    :too_few_pairs => pairs < club.minimum_pairs
    :too_few_deals => pairs >= club.minimum_pairs and club.deal_band(deals) is none
    :pays(purse) => club.place_row(pairs) is some(row)
      and club.deal_band(deals) is some(band)
      and scope.rate(grade) == purse.points_per_table
      and purse.half_tables == seated
      and purse.deals_percent == band.percent
      and purse.full_award.units
        == exact_full_award(purse.points_per_table.units, seated, band.percent.units)
      and purse.percents == row.percents
      and purse.rounding == club.rounding
      and purse.cap == lower_cap(grade.cap, group.cap)
      and if purse.full_award > 0 and grade.minimum_award is some(least) and least > 0 {
        purse.minimum_award == least
      } else {
        purse.minimum_award is none
      }
  }
}

// Counting among a contest's scores is the same as counting among the session's pairs.
pub proof fn scores_count_like_pairs(
  contest: Contest,
  club: Club,
  grade: Grade,
  group: Group,
  session: Session,
  score: Score,
) {
  require contest.is_for(club, grade, group, session)

  spec scores = contest.field.scores
  claim scores.size
    == session.pairs.count(pair => contest.scope.ranks(pair) and pair.competes_in(group))
  claim scores.count(other => other > score) == session.pairs.count(
    pair => contest.scope.ranks(pair) and pair.competes_in(group) and pair.score > score
  )
  claim scores.count(other => other == score) == session.pairs.count(
    pair => contest.scope.ranks(pair) and pair.competes_in(group) and pair.score == score
  )
}

pub proof fn entrants_are_scored(
  contest: Contest,
  club: Club,
  grade: Grade,
  group: Group,
  session: Session,
  pair: Pair,
) {
  require contest.is_for(club, grade, group, session)
  require session.pairs.has(pair), contest.scope.ranks(pair), pair.competes_in(group)
  claim contest.field.scores.has(pair.score)
}

// A placing depends on the other scores only by how many are better, and how many are equal.
pub proof fn equal_counts_place_alike(
  one: Contest,
  another: Contest,
  score: Score,
  placing: Placing,
) {
  require one.gives(score, placing)
  require one.group == another.group, one.scope == another.scope, one.payout == another.payout
  require one.field.scores.count(other => other > score)
    == another.field.scores.count(other => other > score)
  require one.field.scores.count(other => other == score)
    == another.field.scores.count(other => other == score)
  claim another.gives(score, placing)
}

// A field's contest comes out the same from its own section as from the whole session.
pub proof fn only_the_section_counts(
  club: Club,
  grade: Grade,
  field: FieldId,
  section: Session,
  whole: Session,
) {
  require section.deals == whole.deals
  require section.pairs == whole.pairs.filter(pair => pair.section == field.section)

  spec scope = Scope.field(field)
  claim every group in club.groups {
    is_too_large(club, grade, group, scope, section)
      == is_too_large(club, grade, group, scope, whole)
  }

  claim every group in club.groups {
    every contest: Contest {
      if contest.scope == scope and contest.is_for(club, grade, group, section) {
        contest.is_for(club, grade, group, whole)
      }
    }
  }
}

pub proof fn better_score_wins_no_less(contest: Contest, high: Score, low: Score) {
  require contest.field.scores.has(high), contest.field.scores.has(low), high >= low
  claim contest.placing(high).points() >= contest.placing(low).points()

  if high > low and contest.payout is :pays(purse) {
    higher_is_due_no_less(purse, contest.field.standing(high), contest.field.standing(low))
  }
}
