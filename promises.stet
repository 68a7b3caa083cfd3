// The rules in NOTES.md, proved from `Results.is_for`, which `award_session` claims of its answer.
// In each, `at` is a pair's index in the session, and `level` is a group's index in the club.

part of bridge_awards

pub proof fn pairs_are_ranked_in_their_groups(
  results: Results,
  club: Club,
  session: Session,
  at: Size,
  level: Size,
) {
  require results.is_for(club, session), at < session.pairs.size, level < club.groups.size

  spec pair = session.pairs[at]
  spec group = club.groups[level]
  spec award = results.awards[at]
  claim award.pair == pair and award.placings.size <= club.groups.size
  claim (level < award.placings.size) == pair.competes_in(group)
  claim if pair.competes_in(group) {
    placing = award.placings[level]
    placing.group == group.name
      and placing.place
        == 1 + session.pairs.count(other => other.competes_in(group) and other.score > pair.score)
      and placing.sharing
        == session.pairs.count(other => other.competes_in(group) and other.score == pair.score)
  }

  if pair.competes_in(group) {
    find_placing(results, club, session, at, level)
    contest.field_counts(results.contests[level], club, results.grade, group, session, pair.score)
  }
}

pub proof fn a_pair_receives_its_largest_award(
  results: Results,
  club: Club,
  session: Session,
  at: Size,
) {
  require results.is_for(club, session), at < session.pairs.size

  spec award = results.awards[at]
  claim every placing in award.placings { placing.points() <= award.points }
  claim any placing in award.placings { placing.points() == award.points }
}

pub proof fn the_source_is_the_highest_group_that_paid(
  results: Results,
  club: Club,
  session: Session,
  at: Size,
  level: Size,
) {
  require results.is_for(club, session), at < session.pairs.size, level < club.groups.size

  spec award = results.awards[at]
  claim (award.won_in is none) == (award.points == 0)
  claim (award.won_in == club.groups[level].name)
    == (award.points > 0 and award.is_first_paid_in(level))

  // A name stands for just one group.
  prove every other, group in club.groups {
    other == level or group.name != club.groups[level].name
  }
}

pub proof fn tied_pairs_are_paid_alike(
  results: Results,
  club: Club,
  session: Session,
  at: Size,
  other: Size,
  level: Size,
) {
  require results.is_for(club, session), level < club.groups.size
  require at < session.pairs.size, session.pairs[at].competes_in(club.groups[level])
  require other < session.pairs.size, session.pairs[other].competes_in(club.groups[level])
  require session.pairs[at].score == session.pairs[other].score
  claim results.awards[at].placings[level] == results.awards[other].placings[level]
}

pub proof fn a_small_group_gives_nothing(
  results: Results,
  club: Club,
  session: Session,
  at: Size,
  level: Size,
) {
  require results.is_for(club, session), level < club.groups.size
  require at < session.pairs.size, session.pairs[at].competes_in(club.groups[level])
  require session.pairs.count(pair => pair.competes_in(club.groups[level])) < club.minimum_pairs
  claim results.awards[at].placings[level].points() == 0
}

// README.md's steps 1 to 3, from the club's tables and the session to each figure of the working.
pub proof fn the_working_follows_the_tables(
  results: Results,
  club: Club,
  session: Session,
  at: Size,
  level: Size,
) {
  require results.is_for(club, session), level < club.groups.size
  require at < session.pairs.size, session.pairs[at].competes_in(club.groups[level])

  spec group = club.groups[level]
  spec pairs = session.pairs.count(pair => pair.competes_in(group))
  spec placing = results.awards[at].placings[level]
  claim (placing.prize is not none)
    == (pairs >= club.minimum_pairs and session.deals >= club.deals[0].from_deals)
  claim if placing.prize is some(prize) {
    results.contests[level].payout is :pays(paid)
      and results.deals_percent is some(for_deals)
      and paid.deals_percent == for_deals
      and paid.full_award.units
        == results.grade.points_per_table.units * (pairs * 5) * for_deals.units
      and club.place_row(pairs)?.percents == paid.percents
      and prize.percent.units == paid.pooled_percent(placing.place - 1, placing.sharing)
      and prize.uncapped.units == points.rounded_share(
        paid.full_award.units, prize.percent.units, placing.sharing, club.rounding,
      )
  }

  // Only a cap can take anything off. That both caps hold is the next rule.
  claim if placing.prize is some(prize) {
    placing.points() == prize.points
      and prize.points <= prize.uncapped
      and (prize.points == prize.uncapped
        or group.cap == prize.points
        or results.grade.cap == prize.points)
  }

  find_placing(results, club, session, at, level)
  contest.field_counts(
    results.contests[level],
    club,
    results.grade,
    group,
    session,
    session.pairs[at].score,
  )
}

pub proof fn no_group_pays_above_a_cap(
  results: Results,
  club: Club,
  session: Session,
  at: Size,
  level: Size,
) {
  require results.is_for(club, session), level < club.groups.size
  require at < session.pairs.size, session.pairs[at].competes_in(club.groups[level])

  spec paid = results.awards[at].placings[level].points()
  claim if club.groups[level].cap is some(cap) { paid <= cap }
  claim if results.grade.cap is some(cap) { paid <= cap }

  find_placing(results, club, session, at, level)
}

// The harm that a director would hear about first: "We beat them, and they got more."
pub proof fn doing_better_never_costs_points(
  results: Results,
  club: Club,
  session: Session,
  at: Size,
  other: Size,
) {
  require results.is_for(club, session), at < session.pairs.size, other < session.pairs.size
  require session.pairs[at].score >= session.pairs[other].score
  require session.pairs[at].own_group(club) >= session.pairs[other].own_group(club)
  claim results.awards[at].points >= results.awards[other].points

  spec theirs = results.awards[other]
  if theirs.placings.find_where(placing => placing.points() == theirs.points) is some(level) {
    find_placing(results, club, session, at, level)
    find_placing(results, club, session, other, level)
    contest.better_score_wins_no_less(
      results.contests[level],
      session.pairs[at].score,
      session.pairs[other].score,
    )
  }
}

// With the rule above, this says that being the newer players never costs a pair points.
pub proof fn less_experience_never_means_a_higher_group(club: Club, newer: Pair, older: Pair) {
  require every held in newer.experience {
    any more in older.experience { held <= more }
  }

  claim newer.own_group(club) >= older.own_group(club)
}

// Points are for finishing well, so rounding up can't give any to the rest of the field.
pub proof fn nothing_is_paid_past_the_last_paid_place(
  results: Results,
  club: Club,
  session: Session,
  at: Size,
  level: Size,
) {
  require results.is_for(club, session), level < club.groups.size
  require at < session.pairs.size, session.pairs[at].competes_in(club.groups[level])

  spec pairs = session.pairs.count(pair => pair.competes_in(club.groups[level]))
  spec placing = results.awards[at].placings[level]
  claim if club.place_row(pairs) is some(row) and placing.place > row.percents.size {
    placing.points() == 0
  }

  the_working_follows_the_tables(results, club, session, at, level)
  if results.contests[level].payout is :pays(paid) and placing.place > paid.percents.size {
    purse.unpaid_places_pool_nothing(paid, placing.place - 1, placing.sharing)
  }
}

proof fn find_placing(results: Results, club: Club, session: Session, at: Size, level: Size) {
  require results.is_for(club, session), level < club.groups.size
  require at < session.pairs.size, session.pairs[at].competes_in(club.groups[level])

  spec held = results.contests[level]
  claim held.is_for(club, results.grade, club.groups[level], session)
  claim held.field.scores.has(session.pairs[at].score) and level < results.awards[at].placings.size
  claim results.awards[at].placings[level] == held.placing(session.pairs[at].score)
}
