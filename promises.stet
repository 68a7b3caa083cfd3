// The rules in NOTES.md, proved from `Results.is_for`, which `award_session` claims of its answer.
// In each, `at` is a pair's index in the session, and `placing` is a line of that pair's working.
// What follows a rule's claims is only its proof, whose steps are in proofs/promise_steps.stet.

part of bridge_awards

import ./src/club { a_name_stands_for_one_group }
import ./src/contest { better_score_wins_no_less, equal_counts_place_alike }
import ./src/purse { a_tie_is_paid_if_its_first_place_is }

// Whether the pair's working has this placing, and it's in this one of the club's groups.
pub spec fn Results.lists(self, at: Int, placing: Placing, club: Club, group: Group) -> Bool {
  0 <= at < @awards.size
    and @awards[at].placings.has(placing)
    and club.groups.has(group)
    and placing.group == group.name
}

// The contest that has a placing's group and scope.
pub spec fn Results.contest_of(self, placing: Placing) -> Contest? {
  index = try @contests.find_where(
    contest => contest.group == placing.group and contest.scope == placing.scope
  )
  @contests[index]
}

// Who is ranked together, in the rules' own words and not the code's.
pub spec fn is_ranked_in(pair: Pair, group: Group, scope: Scope) -> Bool {
  counts_for_tables(pair, group, scope)
    and if scope is :field(field) { pair.direction == field.direction }
}

pub spec fn counts_for_tables(pair: Pair, group: Group, scope: Scope) -> Bool {
  pair.competes_in(group) and if scope is :field(field) { pair.section == field.section }
}

pub proof fn pairs_are_ranked_in_their_groups(
  results: Results,
  club: Club,
  session: Session,
  at: Size,
  level: Size,
  scope: Scope,
) {
  require results.is_for(club, session), at < session.pairs.size, level < club.groups.size

  spec pair = session.pairs[at]
  spec group = club.groups[level]
  spec placings = results.awards[at].placings
  claim results.awards[at].pair == pair
  claim (any placing in placings { placing.group == group.name and placing.scope == scope })
    == (is_ranked_in(pair, group, scope)
      and (scope is :field(_) or results.grade.overall_points_per_table is not none))

  // It has no other placings, and none twice.
  claim every placing in placings {
    any own in club.groups { own.name == placing.group }
  }

  claim every j in 0..placings.size {
    every i in 0..j {
      placings[i].group != placings[j].group or placings[i].scope != placings[j].scope
    }
  }

  a_name_stands_for_one_group(club)
  prove results.awards[at].lists_its_contests(club, results.grade)

  // These are the two lines that the group has, if the pair is also ranked overall.
  if pair.competes_in(group) and ranks_overall(results.grade) {
    spec lines_above = lines_for(level, has_overall: true)
    spec (in_field, overall) = (placings[lines_above], placings[lines_above + 1])
    prove in_field.group == group.name and in_field.scope == :field(pair.field())
    prove overall.group == group.name and overall.scope is :overall
  }
}

pub proof fn a_place_counts_the_better_scores(
  results: Results,
  club: Club,
  session: Session,
  at: Size,
  group: Group,
  placing: Placing,
) {
  require results.is_for(club, session), results.lists(at, placing, club, group)

  spec score = session.pairs[at].score
  claim placing.place
    == 1 + session.pairs.count(
      other => is_ranked_in(other, group, placing.scope) and other.score > score
    )
  claim placing.sharing == session.pairs.count(
    other => is_ranked_in(other, group, placing.scope) and other.score == score
  )

  find_contest(results, club, session, at, group, placing)
}

pub proof fn a_pair_receives_its_largest_award(
  results: Results,
  club: Club,
  session: Session,
  at: Size,
) {
  require results.is_for(club, session), at < session.pairs.size

  spec award = results.awards[at]
  claim every placing in award.placings { placing.points() <= award.points }
  claim any placing in award.placings { placing.points() == award.points }
}

pub proof fn the_source_is_the_highest_group_that_paid(
  results: Results,
  club: Club,
  session: Session,
  at: Size,
  level: Size,
) {
  require results.is_for(club, session), at < session.pairs.size, level < club.groups.size

  spec award = results.awards[at]
  claim (award.won_in is none) == (award.points == 0)
  claim (award.won_scope is none) == (award.points == 0)
  claim award.points == 0 or any source in award.placings {
    award.won_in == source.group
      and award.won_scope == source.scope
      and source.points() == award.points
  }

  // No higher group paid as much, and if the source is overall, nor did that group in the field.
  claim if award.won_in == club.groups[level].name {
    every placing in award.placings {
      if placing.points() == award.points {
        every higher in 0..level { placing.group != club.groups[higher].name }
          and if award.won_in == placing.group and placing.scope is :field(_) {
            award.won_scope == placing.scope
          }
      }
    }
  }

  a_name_stands_for_one_group(club)
  prove every line, placing in award.placings {
    every index, group in club.groups {
      (placing.group == group.name) == (index == level_of(line, ranks_overall(results.grade)))
    }
  }
}

pub proof fn tied_pairs_are_paid_alike(
  results: Results,
  club: Club,
  session: Session,
  at: Size,
  other: Size,
  group: Group,
  placing: Placing,
  theirs: Placing,
) {
  require results.is_for(club, session), placing.scope == theirs.scope
  require results.lists(at, placing, club, group), results.lists(other, theirs, club, group)
  require session.pairs[at].score == session.pairs[other].score
  claim placing == theirs

  find_contest(results, club, session, at, group, placing)
  find_contest(results, club, session, other, group, theirs)
}

pub proof fn a_small_group_gives_nothing(
  results: Results,
  club: Club,
  session: Session,
  at: Size,
  group: Group,
  placing: Placing,
) {
  require results.is_for(club, session), results.lists(at, placing, club, group)
  require session.pairs.count(pair => is_ranked_in(pair, group, placing.scope)) < club.minimum_pairs
  claim placing.points() == 0

  the_working_follows_the_tables(results, club, session, at, group, placing)
}

// README.md's steps 1 to 3, from the club's tables and the session to each figure of the working.
pub proof fn the_working_follows_the_tables(
  results: Results,
  club: Club,
  session: Session,
  at: Size,
  group: Group,
  placing: Placing,
) {
  require results.is_for(club, session), results.lists(at, placing, club, group)

  spec pairs = session.pairs.count(pair => is_ranked_in(pair, group, placing.scope))
  spec seated = session.pairs.count(pair => counts_for_tables(pair, group, placing.scope))
  claim (placing.prize is not none)
    == (pairs >= club.minimum_pairs and session.deals >= club.deals[0].from_deals)
  claim if placing.prize is some(prize) {
    results.contest_of(placing) is some(contest)
      and contest.payout is :pays(purse)
      and results.deals_percent is some(for_deals)
      and purse.deals_percent == for_deals
      and (if placing.scope is :overall {
        results.grade.overall_points_per_table == purse.points_per_table
      } else {
        results.grade.points_per_table == purse.points_per_table
      })
      and purse.half_tables == seated
      and purse.full_award.units
        == points.exact_full_award(purse.points_per_table.units, seated, for_deals.units)
      and club.place_row(pairs)?.percents == purse.percents
      and prize.percent.units == purse.pooled_percent(placing.place - 1, placing.sharing)
      and (prize.raised_from else prize.uncapped).units == points.rounded_share(
        purse.full_award.units, prize.percent.units, placing.sharing, club.rounding,
      )
  }

  // A share is raised just if it's for a paid place and is below a minimum that applies.
  spec least = results.grade.minimum_award else 0
  claim if placing.prize is some(prize) {
    results.contest_of(placing) is some(contest)
      and contest.payout is :pays(purse)
      and (if least > 0 and purse.full_award > 0 {
        purse.minimum_award == least
      } else {
        purse.minimum_award is none
      })
      and (prize.raised_from is not none)
        == (purse.full_award > 0
          and prize.percent > 0
          and (prize.raised_from else prize.uncapped) < least)
      and if prize.raised_from is not none { prize.uncapped == least }
  }

  // Only a cap can take anything off. That both caps hold is the next rule.
  claim if placing.prize is some(prize) {
    placing.points() == prize.points
      and prize.points <= prize.uncapped
      and (prize.points == prize.uncapped
        or group.cap == prize.points
        or results.grade.cap == prize.points)
  }

  find_contest(results, club, session, at, group, placing)
}

pub proof fn no_group_pays_above_a_cap(
  results: Results,
  club: Club,
  session: Session,
  at: Size,
  group: Group,
  placing: Placing,
) {
  require results.is_for(club, session), results.lists(at, placing, club, group)
  claim if group.cap is some(cap) { placing.points() <= cap }
  claim if results.grade.cap is some(cap) { placing.points() <= cap }

  find_contest(results, club, session, at, group, placing)
}

// "We placed, and our share came to something, but we got nothing."
pub proof fn no_cap_takes_a_whole_award(
  results: Results,
  club: Club,
  session: Session,
  at: Size,
  group: Group,
  placing: Placing,
) {
  require results.is_for(club, session), results.lists(at, placing, club, group)
  claim if placing.prize is some(prize) and prize.uncapped > 0 { placing.points() > 0 }

  find_contest(results, club, session, at, group, placing)
}

// The harm that a director would hear about first: "We beat them, and they got more."
pub proof fn doing_better_never_costs_points(
  results: Results,
  club: Club,
  session: Session,
  at: Size,
  other: Size,
) {
  require results.is_for(club, session), at < session.pairs.size, other < session.pairs.size
  require session.pairs[at].section == session.pairs[other].section
  require session.pairs[at].direction == session.pairs[other].direction
  require session.pairs[at].score >= session.pairs[other].score
  require session.pairs[at].own_group(club) >= session.pairs[other].own_group(club)
  claim results.awards[at].points >= results.awards[other].points

  spec theirs = results.awards[other]
  if theirs.placings.find_where(placing => placing.points() == theirs.points) is some(line) {
    spec group = club.groups[level_of(line, ranks_overall(results.grade))]
    find_contest(results, club, session, at, group, results.awards[at].placings[line])
    find_contest(results, club, session, other, group, theirs.placings[line])
    if results.contest_of(theirs.placings[line]) is some(contest) {
      better_score_wins_no_less(contest, session.pairs[at].score, session.pairs[other].score)
    }
  }
}

// And the next: "They corrected a score in the other direction, and it cost us our win."
pub proof fn other_fields_change_nothing(
  results: Results,
  club: Club,
  session: Session,
  at: Size,
  group: Group,
  placing: Placing,
  corrected: Session,
  new_results: Results,
  new_placing: Placing,
) {
  require results.is_for(club, session), results.lists(at, placing, club, group)
  require new_results.is_for(club, corrected), new_results.lists(at, new_placing, club, group)
  require placing.scope is :field(_), new_placing.scope == placing.scope
  require corrected.grade == session.grade, corrected.deals == session.deals
  require corrected.pairs.size == session.pairs.size,
    every index, pair in session.pairs {
      now = corrected.pairs[index]
      now.section == pair.section
        and now.direction == pair.direction
        and now.experience == pair.experience
        and (now.score == pair.score or placing.scope != :field(pair.field()))
    }

  claim new_placing == placing

  find_contest(results, club, session, at, group, placing)
  find_contest(new_results, club, corrected, at, group, new_placing)

  spec scope = placing.scope
  spec score = session.pairs[at].score
  prove scope == :field(session.pairs[at].field())
  prove corrected.pairs[at].score == score
  count_alike(session.pairs, corrected.pairs, pair => is_ranked_in(pair, group, scope))
  count_alike(session.pairs, corrected.pairs, pair => counts_for_tables(pair, group, scope))
  count_alike(
    session.pairs,
    corrected.pairs,
    pair => is_ranked_in(pair, group, scope) and pair.score > score,
  )
  count_alike(
    session.pairs,
    corrected.pairs,
    pair => is_ranked_in(pair, group, scope) and pair.score == score,
  )
  if results.contest_of(placing) is some(contest)
      and new_results.contest_of(new_placing) is some(new_contest) {
    prove placing.place == new_placing.place and placing.sharing == new_placing.sharing
    prove contest.field.scores.count(other => other > score) == placing.place - 1
    prove new_contest.gives(score, new_placing)
    prove new_contest.field.scores.count(other => other > score) == new_placing.place - 1
    equal_counts_place_alike(contest, new_contest, score, placing)
  }
}

// Being the newer players never costs a pair points, by this and `doing_better_never_costs_points`.
pub proof fn less_experience_never_means_a_higher_group(club: Club, newer: Pair, older: Pair) {
  require every held in newer.experience {
    any more in older.experience { held <= more }
  }

  claim newer.own_group(club) >= older.own_group(club)
}

// Points are for finishing well, so neither rounding up nor a minimum award can give any to the
// other pairs. A row's places may end with some at 0%.
pub proof fn nothing_is_paid_past_the_last_paid_place(
  results: Results,
  club: Club,
  session: Session,
  at: Size,
  group: Group,
  placing: Placing,
) {
  require results.is_for(club, session), results.lists(at, placing, club, group)

  spec pairs = session.pairs.count(pair => is_ranked_in(pair, group, placing.scope))
  claim if club.place_row(pairs) is some(row)
      and (placing.place > row.percents.size or row.percents[placing.place - 1] == 0) {
    placing.points() == 0
  }

  find_contest(results, club, session, at, group, placing)
  if results.contest_of(placing) is some(contest) and contest.payout is :pays(purse) {
    a_tie_is_paid_if_its_first_place_is(purse, placing.place - 1, placing.sharing)
  }
}

// "You promised a minimum for placing, and we got less." Only a group's cap can be the reason.
pub proof fn a_paid_place_receives_the_minimum(
  results: Results,
  club: Club,
  session: Session,
  at: Size,
  group: Group,
  placing: Placing,
  place: Size,
) {
  require results.is_for(club, session), results.lists(at, placing, club, group)
  require placing.place <= place < placing.place + placing.sharing
  claim if results.grade.minimum_award is some(least)
      and results.contest_of(placing) is some(contest)
      and contest.payout is :pays(purse)
      and purse.full_award > 0
      and 1 <= place <= purse.percents.size
      and purse.percents[place - 1] > 0 {
    placing.points() >= least or group.cap == placing.points()
  }

  find_contest(results, club, session, at, group, placing)
  if results.contest_of(placing) is some(contest) and contest.payout is :pays(purse) {
    a_tie_is_paid_if_its_first_place_is(purse, placing.place - 1, placing.sharing)
  }
}

// "We'd have won more before the club brought in its minimum."
pub proof fn the_minimum_never_lowers_an_award(
  results: Results,
  club: Club,
  session: Session,
  at: Size,
  plain_club: Club,
  plain: Results,
) {
  require results.is_for(club, session), plain.is_for(plain_club, session), at < session.pairs.size
  require plain_club == Club { ..club, grades: plain_club.grades }
  require plain.grade == Grade { ..results.grade, minimum_award: none }

  spec placings = results.awards[at].placings
  spec plain_placings = plain.awards[at].placings
  claim placings.size == plain_placings.size
  claim every line, placing in placings { placing.points() >= plain_placings[line].points() } by {
    spec group = club.groups[level_of(line, ranks_overall(results.grade))]
    the_minimum_never_lowers_a_placing(
      results,
      club,
      session,
      at,
      group,
      placing,
      plain_club,
      plain,
      plain_placings[line],
    )
  }

  claim results.awards[at].points >= plain.awards[at].points
}
