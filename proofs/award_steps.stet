// Steps in the proof that `rank_session` gives the right results.

part of bridge_awards

import ../src/contest { entrants_are_scored }

// Each contest that a pair is about to be placed in has its score.
proof fn every_pair_is_scored(
  by_field: Map<FieldId, List<Contest>>,
  overall: [Contest],
  club: Club,
  grade: Grade,
  session: Session,
) {
  require every pair in session.pairs { by_field.has(pair.field()) }
  require every field, in_field in by_field {
    are_contests_of_scope(in_field, club, grade, :field(field), session)
  }

  require are_contests_of_scope(overall, club, grade, :overall, session)
  claim every pair in session.pairs {
    every level in 0..=pair.own_group(club) {
      by_field[pair.field()][level].field.scores.has(pair.score)
        and (overall.is_empty() or overall[level].field.scores.has(pair.score))
    }
  } by {
    pair_is_scored(by_field[pair.field()], club, grade, :field(pair.field()), session, pair)
    pair_is_scored(overall, club, grade, :overall, session, pair)
  }
}

// What `rank_session` claims follows from what each of its steps does.
proof fn the_results_are_right(
  results: Results,
  by_field: Map<FieldId, List<Contest>>,
  overall: [Contest],
  club: Club,
  order: [FieldId],
  session: Session,
) {
  spec grade = results.grade

  require club.grade(session.grade) == grade, results.deals == session.deals
  require results.deals_percent == club.deal_band(session.deals)?.percent
  require by_field.keys() == order, every pair in session.pairs { order.has(pair.field()) }
  require every field, in_field in by_field {
    are_contests_of_scope(in_field, club, grade, :field(field), session)
  }

  require are_contests_of_scope(overall, club, grade, :overall, session)
  require every field in order { full_awards_fit(club, grade, :field(field), session) }
  require full_awards_fit(club, grade, :overall, session)
  require results.contests == by_field.values().flat_map(in_field => in_field) + overall
  require results.awards.size == session.pairs.size
  require every at, award in results.awards {
    pair = session.pairs[at]
    in_field = by_field[pair.field()][..pair.own_group(club) + 1]
    award.pair == pair
      and award.is_the_largest()
      and are_placings_in(award.placings, pair.score, in_field, overall)
  }

  claim results.is_for(club, session)
  claim are_in_order(results.contests, club, grade, order, session)
  claim every scope: Scope { full_awards_fit(club, grade, scope, session) } by {
    // Any other field is empty, and so gives no awards.
    if scope is :field(field) and not order.has(field) {
      prove every pair in session.pairs { not scope.ranks(pair) }
    }
  }

  spec contests = results.contests
  joining_keeps_the_contests(contests, by_field.values(), overall, club, grade, order, session)
  prove every award in results.awards { award.is_for(club, grade, contests) } by {
    spec in_field = by_field[award.pair.field()]
    placings_come_from_the_contests(award, contests, in_field, overall, club, grade, session)
  }
}

proof fn pair_is_scored(
  contests: [Contest],
  club: Club,
  grade: Grade,
  scope: Scope,
  session: Session,
  pair: Pair,
) {
  require are_contests_of_scope(contests, club, grade, scope, session),
    session.pairs.has(pair),
    scope.ranks(pair)
  claim every level, contest in contests {
    if level <= pair.own_group(club) { contest.field.scores.has(pair.score) }
  } by {
    entrants_are_scored(contest, club, grade, club.groups[level], session, pair)
  }
}

proof fn joining_keeps_the_contests(
  contests: [Contest],
  by_field: [List<Contest>],
  overall: [Contest],
  club: Club,
  grade: Grade,
  order: [FieldId],
  session: Session,
) {
  require contests == by_field.flat_map(in_field => in_field) + overall
  require by_field.size == order.size,
    are_contests_of_scope(overall, club, grade, :overall, session)
  require every turn, field in order {
    are_contests_of_scope(by_field[turn], club, grade, :field(field), session)
  }

  claim are_in_order(contests, club, grade, order, session)
  claim every contest in contests {
    any group in club.groups { contest.is_for(club, grade, group, session) }
  }

  claim every in_field in by_field {
    every contest in in_field { contests.has(contest) }
  }

  claim every contest in overall { contests.has(contest) }

  blocks_keep_their_places(by_field, club.groups.size)
}

proof fn blocks_keep_their_places(blocks: [List<Contest>], size: Size) {
  require every block in blocks { block.size == size }

  spec joined = blocks.flat_map(block => block)
  claim joined.size == blocks.size * size
  claim every turn, block in blocks {
    (turn + 1) * size <= joined.size and joined[turn * size..(turn + 1) * size] == block
  }

  if blocks.size > 0 { blocks_keep_their_places(blocks[..blocks.size - 1], size) }
}

proof fn placings_come_from_the_contests(
  award: Award,
  contests: [Contest],
  in_field: [Contest],
  overall: [Contest],
  club: Club,
  grade: Grade,
  session: Session,
) {
  require are_contests_of_scope(in_field, club, grade, :field(award.pair.field()), session)
  require are_contests_of_scope(overall, club, grade, :overall, session)
  require every contest in in_field { contests.has(contest) },
    every contest in overall { contests.has(contest) }
  require are_placings_in(
    award.placings,
    award.pair.score,
    in_field[..award.pair.own_group(club) + 1],
    overall,
  )
  require award.is_the_largest()
  claim award.is_for(club, grade, contests)
}
