// Steps in the proofs of promises.stet.

part of bridge_awards

import ../src/contest { scores_count_like_pairs }

proof fn find_contest(
  results: Results,
  club: Club,
  session: Session,
  at: Size,
  group: Group,
  placing: Placing,
) {
  require results.is_for(club, session), results.lists(at, placing, club, group)

  spec score = session.pairs[at].score
  spec scope = placing.scope
  claim results.contest_of(placing) is some(contest)
    and contest.gives(score, placing)
    and contest.payout.follows_tables(
      club,
      results.grade,
      group,
      scope,
      session.pairs.count(pair => is_ranked_in(pair, group, scope)),
      session.pairs.count(pair => counts_for_tables(pair, group, scope)),
      session.deals,
    )
  claim placing.place
    == 1 + session.pairs.count(pair => is_ranked_in(pair, group, scope) and pair.score > score)
  claim placing.sharing
    == session.pairs.count(pair => is_ranked_in(pair, group, scope) and pair.score == score)

  a_name_stands_for_one_group(club)
  prove every contest in results.contests {
    if contest.group == group.name { contest.is_for(club, results.grade, group, session) }
  }

  prove results.contest_of(placing) is not none
  prove any giver in results.contests { giver.gives(score, placing) }
  if results.contest_of(placing) is some(contest) {
    count_contest(contest, club, results.grade, group, session, score)
    prove every giver in results.contests {
      if giver.gives(score, placing) { contest.gives(score, placing) }
    } by {
      count_contest(giver, club, results.grade, group, session, score)
      equal_counts_place_alike(giver, contest, score, placing)
    }
  }
}

proof fn the_minimum_never_lowers_a_placing(
  results: Results,
  club: Club,
  session: Session,
  at: Size,
  group: Group,
  placing: Placing,
  plain_club: Club,
  plain: Results,
  plain_placing: Placing,
) {
  require results.is_for(club, session), results.lists(at, placing, club, group)
  require plain.is_for(plain_club, session), plain.lists(at, plain_placing, plain_club, group)
  require plain_club == Club { ..club, grades: plain_club.grades }
  require plain.grade == Grade { ..results.grade, minimum_award: none }
  require plain_placing.scope == placing.scope
  claim placing.points() >= plain_placing.points()

  find_contest(results, club, session, at, group, placing)
  find_contest(plain, plain_club, session, at, group, plain_placing)
}

// Restates a contest's counts in the words of the rules above.
proof fn count_contest(
  contest: Contest,
  club: Club,
  grade: Grade,
  group: Group,
  session: Session,
  score: Score,
) {
  require contest.is_for(club, grade, group, session)

  spec pairs = session.pairs.count(pair => is_ranked_in(pair, group, contest.scope))
  spec seated = session.pairs.count(pair => counts_for_tables(pair, group, contest.scope))
  claim contest.payout.follows_tables(
    club, grade, group, contest.scope, pairs, seated, session.deals,
  )
  claim contest.field.scores.count(other => other > score)
    == session.pairs.count(pair => is_ranked_in(pair, group, contest.scope) and pair.score > score)
  claim contest.field.scores.count(other => other == score)
    == session.pairs.count(pair => is_ranked_in(pair, group, contest.scope) and pair.score == score)

  scores_count_like_pairs(contest, club, grade, group, session, score)
  prove pairs == contest.field.scores.size
  prove seated == session.pairs.count(pair => contest.scope.seats(pair) and pair.competes_in(group))
}

proof fn count_alike(these: [Pair], those: [Pair], counts: fn(Pair) -> Bool) {
  require these.size == those.size, every at, pair in these { counts(pair) == counts(those[at]) }
  claim these.count(counts) == those.count(counts)
}
