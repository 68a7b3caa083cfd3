// Holds every contest of a session, and gives each pair the largest of its awards.

part of bridge_awards

fn rank_session(club: Club, grade: Grade, session: Session) -> Results {
  proved require club.grade(session.grade) == grade
  claim if succeeds {
    result.is_for(club, session)
      and are_in_order(result.contests, club, grade, fields.in_order(session.pairs), session)
      and every scope: Scope { full_awards_fit(club, grade, scope, session) }
  }

  claim if fails TooLarge(refusal) { refusal.is_true(club, grade, session) }

  order = fields.in_order(session.pairs)
  by_field = contests_by_field(club, grade, order, session)
  overall = hold_contests(club, grade, :overall, session)
  contests = by_field.values().flat_map(in_field => in_field) + overall
  proof every_pair_is_scored(by_field, overall, club, grade, session)

  awards = session.pairs.map(pair => {
    award_pair(pair, by_field[pair.field()][..pair.own_group(club) + 1], overall)
  })

  deals_percent = club.deal_band(session.deals)?.percent
  results = Results { grade, deals: session.deals, deals_percent, contests, awards }
  proof the_results_are_right(results, by_field, overall, club, order, session)
  results
}

fn contests_by_field(
  club: Club,
  grade: Grade,
  order: [FieldId],
  session: Session,
) -> Map<FieldId, List<Contest>> {
  proved require order.all_distinct(field => field)
  claim if succeeds {
    result.keys() == order
      and every field in order { result.has(field) }
      and every field, contests in result {
        are_contests_of_scope(contests, club, grade, :field(field), session)
      }
  }

  claim if succeeds {
    every field in order { full_awards_fit(club, grade, :field(field), session) }
  }

  claim if fails TooLarge(refusal) { refusal.is_true(club, grade, session) }

  // Each field looks only at its own section, since a session may have thousands.
  sections = session.pairs.group_by(pair => pair.section)
  Map.of(order, field => {
    pairs = sections.get(field.section) else []
    section = Session { grade: session.grade, deals: session.deals, pairs }
    proof contest.only_the_section_counts(club, grade, field, section, session)
    (field, hold_contests(club, grade, :field(field), section))
  })
}

// Returns each group's contest from the top down, or no contests if the grade doesn't rank the
// scope.
fn hold_contests(club: Club, grade: Grade, scope: Scope, session: Session) -> List<Contest> {
  claim if succeeds { are_contests_of_scope(result, club, grade, scope, session) }
  claim succeeds == full_awards_fit(club, grade, scope, session)
  claim if fails TooLarge(refusal) {
    refusal.scope == scope and refusal.is_true(club, grade, session)
  }

  if scope.rate(grade) is none { return [] }
  club.groups.map(group => Contest(club, grade, group, scope, session))
}

// `in_field` goes down to the pair's own group. `overall` has every group, or none.
fn award_pair(pair: Pair, in_field: [Contest], overall: [Contest]) -> Award {
  require in_field.size >= 1
  proved require every contest in in_field { contest.field.scores.has(pair.score) }
  proved require overall.is_empty()
    or (in_field.size <= overall.size
      and every level in 0..in_field.size { overall[level].field.scores.has(pair.score) })
  claim result.pair == pair and result.is_the_largest()
  claim are_placings_in(result.placings, pair.score, in_field, overall)

  var placings = List<Placing>()
  for level, contest in in_field {
    placings.push(contest.placing(pair.score))
    if overall.get(level) is some(wider) { placings.push(wider.placing(pair.score)) }
  }

  // Of equal awards this finds the first, which is the one to name as the source.
  best = placings.max_by(placing => placing.points()) else never
  points = best.points()
  if points == 0 {
    return Award { pair, points, won_in: none, won_scope: none, placings }
  }

  Award { pair, points, won_in: best.group, won_scope: best.scope, placings }
}
