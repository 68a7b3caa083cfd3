// Compares the library with a slow model, which was written from the spec and calls none of it.
import ../bridge_awards { Award, Club, Direction, ExactPoints, FieldId, Grade, Group, Name, Pair }
import ../bridge_awards { Payout, Percent, Placing, Points, Prize, Purse, Results, Scope, Score }
import ../bridge_awards { Session }
import ./draws { Draw }

fn is_at_a_table(pair: Pair, group: Group, scope: Scope) -> Bool {
  if scope is :field(field) and field.section != pair.section { return false }
  not pair.experience.any(held => group.under is some(limit) and held >= limit)
}

fn is_in(pair: Pair, group: Group, scope: Scope) -> Bool {
  if scope is :field(field) and field.direction != pair.direction { return false }
  is_at_a_table(pair, group, scope)
}

fn model_grade(club: Club, session: Session) -> Grade {
  club.grades.filter(grade => grade.name == session.grade)[0]
}

fn model_deals_percent(club: Club, session: Session) -> Percent? {
  reached = club.deals.count(band => session.deals >= band.from_deals)
  if reached == 0 { none } else { club.deals[reached - 1].percent }
}

fn model_scopes(club: Club, session: Session) -> List<Scope> {
  var scopes = List<Scope>()
  if session.pairs.is_empty() { scopes.push(:field(FieldId {})) }
  for pair in session.pairs {
    directions: List<Direction?> = if pair.direction is none {
      [none]
    } else {
      [:north_south, :east_west]
    }

    for direction in directions {
      scopes.push_unique(:field(FieldId { section: pair.section, direction }))
    }
  }

  if model_grade(club, session).overall_points_per_table is not none { scopes.push(:overall) }
  scopes
}

// A group's scores, from the highest down.
fn model_scores(session: Session, group: Group, scope: Scope) -> List<Score> {
  var scores = List<Score>()
  for pair in session.pairs {
    if is_in(pair, group, scope) {
      scores.insert(scores.count(other => other > pair.score), pair.score)
    }
  }

  scores
}

fn model_payout(club: Club, session: Session, group: Group, scope: Scope) -> Payout {
  pairs = session.pairs.count(pair => is_in(pair, group, scope))
  if pairs < club.minimum_pairs { return :too_few_pairs }
  deals_percent = model_deals_percent(club, session) else return :too_few_deals

  grade = model_grade(club, session)
  var rate = grade.points_per_table
  if scope is :overall {
    rate = grade.overall_points_per_table else panic("it's ranked overall")
  }

  seated = session.pairs.count(pair => is_at_a_table(pair, group, scope))
  billionths =
    i128(1_000_000_000) * rate.units * seated * deals_percent.units / (1_0000 * 2 * 100_00)
  has_minimum = (grade.minimum_award else 0) > 0 and billionths > 0
  :pays(Purse {
    points_per_table: rate,
    half_tables: seated,
    deals_percent,
    full_award: ExactPoints.units(Int(billionths)),
    percents: club.places[club.places.count(row => pairs >= row.from_pairs) - 1].percents,
    rounding: club.rounding,
    cap: [grade.cap, group.cap].filter_map(cap => cap).min(),
    minimum_award: if has_minimum { grade.minimum_award } else { none },
  })
}

fn model_prize(purse: Purse, places: [Int]) -> Prize {
  var pooled = 0
  for place in places {
    if place <= purse.percents.size { pooled += purse.percents[place - 1].units }
  }

  // The share is the fraction top / bottom, in hundredths of a point.
  top = i128(100) * purse.full_award.units * pooled
  bottom = i128(1_000_000_000) * 100_00 * places.size
  goes_up = match purse.rounding {
    :up => top % bottom > 0
    :down => false
    :nearest => top % bottom * 2 >= bottom
  }

  var uncapped = Points.units(Int(top / bottom) + Int(goes_up)), raised_from: Points? = none
  is_paid = places.any(place => place <= purse.percents.size and purse.percents[place - 1] > 0)
  if is_paid and purse.minimum_award is some(least) and uncapped < least {
    raised_from = uncapped
    uncapped = least
  }

  paid = if purse.cap is some(most) and uncapped > most { most } else { uncapped }
  Prize { percent: Percent.units(pooled), uncapped, points: paid, raised_from }
}

data ModelContest { group: Group, scope: Scope, scores: List<Score>, payout: Payout }

fn model_contests(club: Club, session: Session) -> List<ModelContest> {
  model_scopes(club, session).flat_map(scope => club.groups.map(group => ModelContest {
    group,
    scope,
    scores: model_scores(session, group, scope),
    payout: model_payout(club, session, group, scope),
  }))
}

// Goes through the contests from the top group down, and each pair keeps the best award so far.
fn model_awards(club: Club, session: Session, contests: [ModelContest]) -> List<Award> {
  by_group = club.groups.flat_map(group => contests.filter(contest => contest.group == group))
  session.pairs.map(pair => {
    var placings = List<Placing>(), best: Points = 0, won_in: Name? = none, won_scope: Scope? = none
    for contest in by_group {
      ModelContest { group, scope, scores, payout } = contest
      if not is_in(pair, group, scope) { continue }

      var places = List<Int>()
      for index, score in scores {
        if score == pair.score { places.push(index + 1) }
      }

      prize = if payout is :pays(purse) { model_prize(purse, places) } else { none }
      sharing = places.size
      placings.push(Placing { group: group.name, scope, place: places[0], sharing, prize })
      if prize is some(won) and won.points > best {
        best = won.points
        won_in = group.name
        won_scope = scope
      }
    }

    Award { pair, points: best, won_in, won_scope, placings }
  })
}

fn results_that_match_the_model(draw: Draw) -> Results {
  (club, session) = draw.inputs()
  results = bridge_awards.award_session(club, session)
  expect results.grade == model_grade(club, session)
  expect results.deals == session.deals
  expect results.deals_percent == model_deals_percent(club, session)

  contests = model_contests(club, session)
  expect results.contests.size == contests.size
  for at, contest in results.contests {
    model = contests[at]
    expect (contest.group, contest.scope, contest.field.scores, contest.payout)
      == (model.group.name, model.scope, model.scores.reversed(), model.payout)
  }

  expect results.awards == model_awards(club, session, contests)
  results
}

test "every award and all of its working match the model" (draw: Draw) {
  _ = results_that_match_the_model(draw)
}

test "a session of each size matches the model, and those draws reach the hard cases" {
  all = draws.one_of_each_size().map(draw => results_that_match_the_model(draw))
  given = all.flat_map(results => results.awards)
  placings = given.flat_map(award => award.placings)

  expect [1, 2, 3, 4, 5, 6].all(groups => given.any(award => award.placings.size == groups))
  expect all.any(results => results.grade.name == "grade 3")
  expect all.any(results => results.contests.any(contest => contest.payout is :too_few_deals))
  expect given.any(award => award.points > 0 and award.placings.any(own => own.prize is none))
  expect given.any(award => award.won_in is some(group) and group != "Open")
  expect given.any(award => award.won_scope is some(:overall))
  expect given.any(
    award => award.won_scope is some(:field(FieldId { section: some(_), direction: some(_) }))
  )
  expect given.any(
    award => award.points > 0 and award.placings.count(own => own.points() == award.points) > 1
  )
  expect placings.any(placing => placing.sharing > 2 and placing.points() > 0)
  expect placings.any(placing => placing.prize is some(prize) and 0 < prize.points < prize.uncapped)
  expect placings.any(
    placing => placing.prize is some(prize) and prize.percent > 0 and prize.uncapped == 0
  )

  raised = placings.filter(placing => placing.prize?.raised_from is not none)
  expect raised.any(placing => placing.scope is :overall)
  expect raised.any(placing => placing.sharing > 1)
  expect raised.any(placing => placing.prize?.raised_from == 0)
  expect raised.any(placing => placing.prize is some(prize) and prize.points < prize.uncapped)
  expect all.any(results => results.grade.minimum_award == 0)
  expect all.any(
    results => (results.grade.minimum_award else 0) > 0
      and results.contests.any(contest => contest.payout is :pays(purse) and purse.full_award == 0)
  )
}

test "the order in which pairs are entered makes no difference" (draw: Draw) {
  (club, session) = draw.inputs()
  backward = Session { ..session, pairs: session.pairs.reversed() }
  expect bridge_awards.award_session(club, backward).awards.reversed()
    == bridge_awards.award_session(club, session).awards
}

test "the minimum lowers no award, and gives nothing for an unpaid place" (draw: Draw) {
  (club, session) = draw.inputs()
  plain = Club { ..club, grades: club.grades.map(grade => Grade { ..grade, minimum_award: none }) }
  without = bridge_awards.award_session(plain, session).awards
  for at, award in bridge_awards.award_session(club, session).awards {
    expect award.points >= without[at].points
    for line, placing in award.placings {
      expect placing.points() >= without[at].placings[line].points()
      if (placing.prize?.percent else 0) == 0 { expect placing.points() == 0 }
    }
  }
}

test "no score in another field changes a pair's placings in its own" (draw: Draw) {
  (club, session) = draw.inputs()
  own = session.pairs.first()?.field() else return
  pairs = session.pairs.map(pair => {
    Pair { ..pair, score: if pair.field() == own { pair.score } else { 1 - pair.score } }
  })

  placings = [session, Session { ..session, pairs }].map(played => {
    bridge_awards.award_session(club, played).awards
      .flat_map(award => award.placings.filter(placing => placing.scope == :field(own)))
  })

  expect placings[0] == placings[1]
}
