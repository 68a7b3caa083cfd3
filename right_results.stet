// What it means for results to be right. `award_session` claims this of its answer, and
// promises.stet proves the rules from it. None of it is ever run.

part of bridge_awards

// Whether these are the right results for the club and the session.
pub spec fn Results.is_for(self, club: Club, session: Session) -> Bool {
  club.grade(session.grade) == @grade
    and @deals == session.deals
    and @deals_percent == club.deal_band(session.deals)?.percent
    and @awards.size == session.pairs.size
    and every contest in @contests {
      any group in club.groups { contest.is_for(club, @grade, group, session) }
    }
    and every at, award in @awards {
      award.pair == session.pairs[at] and award.is_for(club, @grade, @contests)
    }
}

// Whether no group's full award in this scope is too large to work out.
spec fn full_awards_fit(club: Club, grade: Grade, scope: Scope, session: Session) -> Bool {
  every group in club.groups { not contest.is_too_large(club, grade, group, scope, session) }
}

// Whether these are the contests of each field in turn, and then any overall ones.
pub spec fn are_in_order(
  contests: [Contest],
  club: Club,
  grade: Grade,
  order: [FieldId],
  session: Session,
) -> Bool {
  groups = club.groups.size
  contests.size >= order.size * groups
    and every turn, field in order {
      are_contests_of_scope(
        contests[turn * groups..(turn + 1) * groups],
        club,
        grade,
        :field(field),
        session,
      )
    }
    and are_contests_of_scope(contests[order.size * groups..], club, grade, :overall, session)
}

// Whether these are a scope's contests, from the top group down.
spec fn are_contests_of_scope(
  contests: [Contest],
  club: Club,
  grade: Grade,
  scope: Scope,
  session: Session,
) -> Bool {
  contests.size == (if scope.rate(grade) is none { 0 } else { club.groups.size })
    and every level, contest in contests {
      contest.scope == scope and contest.is_for(club, grade, club.groups[level], session)
    }
}

spec fn ranks_overall(grade: Grade) -> Bool { grade.overall_points_per_table is not none }

// A pair's placings go from the top group down, and a group's `level` is its index in the club. If
// the session is ranked overall too, each group has two lines: first the field's, then the overall.
spec fn lines_for(groups: Int, has_overall: Bool) -> Int {
  if has_overall { 2 * groups } else { groups }
}

spec fn level_of(line: Int, has_overall: Bool) -> Int {
  if has_overall { line / 2 } else { line }
}

spec fn is_overall_line(line: Int, has_overall: Bool) -> Bool { has_overall and line % 2 == 1 }

// Whether these are a score's placings in each of the field's contests, and in any overall ones.
spec fn are_placings_in(
  placings: [Placing],
  score: Score,
  in_field: [Contest],
  overall: [Contest],
) -> Bool {
  has_overall = overall.size > 0
  placings.size == lines_for(in_field.size, has_overall)
    and (if has_overall { in_field.size <= overall.size })
    and every line, placing in placings {
      level = level_of(line, has_overall)
      if is_overall_line(line, has_overall) {
        overall[level].gives(score, placing)
      } else {
        in_field[level].gives(score, placing)
      }
    }
}

// Whether the pair is ranked where it should be, by these contests, and has the largest award.
spec fn Award.is_for(self, club: Club, grade: Grade, contests: [Contest]) -> Bool {
  @lists_its_contests(club, grade)
    and every placing in @placings {
      any contest in contests { contest.gives(@pair.score, placing) }
    }
    and @is_the_largest()
}

// Whether the placings go from the top group to the pair's own, each in its field and any overall.
spec fn Award.lists_its_contests(self, club: Club, grade: Grade) -> Bool {
  groups = @pair.own_group(club) + 1
  has_overall = ranks_overall(grade)
  @placings.size == lines_for(groups, has_overall) and every line, placing in @placings {
    placing.group == club.groups[level_of(line, has_overall)].name
      and if is_overall_line(line, has_overall) {
        placing.scope is :overall
      } else {
        placing.scope == :field(@pair.field())
      }
  }
}

// Whether the pair has the largest of its awards, and the first placing that paid it is the source.
spec fn Award.is_the_largest(self) -> Bool {
  every placing in @placings { placing.points() <= @points } and any line, source in @placings {
    @is_first_paid_in(line)
      and if @points > 0 {
        @won_in == source.group and @won_scope == source.scope
      } else {
        @won_in is none and @won_scope is none
      }
  }
}

// Whether the placing at this index paid the pair its award, and each earlier one paid it less.
pub spec fn Award.is_first_paid_in(self, line: Int) -> Bool {
  0 <= line < @placings.size
    and @placings[line].points() == @points
    and every earlier in 0..line { @placings[earlier].points() < @points }
}
