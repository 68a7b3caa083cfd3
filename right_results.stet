// What it means for results to be right. `award_session` claims this of its answer, and
// promises.stet proves the rules from it. None of it is ever run.

part of bridge_awards

// Whether these are the right results for the club and the session.
pub spec fn Results.is_for(self, club: Club, session: Session) -> Bool {
  club.grade(session.grade) == @grade
    and @deals == session.deals
    and @deals_percent == club.deal_band(session.deals)?.percent
    and @awards.size == session.pairs.size
    and every contest in @contests {
      any group in club.groups { contest.is_for(club, @grade, group, session) }
    }
    and every at, award in @awards {
      award.pair == session.pairs[at] and award.is_for(club, @grade, @contests)
    }
}

// Whether no group's full award in this scope is too large to work out.
spec fn full_awards_fit(club: Club, grade: Grade, scope: Scope, session: Session) -> Bool {
  every group in club.groups { not contest.is_too_large(club, grade, group, scope, session) }
}

// Whether these are the contests of each field in turn, and then any overall ones.
pub spec fn are_in_order(
  contests: [Contest],
  club: Club,
  grade: Grade,
  order: [FieldId],
  session: Session,
) -> Bool {
  groups = club.groups.size
  contests.size >= order.size * groups
    and every turn, field in order {
      are_contests_of_scope(
        contests[turn * groups..(turn + 1) * groups],
        club,
        grade,
        :field(field),
        session,
      )
    }
    and are_contests_of_scope(contests[order.size * groups..], club, grade, :overall, session)
}

// Whether these are a scope's contests, from the top group down.
spec fn are_contests_of_scope(
  contests: [Contest],
  club: Club,
  grade: Grade,
  scope: Scope,
  session: Session,
) -> Bool {
  contests.size == (if scope.rate(grade) is none { 0 } else { club.groups.size })
    and every level, contest in contests {
      contest.scope == scope and contest.is_for(club, grade, club.groups[level], session)
    }
}

// Whether these are a score's placings in each contest, with each overall one after the field's.
spec fn are_placings_in(
  placings: [Placing],
  score: Score,
  in_field: [Contest],
  overall: [Contest],
) -> Bool {
  if overall.size == 0 {
    placings.size == in_field.size
      and every line, placing in placings { in_field[line].gives(score, placing) }
  } else {
    placings.size == 2 * in_field.size
      and in_field.size <= overall.size
      and every line, placing in placings {
        if line % 2 == 0 {
          in_field[line / 2].gives(score, placing)
        } else {
          overall[line / 2].gives(score, placing)
        }
      }
  }
}

// Whether the pair is ranked where it should be, by these contests, and has the largest award.
spec fn Award.is_for(self, club: Club, grade: Grade, contests: [Contest]) -> Bool {
  @lists_its_contests(club, grade)
    and every placing in @placings {
      any contest in contests { contest.gives(@pair.score, placing) }
    }
    and @is_the_largest()
}

// Whether the placings go from the top group to the pair's own, each in its field and any overall.
spec fn Award.lists_its_contests(self, club: Club, grade: Grade) -> Bool {
  groups = @pair.own_group(club) + 1
  if grade.overall_points_per_table is none {
    @placings.size == groups and every line, placing in @placings {
      placing.group == club.groups[line].name and placing.scope == :field(@pair.field())
    }
  } else {
    @placings.size == 2 * groups and every line, placing in @placings {
      placing.group == club.groups[line / 2].name
        and if line % 2 == 0 {
          placing.scope == :field(@pair.field())
        } else {
          placing.scope is :overall
        }
    }
  }
}

// Whether the pair has the largest of its awards, and the first placing that paid it is the source.
spec fn Award.is_the_largest(self) -> Bool {
  every placing in @placings { placing.points() <= @points } and any line, source in @placings {
    @is_first_paid_in(line)
      and if @points > 0 {
        @won_in == source.group and @won_scope == source.scope
      } else {
        @won_in is none and @won_scope is none
      }
  }
}

// Whether the placing at this index paid the pair its award, and each earlier one paid it less.
pub spec fn Award.is_first_paid_in(self, line: Int) -> Bool {
  0 <= line < @placings.size
    and @placings[line].points() == @points
    and every earlier in 0..line { @placings[earlier].points() < @points }
}

// The index of the group that a line of a pair's working is about.
spec fn level_of(line: Int, grade: Grade) -> Int {
  if grade.overall_points_per_table is none { line } else { line / 2 }
}
