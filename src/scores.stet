// Finds where a score stands among the others in a contest.

must only panic explicitly

// Matchpoints, a percentage or IMPs, which may be negative. The highest wins.
pub type Score = Decimal(4)

// Pairs with equal scores occupy the `sharing` places that follow the `ahead` better ones.
pub data Standing { ahead: Size, sharing: Size }

// One contest's scores, from the lowest up. Despite its name, which callers use, this isn't a field
// of the session. That's a `FieldId`.
pub type Field { pub readonly scores: List<Score> }
  claim @scores.is_sorted()

pub fn Field.new(take scores: List<Score>) -> Field {
  claim is_permutation(result.scores, old scores)

  scores.sort()
  Field { scores }
}

pub fn Field.standing(self, score: Score) -> Standing {
  claim result.ahead == @scores.count(other => other > score)
  claim result.sharing == @scores.count(other => other == score)

  first_equal = @scores.partition_point(other => other < score)
  first_better = @scores.partition_point(other => other <= score)
  Standing { ahead: @scores.size - first_better, sharing: first_better - first_equal }
}
