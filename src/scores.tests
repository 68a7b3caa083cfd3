test "the highest score is first, and a tie uses up the places after it" {
  scores = Field([50, 61.5, -3, 55, 55])
  expect scores.standing(61.5) == Standing { ahead: 0, sharing: 1 }
  expect scores.standing(55) == Standing { ahead: 1, sharing: 2 }
  expect scores.standing(50) == Standing { ahead: 3, sharing: 1 }
  expect scores.standing(-3) == Standing { ahead: 4, sharing: 1 }
}

test "scores that differ at all don't tie" {
  scores = Field([55.0001, 55])
  expect scores.standing(55) == Standing { ahead: 1, sharing: 1 }
}
