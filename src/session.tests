import ../tests/samples { sample_club }

fn group_of(first: Points, second: Points) -> Text {
  club = sample_club()
  pair = Pair { name: "pair", score: 50, experience: [first, second] }
  club.groups[pair.own_group(club)].name
}

test "the more experienced player decides the group" {
  expect group_of(0, 600) == "A"
  expect group_of(600, 0) == "A"
  expect group_of(99, 99) == "C"
}

test "a player who has reached a group's limit is out of it" {
  expect group_of(0, 99.99) == "C"
  expect group_of(0, 100) == "B"
  expect group_of(0, 499.99) == "B"
  expect group_of(0, 500) == "A"
}
