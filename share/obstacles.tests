import ./route { road }

test "each stretch that's over the limit is named" {
  expect find(road([101, 100, 150], 100, 2))
    == some(:too_far_apart([Leg { from: 0, to: 1 }, Leg { from: 2, to: 3 }]))
}

test "the number of stops that's asked for is the fewest that would do" {
  expect find(road([50, 50, 50, 50, 50], 100, each(0, 1))) == some(:needs_stops(2))
  expect find(road([50, 50, 50, 50, 50], 100, 2)) is none
}

test "there's an obstacle exactly when there's no plan" {
  route = road([3, 1, 4, 1, 5, 2], each(1..18), each(0..7))
  expect (find(route) is none) == (planner.best_plan(route, [2, -1, 0, 3, -4]) is not none)
}
