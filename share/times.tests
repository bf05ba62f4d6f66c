import ./route { Timetable, road, with_nights }

fn leaving_and_arriving(route: Route, stops: [Place]) -> List<(Int, Int)> {
  (of_legs(route, stops) else never).map(leg => (leg.leaves, leg.arrives))
}

test "a day begins 24 hours after the one before, or after the shortest rest if that's later" {
  // The first day ends at 1,030, and its rest at 1,450. The second day is short.
  route = with_nights(road([500, 500, 100, 950], 1_000, 3), 1_000, 2, [2, 3])
  expect leaving_and_arriving(route, [1, 2, 3])
    == [(0, 500), (530, 1_030), (1_450, 1_550), (2_890, 3_840)]
}

test "a break doesn't end a day, however long it is" {
  timetable = Timetable { break_minutes: 1_440, longest_day: 20, shortest_rest: 1, most_nights: 1 }
  route = Route { ..with_nights(road([10, 10, 10], 10, 2), 20, 1, [1, 2]), timetable }
  expect route.nights([1, 2]) == some([2])
  expect leaving_and_arriving(route, [1, 2]) == [(0, 10), (1_450, 1_460), (1_461, 1_471)]
}

test "a run with no timetable has no times" { expect of_legs(road([10], 10, 0), []) is none }
