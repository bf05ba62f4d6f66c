// A route whose stretches take these minutes. Its stops are named "Stop 1" and so on.
pub fn road(stretches: [Int], longest_leg: Int, most_stops: Int) -> Route {
  Route {
    origin: "Start",
    stops: List.filled_by(stretches.size - 1, i => Stop {
      id: i,
      name: "Stop {i + 1}",
      minutes: stretches[i],
    }),
    destination: "Finish",
    final_minutes: stretches[stretches.size - 1],
    longest_leg,
    most_stops,
  }
}

test "a plan's legs run from the origin, through its stops, to the destination" {
  route = road([10, 20, 40, 80], 100, 3)
  legs = route.legs([1, 3])
  expect legs.map(leg => route.name_of(leg.from)) == ["Start", "Stop 1", "Stop 3"]
  expect legs.map(leg => route.name_of(leg.to)) == ["Stop 1", "Stop 3", "Finish"]
  expect legs.map(leg => route.minutes_between(leg.from, leg.to)) == [10, 60, 80]
  expect route.total_minutes() == 150
}

test "the first, a middle or the last leg may be as long as the limit, and no longer" {
  stretches = each([100, 5, 5], [5, 100, 5], [5, 5, 100])
  expect road(stretches, 100, 2).allows([1, 2])
  expect not road(stretches, 99, 2).allows([1, 2])
}

test "a plan can't have too many stops" {
  expect road([5, 5, 5], 100, 1).allows([2])
  expect not road([5, 5, 5], 100, 1).allows([1, 2])
}

test "a plan can't go backward, stop twice in one place, or stop off the road" {
  expect not road([5, 5, 5], 100, 2).allows(each([2, 1], [1, 1], [0, 1], [1, 3], [-1, 1], [1, 9]))
}
