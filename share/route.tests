// A route whose stretches take these minutes. Its stops are named "Stop 1" and so on.
pub fn road(stretches: [Int], longest_leg: Int, most_stops: Int) -> Route {
  Route {
    origin: "Start",
    stops: List.filled_by(stretches.size - 1, i => Stop {
      id: i,
      name: "Stop {i + 1}",
      minutes: stretches[i],
    }),
    destination: "Finish",
    final_minutes: stretches[stretches.size - 1],
    longest_leg,
    most_stops,
  }
}

// The same route with its timetable on, and "Can sleep here" at these places.
pub fn with_nights(route: Route, longest_day: Int, most_nights: Int, beds: [Place]) -> Route {
  var timed = copy route
  timed.timetable = Timetable { break_minutes: 30, longest_day, shortest_rest: 420, most_nights }
  for place in beds { timed.stops[place - 1].can_sleep = true }
  timed
}

pub fn with_must_stops(route: Route, places: [Place]) -> Route {
  var marked = copy route
  for place in places { marked.stops[place - 1].must_stop = true }
  marked
}

test "a plan's legs run from the origin, through its stops, to the destination" {
  route = road([10, 20, 40, 80], 100, 3)
  legs = route.legs([1, 3])
  expect legs.map(leg => route.name_of(leg.from)) == ["Start", "Stop 1", "Stop 3"]
  expect legs.map(leg => route.name_of(leg.to)) == ["Stop 1", "Stop 3", "Finish"]
  expect legs.map(leg => route.minutes_between(leg.from, leg.to)) == [10, 60, 80]
  expect route.total_minutes() == 150
}

test "the first, a middle or the last leg may be as long as the limit, and no longer" {
  stretches = each([100, 5, 5], [5, 100, 5], [5, 5, 100])
  expect road(stretches, 100, 2).allows([1, 2])
  expect not road(stretches, 99, 2).allows([1, 2])
}

test "a plan can't have too many stops" {
  expect road([5, 5, 5], 100, 1).allows([2])
  expect not road([5, 5, 5], 100, 1).allows([1, 2])
}

test "a plan can't go backward, stop twice in one place, or stop off the road" {
  expect not road([5, 5, 5], 100, 2).allows(each([2, 1], [1, 1], [0, 1], [1, 3], [-1, 1], [1, 9]))
}

test "a plan can't pass a must stop on its first, a middle or its last leg" {
  route = with_must_stops(road([5, 5, 5, 5], 100, 3), [2])
  expect not route.allows(each([], [3], [1, 3], [1]))
  expect route.allows(each([2], [1, 2], [2, 3], [1, 2, 3]))
}

test "each day goes as far as it can, and may be as long as the limit" {
  (longest_day, nights): (Int, List<Place>) =
    each((540, []), (539, [4]), (380, [4]), (379, [2]), (339, [2, 4]), (200, [2, 4]))
  route = with_nights(road([120, 80, 100, 80, 100, 60], 240, 3), longest_day, 2, [2, 4])
  expect route.nights([2, 4]) == some(nights)
}

test "the convoy only sleeps at a stop that both has a bed and is in the plan" {
  route = with_nights(road([10, 10, 10, 10], 100, 3), 30, 2, [1, 3])
  expect route.nights([1, 2]) == some([1])
  expect route.nights([2]) is none
}

test "with the timetable off there are no nights, even at a stop with a bed" {
  route = Route { ..with_nights(road([900, 900], 900, 1), 900, 1, [1]), timetable: none }
  expect route.nights([1]) == some([]) and not route.can_sleep_at(1)
}

test "a plan can't have a day that's too long, or too many nights" {
  stretches = road([10, 10, 10], 100, 2)
  expect with_nights(stretches, 10, 2, [1, 2]).allows([1, 2])
  expect not with_nights(stretches, 9, 2, [1, 2]).allows([1, 2])
  expect not with_nights(stretches, 10, 1, [1, 2]).allows([1, 2])
}
