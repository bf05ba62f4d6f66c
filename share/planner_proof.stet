// Why the planner's answer is the best. Take the last stop off any plan, and what's left is a way
// to reach that stop with one stop fewer. The round before found one that's at least as good.
part of planner

// The way really reaches `goal`, in at most `most` stops, and its points are right.
spec fn is_real(route: Route, points: [Int], goal: Place, most: Int, way: Way?) -> Bool {
  if way is some(found) {
    found.stops.size <= most
      and route.can_reach(goal, found.stops)
      and found.points == worth(points, found.stops)
  }
}

// The way has more points than this, or as many with no more stops.
spec fn matches(way: Way?, points: Int, stop_count: Int) -> Bool {
  way is some(found)
    and (found.points > points or (found.points == points and found.stops.size <= stop_count))
}

// Nothing that reaches `goal` in at most `most` stops is better.
spec fn is_unbeaten(route: Route, points: [Int], goal: Place, most: Int, way: Way?) -> Bool {
  every other: [Place] {
    if other.size <= most and route.can_reach(goal, other) {
      matches(way, worth(points, other), other.size)
    }
  }
}

spec fn are_best(route: Route, points: [Int], most: Int, ways: [Way?]) -> Bool {
  ways.size == route.end() + 1 and every goal in 0..ways.size {
    is_real(route, points, goal, most, ways[goal])
      and is_unbeaten(route, points, goal, most, ways[goal])
  }
}

// `way` is at least as good as `other` would be with these extra points and stops.
spec fn is_as_good(way: Way?, other: Way?, extra_points: Int, extra_stops: Int) -> Bool {
  if other is some(rival) {
    matches(way, rival.points + extra_points, rival.stops.size + extra_stops)
  }
}

proof fn adding_a_stop(
  route: Route,
  stops: [Place],
  last_stop: Place,
  goal: Place,
  longer: [Place],
) {
  require route.can_reach(last_stop, stops) and route.can_drive(Leg { from: last_stop, to: goal })
  require longer == stops + [last_stop]
  claim route.can_reach(goal, longer)

  prove every i in 0..=stops.size { leg_at(longer, goal, i) == leg_at(stops, last_stop, i) }
}

proof fn dropping_the_last_stop(route: Route, points: [Int], goal: Place, stops: [Place]) {
  require stops.size > 0 and route.can_reach(goal, stops)

  spec last_stop = stops[stops.size - 1]
  spec rest = stops[..stops.size - 1]
  claim route.can_reach(last_stop, rest)
  claim route.can_drive(Leg { from: last_stop, to: goal })
  claim worth(points, stops) == worth(points, rest) + points_at(points, last_stop)

  prove route.can_drive(leg_at(stops, goal, stops.size))
  prove every i in 0..=rest.size { leg_at(rest, last_stop, i) == leg_at(stops, goal, i) }
}

proof fn trying_each_last_stop_is_enough(
  route: Route,
  points: [Int],
  earlier: [Way?],
  most: Int,
  goal: Place,
  best: Way?,
) {
  require most >= 0 and are_best(route, points, most, earlier) and 0 <= goal < earlier.size
  require is_as_good(best, earlier[goal], 0, 0)
  require every place in 0..earlier.size {
    if route.can_drive(Leg { from: place, to: goal }) {
      is_as_good(best, earlier[place], points_at(points, place), 1)
    }
  }

  claim is_unbeaten(route, points, goal, most + 1, best)

  prove every other: [Place] {
    if other.size <= most + 1 and route.can_reach(goal, other) {
      matches(best, worth(points, other), other.size)
    }
  } by {
    if other.size > 0 and route.can_reach(goal, other) {
      dropping_the_last_stop(route, points, goal, other)
      spec last_stop = other[other.size - 1]
      prove is_unbeaten(route, points, last_stop, most, earlier[last_stop])
    }
  }
}
