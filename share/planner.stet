// Picks the stops. It finds the best way to reach each place with no stops, then with at most one,
// and so on up to the most that the schedule allows.
part planner_proof

import ./route { Leg, Place, Route, leg_at }

// A way to reach some place. Its points and longest leg are kept so as not to add them up again.
data Way { stops: List<Place>, points: Int, longest_leg: Int }

// What a plan is worth. `points` has an item for each of the route's stops.
pub spec fn worth(points: [Int], stops: [Place]) -> Int {
  stops.sum(place => points_at(points, place))
}

// The origin and the destination aren't scored.
fn points_at(points: [Int], place: Place) -> Int {
  if 1 <= place <= points.size { points[place - 1] } else { 0 }
}

// Returns the plan with the most points, and then the fewest stops, or none if no plan fits.
pub fn best_plan(route: Route, points: [Int]) -> List<Place>? {
  claim if result is some(best) { route.allows(best) }
  claim every other: List<Place> {
    if route.allows(other) {
      result is some(best) and worth(points, best) >= worth(points, other)
    }
  }

  claim every other: List<Place> {
    if route.allows(other)
        and result is some(best)
        and worth(points, best) == worth(points, other) {
      best.size <= other.size
    }
  }

  var ways = List.filled_by(route.end() + 1, goal => nonstop_way(route, goal))
  for most in 0..route.most_stops {
    invariant are_best(route, points, most, ways)

    ways = List.filled_by(ways.size, goal => with_one_more_stop(route, points, ways, most, goal))
  }

  ways[route.end()]?.stops
}

fn nonstop_way(route: Route, goal: Place) -> Way? {
  if not route.can_drive(Leg { from: 0, to: goal }) { return none }
  Way { stops: [], points: 0, longest_leg: route.minutes_between(0, goal) }
}

// `earlier` has the best way to each place in at most `most` stops. This tries each of those places
// as the last stop before `goal`.
fn with_one_more_stop(
  route: Route,
  points: [Int],
  earlier: [Way?],
  most: Size,
  goal: Place,
) -> Way? {
  proved require are_best(route, points, most, earlier) and 0 <= goal < earlier.size
  claim is_real(route, points, goal, most + 1, result)
  claim is_unbeaten(route, points, goal, most + 1, result)

  var best = copy earlier[goal]
  for last_stop, way_there in earlier {
    invariant is_real(route, points, goal, most + 1, best) and is_as_good(best, earlier[goal], 0, 0)
    invariant every place in 0..last_stop {
      if route.can_drive(Leg { from: place, to: goal }) {
        is_as_good(best, earlier[place], points_at(points, place), 1)
      }
    }

    so_far = way_there else continue
    if not route.can_drive(Leg { from: last_stop, to: goal }) { continue }
    way = Way {
      stops: so_far.stops + [last_stop],
      points: so_far.points + points_at(points, last_stop),
      longest_leg: max(so_far.longest_leg, route.minutes_between(last_stop, goal)),
    }

    proof adding_a_stop(route, so_far.stops, last_stop, goal, way.stops)
    if best is some(rival) and not way.beats(rival) { continue }
    best = way
  }

  proof trying_each_last_stop_is_enough(route, points, earlier, most, goal, best)
  best
}

fn Way.beats(self, other: Way) -> Bool {
  if @points != other.points { return @points > other.points }
  if @stops.size != other.stops.size { return @stops.size < other.stops.size }
  @longest_leg < other.longest_leg
}
