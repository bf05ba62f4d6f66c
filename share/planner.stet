// Picks the stops. It finds the best way to reach each place with no stops, then with at most one,
// and so on up to the most that the schedule allows.
import ./route { Leg, Place, Route }

// A way to reach some place. Its points and longest leg are kept so as not to add them up again.
data Way { stops: List<Place>, points: Int, longest_leg: Int }

// What a plan is worth. `points` has an item for each of the route's stops.
pub fn total_points(points: [Int], stops: [Place]) -> Int {
  stops.sum(place => points_at(points, place))
}

// The origin and the destination aren't scored.
fn points_at(points: [Int], place: Place) -> Int {
  if 1 <= place <= points.size { points[place - 1] } else { 0 }
}

// Returns the plan with the most points, or none if no plan fits.
pub fn best_plan(route: Route, points: [Int]) -> List<Place>? {
  claim if result is some(best) { route.allows(best) }
  claim every other: List<Place> {
    if route.allows(other) {
      result is some(best) and total_points(points, best) >= total_points(points, other)
    }
  }

  var ways = List.filled_by(route.end() + 1, goal => nonstop_way(route, goal))
  for _ in 0..route.most_stops {
    ways = List.filled_by(ways.size, goal => with_one_more_stop(route, points, ways, goal))
  }

  ways[route.end()]?.stops
}

fn nonstop_way(route: Route, goal: Place) -> Way? {
  if not route.can_drive(Leg { from: 0, to: goal }) { return none }
  Way { stops: [], points: 0, longest_leg: route.minutes_between(0, goal) }
}

// `earlier` has the best way so far to each place. This tries stopping at the end of each of them.
fn with_one_more_stop(route: Route, points: [Int], earlier: [Way?], goal: Place) -> Way? {
  var best = copy earlier[goal]
  for last_stop, way_there in earlier {
    so_far = way_there else continue
    if not route.can_drive(Leg { from: last_stop, to: goal }) { continue }
    way = Way {
      stops: so_far.stops + [last_stop],
      points: so_far.points + points_at(points, last_stop),
      longest_leg: max(so_far.longest_leg, route.minutes_between(last_stop, goal)),
    }

    if best is some(rival) and not way.beats(rival) { continue }
    best = way
  }

  best
}

fn Way.beats(self, other: Way) -> Bool {
  if @points != other.points { return @points > other.points }
  if @stops.size != other.stops.size { return @stops.size < other.stops.size }
  @longest_leg < other.longest_leg
}
