// Picks the stops. It finds the best ways to drive each possible day, by joining legs at breaks.
// Then it joins days at nights in the same way, one night at a time.
part planner_proof

import ./route { Leg, Place, Route, leg_at, part_of_a_day }

// A way to drive from one place to another. Its points and longest leg are kept so as not to add
// them up again.
data Way { stops: List<Place>, points: Int, longest_leg: Int }

// The ways between two places that are worth keeping. Each has more stops than the one before, and
// more points. It's empty if there's no way.
type Ways = List<Way>

// Ways by the place that they're from, and then by the place that they're to.
type Chart = List<List<Ways>>

// What a plan is worth. `points` has an item for each of the route's stops.
pub spec fn worth(points: [Int], stops: [Place]) -> Int {
  stops.sum(place => points_at(points, place))
}

// The origin and the destination aren't scored.
fn points_at(points: [Int], place: Place) -> Int {
  if 1 <= place <= points.size { points[place - 1] } else { 0 }
}

// Returns the plan with the most points, then the fewest nights, then the fewest stops, and then
// the shortest longest leg, or none if no plan fits. That last tie-break is only tested.
pub fn best_plan(route: Route, points: [Int]) -> List<Place>? {
  claim if result is some(best) { route.allows(best) }
  claim every other: List<Place> {
    if route.allows(other) {
      result is some(best) and worth(points, best) >= worth(points, other)
    }
  }

  claim every other: List<Place> {
    if route.allows(other)
        and result is some(best)
        and worth(points, best) == worth(points, other) {
      (route.night_count(best), best.size) <= (route.night_count(other), other.size)
    }
  }

  legs = List.filled_by(route.end() + 1, from => legs_from(route, from))
  days = List.filled_by(route.end() + 1, from => days_from(route, points, legs, from))
  var trips = copy days[0]
  var best = copy trips[route.end()].last()
  proof a_trip_of_one_day(route, points, days)
  proof the_last_is_best(route, points, 0, trips)
  for nights in 0..route.most_nights() {
    invariant are_best_trips(route, points, nights, trips)
    invariant is_best_within(route, points, nights, best)

    trips = with_one_more_night(route, points, trips, days, nights)
    proof the_last_is_best(route, points, nights + 1, trips)
    way = trips[route.end()].last() else continue
    if best is some(rival) and way.points <= rival.points { continue }
    best = way
  }

  best?.stops
}

// `trips` has the ways from the origin to each place with this many nights.
fn with_one_more_night(
  route: Route,
  points: [Int],
  trips: [Ways],
  days: Chart,
  nights: Size,
) -> List<Ways> {
  proved require nights < route.most_nights()
  proved require are_best_trips(route, points, nights, trips) and are_best_days(route, points, days)
  claim are_best_trips(route, points, nights + 1, result)

  longer = List.filled_by(trips.size, to => with_one_more_stop(route, points, trips, days, to))
  prove every to in 0..longer.size { is_best_trip(route, points, nights + 1, to, longer[to]) } by {
    trying_each_last_night_is_enough(route, points, trips, days, nights, to, longer[to])
  }

  longer
}

// The way to each place without stopping.
fn legs_from(route: Route, from: Place) -> List<Ways> {
  claim are_legs_from(route, from, result)

  List.filled_by(route.end() + 1, to => {
    if not route.can_drive(Leg { from, to }) { return [] }
    [Way { stops: [], points: 0, longest_leg: route.minutes_between(from, to) }]
  })
}

// The ways to each place in a day that begins at `from`. There are none if no day can begin there.
fn days_from(route: Route, points: [Int], legs: Chart, from: Place) -> List<Ways> {
  proved require are_legs(route, legs) and 0 <= from <= route.end()
  claim result.size == route.end() + 1 and are_best_days_from(route, points, from, result)

  var days = List<Ways>()
  for to in 0..route.end() + 1 {
    invariant days.size == to and are_best_days_from(route, points, from, days)

    if (from == 0 or route.can_sleep_at(from)) and route.is_within_a_day(Leg { from, to }) {
      ways = with_one_more_stop(route, points, days, legs, to, legs[from][to].first())
      proof trying_each_last_break_is_enough(route, points, days, legs, from, to, ways)
      days.push(ways)
    } else {
      days.push([])
    }
  }

  days
}

// `earlier` has the ways to each place. This tries stopping at each, and going on to `to` by one of
// the ways in `onward`. `nonstop` competes with those.
fn with_one_more_stop(
  route: Route,
  points: [Int],
  earlier: [Ways],
  onward: Chart,
  to: Place,
  take nonstop: Way? = none,
) -> Ways {
  proved require nonstop?.stops.is_empty() != false
  proved require earlier.size <= onward.size and every row in onward { 0 <= to < row.size }
  claim is_best_join(route, points, earlier, onward, to, old nonstop, result)

  spec direct = nonstop
  var by_stop_count: List<Way?> = List.filled(route.most_stops + 1, none)
  by_stop_count[0] = nonstop
  for stop, ways_there in earlier {
    invariant are_joins(route, points, earlier, onward, to, direct, by_stop_count)
    invariant every done in 0..stop {
      has_tried(by_stop_count, points, earlier[done], done, onward[done][to])
    }

    spec before_stop = by_stop_count
    for i, first in ways_there {
      invariant are_joins(route, points, earlier, onward, to, direct, by_stop_count)
      invariant is_no_worse(by_stop_count, before_stop)
      invariant has_tried(by_stop_count, points, ways_there[..i], stop, onward[stop][to])

      spec before_first = by_stop_count
      for j, rest in onward[stop][to] {
        invariant are_joins(route, points, earlier, onward, to, direct, by_stop_count)
        invariant is_no_worse(by_stop_count, before_first)
        invariant every k in 0..j {
          has_offered(by_stop_count, points, first, stop, onward[stop][to][k])
        }

        offer(edit by_stop_count, points, first, stop, rest)
      }
    }
  }

  worth_keeping(by_stop_count)
}

// Joins two ways at `stop`, and keeps that if it's the best yet with its number of stops.
fn offer(edit by_stop_count: List<Way?>, points: [Int], first: Way, stop: Place, rest: Way) {
  claim is_no_worse(by_stop_count, old by_stop_count)
  claim has_offered(by_stop_count, points, first, stop, rest)
  claim every i, found in by_stop_count {
    found == (old by_stop_count)[i]
      or (found is some(way) and way.stops.size == i and way.joins(points, first, stop, rest))
  }

  count = first.stops.size + 1 + rest.stops.size
  if count >= by_stop_count.size { return }

  total = first.points + points_at(points, stop) + rest.points
  longest_leg = max(first.longest_leg, rest.longest_leg)
  if by_stop_count[count] is some(rival) and not rival.loses_to(total, longest_leg) { return }
  by_stop_count[count] = Way {
    stops: first.stops + [stop] + rest.stops,
    points: total,
    longest_leg,
  }
}

fn Way.loses_to(self, points: Int, longest_leg: Int) -> Bool {
  points > @points or (points == @points and longest_leg < @longest_leg)
}

// More stops are only worth making for more points.
fn worth_keeping(take by_stop_count: List<Way?>) -> Ways {
  proved require every count, found in by_stop_count { found is none or found?.stops.size == count }
  claim are_kept_from(result, old by_stop_count)

  var kept = List<Way>()
  for count, found in take by_stop_count {
    invariant are_kept_from(kept, (old by_stop_count)[..count])

    way = found else continue
    if kept.last() is some(rival) and way.points <= rival.points { continue }
    kept.push(way)
  }

  kept
}
