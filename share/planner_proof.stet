// Why the planner's answer is the best. Cut any day at its last break, and what's left is a day to
// an earlier place. Cut any trip at its last night, and what's left is a trip with one night fewer.
// Either way, the planner has already found one that's at least as good.
part of planner

// ## Joining ways

// One of the ways has at least these points, with no more stops.
spec fn matches(ways: [Way], points: Int, stop_count: Int) -> Bool {
  any way in ways { way.points >= points and way.stops.size <= stop_count }
}

spec fn Way.joins(self, points: [Int], first: Way, stop: Place, rest: Way) -> Bool {
  @stops == first.stops + [stop] + rest.stops
    and @points == first.points + points_at(points, stop) + rest.points
}

spec fn Way.is_a_join(self, points: [Int], earlier: [Ways], onward: Chart, to: Place) -> Bool {
  any stop in 0..earlier.size {
    any first in earlier[stop] {
      any rest in onward[stop][to] { @joins(points, first, stop, rest) }
    }
  }
}

spec fn are_joins(
  route: Route,
  points: [Int],
  earlier: [Ways],
  onward: Chart,
  to: Place,
  nonstop: Way?,
  by_stop_count: [Way?],
) -> Bool {
  by_stop_count.size == route.most_stops + 1
    and by_stop_count[0] == nonstop
    and every count in 1..by_stop_count.size {
      if by_stop_count[count] is some(way) {
        way.stops.size == count and way.is_a_join(points, earlier, onward, to)
      }
    }
}

spec fn is_no_worse(after: [Way?], before: [Way?]) -> Bool {
  after.size == before.size and every count in 0..before.size {
    if before[count] is some(was) { after[count] is some(way) and way.points >= was.points }
  }
}

spec fn has_offered(
  by_stop_count: [Way?],
  points: [Int],
  first: Way,
  stop: Place,
  rest: Way,
) -> Bool {
  count = first.stops.size + 1 + rest.stops.size
  if count < by_stop_count.size {
    by_stop_count[count] is some(way)
      and way.points >= first.points + points_at(points, stop) + rest.points
  }
}

spec fn has_tried(
  by_stop_count: [Way?],
  points: [Int],
  firsts: [Way],
  stop: Place,
  rests: [Way],
) -> Bool {
  every first in firsts {
    every rest in rests { has_offered(by_stop_count, points, first, stop, rest) }
  }
}

spec fn ends_with_the_best(ways: [Way]) -> Bool {
  every i in 0..ways.size - 1 { ways[i].points < ways[ways.size - 1].points }
}

spec fn are_kept_from(kept: [Way], by_stop_count: [Way?]) -> Bool {
  ends_with_the_best(kept)
    and (every way in kept {
      way.stops.size < by_stop_count.size and by_stop_count[way.stops.size] == way
    })
    and every count in 0..by_stop_count.size {
      if by_stop_count[count] is some(way) { matches(kept, way.points, count) }
    }
}

// Each of `ways` is a join, or else is `nonstop`, and none of those is better than all of them.
spec fn is_best_join(
  route: Route,
  points: [Int],
  earlier: [Ways],
  onward: Chart,
  to: Place,
  nonstop: Way?,
  ways: [Way],
) -> Bool {
  ends_with_the_best(ways)
    and (every way in ways {
      way.stops.size <= route.most_stops
        and (way == nonstop or way.is_a_join(points, earlier, onward, to))
    })
    and (if nonstop is some(way) { matches(ways, way.points, 0) })
    and every stop in 0..earlier.size {
      every first in earlier[stop] {
        every rest in onward[stop][to] {
          count = first.stops.size + 1 + rest.stops.size
          if count <= route.most_stops {
            matches(ways, first.points + points_at(points, stop) + rest.points, count)
          }
        }
      }
    }
}

// ## Legs

spec fn are_legs_from(route: Route, from: Place, legs: [Ways]) -> Bool {
  legs.size == route.end() + 1 and every to in 0..legs.size {
    (legs[to].size > 0) == route.can_drive(Leg { from, to })
      and every way in legs[to] { way.stops.size == 0 and way.points == 0 }
  }
}

spec fn are_legs(route: Route, legs: Chart) -> Bool {
  legs.size == route.end() + 1
    and every from in 0..legs.size { are_legs_from(route, from, legs[from]) }
}

// As `Route.can_reach`, for a drive that starts anywhere.
spec fn leads(route: Route, from: Place, stops: [Place], to: Place) -> Bool {
  every i in 0..=stops.size {
    route.can_drive(Leg {
      from: if i == 0 { from } else { stops[i - 1] },
      to: if i == stops.size { to } else { stops[i] },
    })
  }
}

proof fn from_the_origin(route: Route, stops: [Place], to: Place) {
  claim leads(route, 0, stops, to) == route.can_reach(to, stops)
}

proof fn joining(
  route: Route,
  points: [Int],
  from: Place,
  first: [Place],
  stop: Place,
  rest: [Place],
  to: Place,
  whole: [Place],
) {
  require leads(route, from, first, stop) and leads(route, stop, rest, to)
  require whole == first + [stop] + rest
  claim leads(route, from, whole, to)
  claim worth(points, whole) == worth(points, first) + points_at(points, stop) + worth(points, rest)
}

proof fn cutting(route: Route, points: [Int], from: Place, stops: [Place], to: Place, at: Int) {
  require leads(route, from, stops, to) and 0 <= at < stops.size
  claim leads(route, from, stops[..at], stops[at]) and leads(route, stops[at], stops[at + 1..], to)
  claim worth(points, stops)
    == worth(points, stops[..at]) + points_at(points, stops[at]) + worth(points, stops[at + 1..])
}

proof fn stops_are_on_the_way(route: Route, from: Place, stops: [Place], to: Place) {
  require leads(route, from, stops, to)
  claim every i in 0..stops.size { from < stops[i] < to }

  prove every i in 0..stops.size { from < stops[i] }
  prove every i in 0..stops.size { stops[stops.size - 1 - i] < to }
  prove every i in 0..stops.size { stops[i] < to } by {
    spec back = stops.size - 1 - i
    prove stops[stops.size - 1 - back] < to
  }
}

// ## Days

spec fn is_day(route: Route, from: Place, stops: [Place], to: Place) -> Bool {
  (from == 0 or route.can_sleep_at(from))
    and route.is_within_a_day(Leg { from, to })
    and leads(route, from, stops, to)
}

spec fn Way.adds_up(self, route: Route, points: [Int]) -> Bool {
  @stops.size <= route.most_stops and @points == worth(points, @stops)
}

spec fn is_best_day(route: Route, points: [Int], from: Place, to: Place, ways: [Way]) -> Bool {
  ends_with_the_best(ways)
    and (every way in ways {
      way.adds_up(route, points) and is_day(route, from, way.stops, to)
    })
    and every other: [Place] {
      if other.size <= route.most_stops and is_day(route, from, other, to) {
        matches(ways, worth(points, other), other.size)
      }
    }
}

spec fn are_best_days_from(route: Route, points: [Int], from: Place, days: [Ways]) -> Bool {
  every to in 0..days.size { is_best_day(route, points, from, to, days[to]) }
}

spec fn are_best_days(route: Route, points: [Int], days: Chart) -> Bool {
  days.size == route.end() + 1 and every from in 0..days.size {
    days[from].size == days.size and are_best_days_from(route, points, from, days[from])
  }
}

proof fn trying_each_last_break_is_enough(
  route: Route,
  points: [Int],
  days: [Ways],
  legs: Chart,
  from: Place,
  to: Place,
  ways: [Way],
) {
  require are_legs(route, legs)
    and days.size == to
    and are_best_days_from(route, points, from, days)
  require (from == 0 or route.can_sleep_at(from)) and route.is_within_a_day(Leg { from, to })
  require is_best_join(route, points, days, legs, to, legs[from][to].first(), ways)
  claim is_best_day(route, points, from, to, ways)

  prove every way in ways {
    way.adds_up(route, points) and is_day(route, from, way.stops, to)
  } by {
    prove every stop in 0..days.size {
      every first in days[stop] {
        every rest in legs[stop][to] {
          if way.joins(points, first, stop, rest) {
            way.points == worth(points, way.stops) and leads(route, from, way.stops, to)
          }
        }
      }
    } by {
      joining(route, points, from, first.stops, stop, rest.stops, to, way.stops)
    }
  }

  prove every other: [Place] {
    if other.size <= route.most_stops and is_day(route, from, other, to) {
      matches(ways, worth(points, other), other.size)
    }
  } by {
    if other.size > 0 {
      spec at = other.size - 1
      cutting(route, points, from, other, to, at)
      stops_are_on_the_way(route, from, other, to)
      part_of_a_day(route, Leg { from, to }, Leg { from, to: other[at] })
      prove is_best_day(route, points, from, other[at], days[other[at]])
      prove matches(days[other[at]], worth(points, other[..at]), at)
      prove legs[other[at]][to].size > 0
      prove legs[other[at]][to][0].stops.size == 0 and legs[other[at]][to][0].points == 0
    }
  }
}

// ## Trips

spec fn is_trip(route: Route, night_count: Int, stops: [Place], to: Place) -> Bool {
  leads(route, 0, stops, to) and any nights: [Place] {
    nights.size == night_count and route.may_sleep(to, stops, nights)
  }
}

spec fn is_best_trip(route: Route, points: [Int], nights: Int, to: Place, ways: [Way]) -> Bool {
  ends_with_the_best(ways)
    and (every way in ways {
      way.adds_up(route, points) and is_trip(route, nights, way.stops, to)
    })
    and every other: [Place] {
      if other.size <= route.most_stops and is_trip(route, nights, other, to) {
        matches(ways, worth(points, other), other.size)
      }
    }
}

spec fn are_best_trips(route: Route, points: [Int], nights: Int, trips: [Ways]) -> Bool {
  trips.size == route.end() + 1
    and every to in 0..trips.size { is_best_trip(route, points, nights, to, trips[to]) }
}

proof fn a_trip_of_one_day(route: Route, points: [Int], days: Chart) {
  require are_best_days(route, points, days)
  claim are_best_trips(route, points, 0, days[0])

  prove every to in 0..days.size { is_best_trip(route, points, 0, to, days[0][to]) } by {
    prove every stops: [Place] { is_trip(route, 0, stops, to) == is_day(route, 0, stops, to) } by {
      prove route.may_sleep(to, stops, []) == route.is_within_a_day(Leg { from: 0, to })
    }
  }
}

proof fn adding_a_night(
  route: Route,
  night_count: Int,
  first: [Place],
  stop: Place,
  rest: [Place],
  to: Place,
  whole: [Place],
) {
  require night_count < route.most_nights()
  require is_trip(route, night_count, first, stop) and is_day(route, stop, rest, to)
  require whole == first + [stop] + rest
  claim is_trip(route, night_count + 1, whole, to)

  joining(route, [], 0, first, stop, rest, to, whole)
  prove every nights: [Place] {
    if nights.size == night_count and route.may_sleep(stop, first, nights) {
      is_trip(route, night_count + 1, whole, to)
    }
  } by {
    spec longer = nights + [stop]
    prove every i in 0..=nights.size { leg_at(longer, to, i) == leg_at(nights, stop, i) }
    prove route.may_sleep(to, whole, longer)
  }
}

proof fn dropping_the_last_night(
  route: Route,
  stops: [Place],
  nights: [Place],
  to: Place,
  at: Int,
) {
  require leads(route, 0, stops, to) and route.may_sleep(to, stops, nights)
  require nights.size > 0 and 0 <= at < stops.size and stops[at] == nights[nights.size - 1]
  claim is_trip(route, nights.size - 1, stops[..at], stops[at])
  claim is_day(route, stops[at], stops[at + 1..], to)

  spec fewer = nights[..nights.size - 1]
  cutting(route, [], 0, stops, to, at)
  stops_are_on_the_way(route, stops[at], stops[at + 1..], to)
  prove route.is_within_a_day(leg_at(nights, to, nights.size))
  prove every i in 0..=fewer.size { leg_at(fewer, stops[at], i) == leg_at(nights, to, i) }
  prove every i in 1..nights.size { nights[i - 1] < nights[i] } by {
    prove route.is_within_a_day(leg_at(nights, to, i))
  }

  prove every j in 0..nights.size {
    every i in 0..j { nights[i] < nights[j] }
  }

  prove every i in at..stops.size { stops[i] >= stops[at] } by {
    if i > at { prove stops[at + 1..][i - at - 1] > stops[at] }
  }

  prove every night in fewer { stops[..at].has(night) }
  prove route.may_sleep(stops[at], stops[..at], fewer)
}

proof fn trying_each_last_night_is_enough(
  route: Route,
  points: [Int],
  trips: [Ways],
  days: Chart,
  night_count: Int,
  to: Place,
  ways: [Way],
) {
  require 0 <= night_count < route.most_nights() and 0 <= to <= route.end()
  require are_best_trips(route, points, night_count, trips) and are_best_days(route, points, days)
  require is_best_join(route, points, trips, days, to, none, ways)
  claim is_best_trip(route, points, night_count + 1, to, ways)

  prove every way in ways {
    way.adds_up(route, points) and is_trip(route, night_count + 1, way.stops, to)
  } by {
    prove every stop in 0..trips.size {
      every first in trips[stop] {
        every rest in days[stop][to] {
          if way.joins(points, first, stop, rest) {
            way.points == worth(points, way.stops)
              and is_trip(route, night_count + 1, way.stops, to)
          }
        }
      }
    } by {
      prove is_best_day(route, points, stop, to, days[stop][to])
      joining(route, points, 0, first.stops, stop, rest.stops, to, way.stops)
      adding_a_night(route, night_count, first.stops, stop, rest.stops, to, way.stops)
    }
  }

  prove every other: [Place] {
    every nights: [Place] {
      if other.size <= route.most_stops
          and leads(route, 0, other, to)
          and nights.size == night_count + 1
          and route.may_sleep(to, other, nights) {
        matches(ways, worth(points, other), other.size)
      }
    }
  } by {
    spec stop = nights[night_count]
    spec at = other.find(stop) else 0
    dropping_the_last_night(route, other, nights, to, at)
    cutting(route, points, 0, other, to, at)
    prove is_best_trip(route, points, night_count, stop, trips[stop])
    prove is_best_day(route, points, stop, to, days[stop][to])
    prove matches(trips[stop], worth(points, other[..at]), at)
    prove matches(days[stop][to], worth(points, other[at + 1..]), other.size - at - 1)
  }
}

// ## The whole plan

// The way is a plan that fits, with no more nights than this.
spec fn Way.fits(self, route: Route, points: [Int], nights: Int) -> Bool {
  route.allows(@stops) and route.night_count(@stops) <= nights and @points == worth(points, @stops)
}

// Of the plans that fit with no more nights than this, `best` is the best.
spec fn is_best_within(route: Route, points: [Int], nights: Int, best: Way?) -> Bool {
  (if best is some(way) { way.fits(route, points, nights) }) and every other: List<Place> {
    if route.allows(other) and route.night_count(other) <= nights {
      best is some(way)
        and way.points >= worth(points, other)
        and if way.points == worth(points, other) {
          (route.night_count(way.stops), way.stops.size) <= (route.night_count(other), other.size)
        }
    }
  }
}

proof fn the_last_is_best(route: Route, points: [Int], night_count: Int, trips: [Ways]) {
  require 0 <= night_count <= route.most_nights()
    and are_best_trips(route, points, night_count, trips)
  claim if trips[route.end()].last() is some(way) { way.fits(route, points, night_count) }
  claim every other: List<Place> {
    if route.allows(other) and route.night_count(other) == night_count {
      trips[route.end()].last() is some(way)
        and (way.points > worth(points, other)
          or (way.points == worth(points, other) and way.stops.size <= other.size))
    }
  } by {
    from_the_origin(route, other, route.end())
    prove is_trip(route, night_count, other, route.end())
    prove matches(trips[route.end()], worth(points, other), other.size)
  }

  prove is_best_trip(route, points, night_count, route.end(), trips[route.end()])

  if trips[route.end()].last() is some(way) {
    from_the_origin(route, way.stops, route.end())
    prove is_trip(route, night_count, way.stops, route.end())
  }
}
