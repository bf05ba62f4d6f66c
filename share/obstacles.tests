import ./planner { MustStops, Sample, every_plan, timed_merit, ways_to_sleep, without_and_with }
import ./route { road, with_must_stops, with_nights }

test "each stretch that's over the limit is named" {
  expect find(road([101, 100, 150], 100, 2))
    == some(:too_far_apart([Leg { from: 0, to: 1 }, Leg { from: 2, to: 3 }]))
}

test "the number of stops that's asked for is the fewest that would do" {
  expect find(road([50, 50, 50, 50, 50], 100, each(0, 1))) == some(:needs_stops(2))
  expect find(road([50, 50, 50, 50, 50], 100, 2)) is none
}

test "there's an obstacle exactly when there's no plan" {
  route = road([3, 1, 4, 1, 5, 2], each(1..18), each(0..7))
  expect (find(route) is none) == (planner.best_plan(route, [2, -1, 0, 3, -4]) is not none)
}

test "the stops that are asked for may use every night that's allowed" {
  // One night would take three stops.
  route = with_nights(road([120, 80, 100, 80, 100, 60], 240, 1), 300, 2, [2, 3, 4])
  expect find(route) == some(:needs_stops(2))
}

test "the stops that are asked for include the must stops, and any more that the legs need" {
  route = with_must_stops(road([50, 50, 50, 50, 50], 100, 2), [1, 4])
  expect find(route) == some(:needs_stops(3))
}

// Works out the reason by trying every plan, and every way to sleep.
fn first_reason(sample: Sample, route: Route) -> Obstacle? {
  minutes = sample.stops.map(stop => Int(stop.0)) + [Int(sample.last)]
  var stretches = List<Leg>(), drives = List<Leg>(), morning = 0
  for from, stretch in minutes {
    to = from + 1
    if stretch > sample.leg_limit { stretches.push(Leg { from, to }) }
    if sample.stops.get(from)?.2 == false { continue }
    if minutes[morning..to].sum() > sample.day_limit { drives.push(Leg { from: morning, to }) }
    morning = to
  }

  if not stretches.is_empty() { return :too_far_apart(stretches) }
  if not drives.is_empty() { return :nowhere_to_sleep(drives) }

  plans = every_plan(sample.stops.size)
  nights = plans.flat_map(plan => ways_to_sleep(route, plan)).map(it => it.size).min() else never
  if nights > sample.most_nights { return :needs_nights(nights) }

  (unhurried, points) = (Route { ..route, most_stops: 60 }, List.filled(sample.stops.size, 0))
  fitting = plans.filter(plan => timed_merit(unhurried, points, plan) is not none)
  stops = fitting.map(plan => plan.size).min() else never
  if stops > sample.most_stops { :needs_stops(stops) } else { none }
}

test "with a timetable, the reason is the first that applies" (
  sample: Sample,
  must_stops: MustStops,
) {
  for route in without_and_with(sample.route(), must_stops) {
    expect find(route) == first_reason(sample, route)
    expect (find(route) is none) == (planner.best_plan(route, []) is not none)
  }
}
