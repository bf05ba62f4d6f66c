import ./route { Stop, road, with_must_stops, with_nights }

test "a popular stop is passed if using it would make a leg too long" {
  expect best_plan(road([60, 60, 120], 120, 1), [100, -5]) == some([2])
}

test "two good stops beat the single best one, if it leaves only a bad one in reach" {
  expect best_plan(road([50, 50, 50, 50, 50], 100, 2), [9, 5, -4, 5]) == some([2, 4])
}

test "a spare stop goes to a place that's liked, but not to one that's neutral or disliked" {
  expect best_plan(road([10, 10, 10, 10], 100, 3), [0, 1, -1]) == some([2])
}

test "with no scores, the plan has the fewest stops, as evenly spaced as they can be" {
  expect best_plan(road([80, 20, 20, 80], 120, 3), [0, 0, 0]) == some([2])
}

test "a route with no stops is driven straight through, if it's short enough" {
  expect best_plan(road([90], 90, 0), []) == some([])
  expect best_plan(road([91], 90, 5), []) is none
}

test "the largest route is planned" {
  points = List.filled_by(60, i => if i % 2 == 0 { 1 } else { -1 })
  expect best_plan(road(List.filled(61, 20), 1_440, 60), points)
    == some(List.filled_by(30, i => 2 * i + 1))
}

// ## Nights

test "a popular stop is passed if the convoy needs that stop for its night" {
  route = with_nights(road([50, 50, 50], 150, 1), 100, 1, [2])
  expect best_plan(route, [100, -5]) == some([2])
}

test "a tie goes to the fewest nights, even if that takes more stops" {
  route = with_nights(road([120, 80, 100, 80, 100, 60], 240, 3), 300, 2, [2, 3, 4])
  expect best_plan(route, [0, 0, 0, 2, 0]) == some([1, 3, 4])
  expect best_plan(Route { ..route, most_stops: 2 }, [0, 0, 0, 2, 0]) == some([2, 4])
}

test "the largest route is planned with a bed at every stop" {
  route = with_nights(road(List.filled(61, 20), 1_440, 60), 200, 6, List.filled_by(60, i => i + 1))
  points = List.filled_by(60, i => if i % 2 == 0 { 1 } else { -1 })
  expect best_plan(route, points) == some(List.filled_by(30, i => 2 * i + 1))
}

// ## Must stops

test "the convoy pulls in at a must stop however it's disliked, even in place of a popular one" {
  route = with_must_stops(road([10, 10, 10], 100, 1), [2])
  expect best_plan(route, [100, -100]) == some([2])
}

test "must stops count toward the most stops" {
  expect best_plan(with_must_stops(road([10, 10, 10], 100, 1), [1, 2]), []) is none
}

test "the largest route is planned with every stop a must stop" {
  route = road(List.filled(61, 20), 1_440, 60)
  expect best_plan(with_must_stops(route, route.every_stop()), List.filled(60, -1))
    == some(route.every_stop())
}

// ## Against trying every plan

// The ranges are narrow, so that ties and legs right at the limit are common.
type Stretch = Int where 1 <= it <= 5
type Liking = Int where -3 <= it <= 3
type Limit = Int where 3 <= it <= 12
type Allowance = Int where 0 <= it <= 6
pub type FewStops = List<(Stretch, Liking)> where it.size <= 8
type StopNumber = Int where 1 <= it <= 8
pub type MustStops = List<StopNumber> where it.size <= 3

// The route as it is, and then with as many of these must stops as are on it.
pub fn without_and_with(route: Route, must_stops: MustStops) -> List<Route> {
  places = route.every_stop().filter(place => must_stops.any(it => it == place))
  [route, with_must_stops(route, places)]
}

// Drives the road a stretch at a time, without the route's own methods. Returns none if the plan
// breaks a limit or passes a must stop. Otherwise a greater result means a better plan.
fn merit(route: Route, points: [Int], plan: [Int]) -> (Int, Int, Int)? {
  var driven = 0, longest = 0, earned = 0
  for i, stop in route.stops {
    driven += stop.minutes
    if stop.must_stop and not plan.has(i + 1) { return none }
    if not plan.has(i + 1) { continue }
    (longest, earned, driven) = (max(longest, driven), earned + points[i], 0)
  }

  longest = max(longest, driven + route.final_minutes)
  if longest > route.longest_leg or plan.size > route.most_stops { return none }
  (earned, -plan.size, -longest)
}

pub fn every_plan(stop_count: Int) -> List<List<Int>> {
  var plans: List<List<Int>> = [[]]
  for place in 1..=stop_count { plans += plans.map(plan => plan + [place]) }
  plans
}

test "no plan is better than the one that's picked" (
  stops: FewStops,
  last: Stretch,
  limit: Limit,
  allowance: Allowance,
  must_stops: MustStops,
) {
  unmarked = road(stops.map(stop => Int(stop.0)) + [Int(last)], limit, allowance)
  points = stops.map(stop => Int(stop.1))
  for route in without_and_with(unmarked, must_stops) {
    best = every_plan(stops.size).filter_map(plan => merit(route, points, plan)).max()
    match best_plan(route, points) {
      some(plan) => expect best is not none and merit(route, points, plan) == best
      none => expect best is none
    }
  }
}

type DayLimit = Int where 4 <= it <= 16
type NightsAllowed = Int where 0 <= it <= 3
pub type FewBeds = List<(Stretch, Liking, Bool)> where it.size <= 7

// A small route with its timetable on.
pub data Sample {
  stops: FewBeds,
  last: Stretch,
  leg_limit: Limit,
  day_limit: DayLimit,
  most_stops: Allowance,
  most_nights: NightsAllowed,
}

pub fn Sample.route(self) -> Route {
  route = road(@stops.map(stop => Int(stop.0)) + [Int(@last)], @leg_limit, @most_stops)
  beds = List.filled_by(@stops.size, i => i + 1).filter(place => @stops[place - 1].2)
  with_nights(route, @day_limit, @most_nights, beds)
}

// Tries each choice of the plan's stops as its nights, and returns those that keep the daily limit.
pub fn ways_to_sleep(route: Route, plan: [Int]) -> List<List<Int>> {
  beds = plan.filter(place => route.stops[place - 1].can_sleep)
  by_day = Route {
    ..route,
    stops: route.stops.map(stop => Stop { ..stop, must_stop: false }),  // A day may go past one.
    longest_leg: route.timetable?.longest_day else never,
    most_stops: 60,
  }

  every_plan(beds.size)
    .map(chosen => chosen.map(number => beds[number - 1]))
    .filter(nights => merit(by_day, List.filled(route.stops.size, 0), nights) is not none)
}

// As `merit`, with the plan's fewest nights after its points.
pub fn timed_merit(route: Route, points: [Int], plan: [Int]) -> (Int, Int, Int, Int)? {
  (earned, few_stops, short_legs) = try merit(route, points, plan)
  nights = try ways_to_sleep(route, plan).map(it => Int(it.size)).min()
  if nights > (route.timetable?.most_nights else never) { return none }
  (earned, -nights, few_stops, short_legs)
}

test "no plan is better than the one that's picked, wherever it sleeps" (
  sample: Sample,
  must_stops: MustStops,
) {
  points = sample.stops.map(stop => Int(stop.1))
  for route in without_and_with(sample.route(), must_stops) {
    best = every_plan(points.size).filter_map(plan => timed_merit(route, points, plan)).max()
    match best_plan(route, points) {
      some(plan) => expect best is not none and timed_merit(route, points, plan) == best
      none => expect best is none
    }
  }
}

test "of a plan's ways to sleep, the convoy takes the shortest that goes furthest each day" (
  sample: Sample,
  must_stops: MustStops,
) {
  for plan in every_plan(sample.stops.size) {
    furthest = ways_to_sleep(sample.route(), plan).max_by(nights => (-nights.size, copy nights))
    for route in without_and_with(sample.route(), must_stops) {
      expect route.nights(plan) == furthest
    }
  }
}
