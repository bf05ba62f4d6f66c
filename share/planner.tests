import ./route { road }

test "a popular stop is passed if using it would make a leg too long" {
  expect best_plan(road([60, 60, 120], 120, 1), [100, -5]) == some([2])
}

test "two good stops beat the single best one, if it leaves only a bad one in reach" {
  expect best_plan(road([50, 50, 50, 50, 50], 100, 2), [9, 5, -4, 5]) == some([2, 4])
}

test "a spare stop goes to a place that's liked, but not to one that's neutral or disliked" {
  expect best_plan(road([10, 10, 10, 10], 100, 3), [0, 1, -1]) == some([2])
}

test "with no scores, the plan has the fewest stops, as evenly spaced as they can be" {
  expect best_plan(road([80, 20, 20, 80], 120, 3), [0, 0, 0]) == some([2])
}

test "a route with no stops is driven straight through, if it's short enough" {
  expect best_plan(road([90], 90, 0), []) == some([])
  expect best_plan(road([91], 90, 5), []) is none
}

test "the largest route is planned" {
  points = List.filled_by(60, i => if i % 2 == 0 { 1 } else { -1 })
  expect best_plan(road(List.filled(61, 20), 1_440, 60), points)
    == some(List.filled_by(30, i => 2 * i + 1))
}

// ## Against trying every plan

// The ranges are narrow, so that ties and legs right at the limit are common.
type Stretch = Int where 1 <= it <= 5
type Liking = Int where -3 <= it <= 3
type Limit = Int where 3 <= it <= 12
type Allowance = Int where 0 <= it <= 6
pub type FewStops = List<(Stretch, Liking)> where it.size <= 8

// Drives the road a stretch at a time, without the route's own methods. Returns none if the plan
// breaks a limit. Otherwise a greater result means a better plan.
fn merit(route: Route, points: [Int], plan: [Int]) -> (Int, Int, Int)? {
  var driven = 0, longest = 0, earned = 0
  for i, stop in route.stops {
    driven += stop.minutes
    if not plan.has(i + 1) { continue }
    (longest, earned, driven) = (max(longest, driven), earned + points[i], 0)
  }

  longest = max(longest, driven + route.final_minutes)
  if longest > route.longest_leg or plan.size > route.most_stops { return none }
  (earned, -plan.size, -longest)
}

fn every_plan(stop_count: Int) -> List<List<Int>> {
  var plans: List<List<Int>> = [[]]
  for place in 1..=stop_count { plans += plans.map(plan => plan + [place]) }
  plans
}

test "no plan is better than the one that's picked" (
  stops: FewStops,
  last: Stretch,
  limit: Limit,
  allowance: Allowance,
) {
  route = road(stops.map(stop => Int(stop.0)) + [Int(last)], limit, allowance)
  points = stops.map(stop => Int(stop.1))
  best = every_plan(stops.size).filter_map(plan => merit(route, points, plan)).max()
  match best_plan(route, points) {
    some(plan) => expect best is not none and merit(route, points, plan) == best
    none => expect best is none
  }
}
