// Why no plan fits a route.
import ./planner
import ./route { Leg, Place, Route }

pub type Obstacle =
  | too_far_apart(List<Leg>)  // These stretches are over the limit, so more stops wouldn't help.
  | nowhere_to_sleep(List<Leg>)  // These drives are over the daily limit, and pass no ticked stop.
  | needs_nights(Int)  // It takes at least this many nights, however many stops it makes.
  | needs_stops(Int)  // It takes at least this many stops, which is more than the schedule allows.

// Returns the first of those that applies, or none if some plan fits.
pub fn find(route: Route) -> Obstacle? {
  claim (result is none) == any plan: List<Place> { route.allows(plan) }

  // It names all the stretches that are over the limit, and no others.
  claim (result is some(:too_far_apart(_))) == route.has_a_long_stretch()
  claim if result is some(:too_far_apart(named)) {
    every leg: Leg { named.has(leg) == route.is_long_stretch(leg) }
  }

  // Allowing that many stops would be enough, and allowing fewer wouldn't.
  claim if result is some(:needs_stops(needed)) {
    route.most_stops < needed <= route.stops.size
      and (any plan: List<Place> { plan.size == needed and route.can_finish(plan) })
      and every plan: List<Place> { plan.size >= needed or not route.can_finish(plan) }
  }

  stretches = long_stretches(route)
  if not stretches.is_empty() { return :too_far_apart(stretches) }

  nights = route.nights(route.every_stop()) else return :nowhere_to_sleep(long_days(route))
  if nights.size > route.most_nights() { return :needs_nights(nights.size) }

  fewest = fewest_stops(route) else panic("a plan that stops everywhere would fit")
  if fewest.size > route.most_stops { :needs_stops(fewest.size) } else { none }
}

// The shortest plan that keeps the other limits, however many stops the schedule allows.
fn fewest_stops(route: Route) -> List<Place>? {
  unhurried = Route { ..route, most_stops: route.stops.size }

  // Each stop has to cost a point. In a tie, the planner would add a stop to save a night.
  planner.best_plan(unhurried, List.filled(route.stops.size, -1))
}

fn long_days(route: Route) -> List<Leg> {
  beds = route.every_stop().filter(place => route.can_sleep_at(place))
  route.legs(beds).filter(drive => not route.is_within_a_day(drive))
}

fn long_stretches(route: Route) -> List<Leg> {
  claim every leg: Leg { result.has(leg) == route.is_long_stretch(leg) }

  stretches = route.stretches()
  prove every leg: Leg {
    if route.is_long_stretch(leg) { stretches[leg.from] == leg and not route.can_drive(leg) }
  }

  stretches.filter(stretch => not route.can_drive(stretch))
}
