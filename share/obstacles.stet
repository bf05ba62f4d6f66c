// Why no plan fits a route.
import ./planner
import ./route { Leg, Place, Route }

pub type Obstacle =
  | too_far_apart(List<Leg>)  // These stretches are over the limit, so more stops wouldn't help.
  | needs_stops(Int)  // It takes at least this many stops, which is more than the schedule allows.

// Returns none if some plan fits.
pub fn find(route: Route) -> Obstacle? {
  claim (result is none) == any plan: List<Place> { route.allows(plan) }

  // It names all the stretches that are over the limit, and no others.
  claim (result is some(:too_far_apart(_))) == route.has_a_long_stretch()
  claim if result is some(:too_far_apart(named)) {
    every leg: Leg { named.has(leg) == route.is_long_stretch(leg) }
  }

  // Allowing that many stops would be enough, and allowing fewer wouldn't.
  claim if result is some(:needs_stops(needed)) {
    route.most_stops < needed <= route.stops.size
      and (any plan: List<Place> { plan.size == needed and route.can_reach(route.end(), plan) })
      and every plan: List<Place> {
        plan.size >= needed or not route.can_reach(route.end(), plan)
      }
  }

  proof route.a_long_stretch_stops_every_plan()
  fewest = fewest_stops(route) else return :too_far_apart(long_stretches(route))
  if fewest.size > route.most_stops { :needs_stops(fewest.size) } else { none }
}

// The shortest plan that keeps the driving limit, however many stops the schedule allows.
fn fewest_stops(route: Route) -> List<Place>? {
  claim match result {
    none => route.has_a_long_stretch()
    some(fewest) => fewest.size <= route.stops.size
      and route.can_reach(route.end(), fewest)
      and not route.has_a_long_stretch()
      and every plan: List<Place> {
        plan.size >= fewest.size or not route.can_reach(route.end(), plan)
      }
  }

  unhurried = Route { ..route, most_stops: route.stops.size }
  proof unhurried.a_long_stretch_stops_every_plan()
  proof unhurried.stopping_everywhere_is_enough()

  // With no points to win, the planner makes as few stops as it can.
  planner.best_plan(unhurried, [])
}

fn long_stretches(route: Route) -> List<Leg> {
  claim every leg: Leg { result.has(leg) == route.is_long_stretch(leg) }

  stretches = route.stretches()
  prove every leg: Leg {
    if route.is_long_stretch(leg) { stretches[leg.from] == leg and not route.can_drive(leg) }
  }

  stretches.filter(stretch => not route.can_drive(stretch))
}
