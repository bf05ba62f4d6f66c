// Why no plan fits a route.
import ./planner
import ./route { Leg, Route }

pub type Obstacle =
  | too_far_apart(List<Leg>)  // These stretches are over the limit, so more stops wouldn't help.
  | needs_stops(Int)  // It takes at least this many stops, which is more than the schedule allows.

// Returns none if some plan fits.
pub fn find(route: Route) -> Obstacle? {
  // With no points to win, the planner makes as few stops as it can.
  fewest = planner.best_plan(Route { ..route, most_stops: route.stops.size }, [])
    else return :too_far_apart(route.stretches().filter(stretch => not route.can_drive(stretch)))
  if fewest.size > route.most_stops { :needs_stops(fewest.size) } else { none }
}
