// Why no plan fits a route.
part obstacles_proof

import ./planner
import ./route { Leg, Place, Route, between_nights, leg_at }

pub type Obstacle =
  | too_far_apart(List<Leg>)  // These stretches are over the limit, so more stops wouldn't help.
  | nowhere_to_sleep(List<Leg>)  // These drives are over the daily limit, and pass no bed.
  | needs_nights(Int)  // It takes at least this many nights, however many stops it makes.
  | needs_stops(Int)  // It takes at least this many stops, which is more than the schedule allows.

// Returns the first of those that applies, or none if some plan fits.
pub fn find(route: Route) -> Obstacle? {
  claim (result is none) == any plan: List<Place> { route.allows(plan) }

  // It names all the stretches that are over the limit, and no others.
  claim (result is some(:too_far_apart(_))) == route.has_a_long_stretch()
  claim if result is some(:too_far_apart(named)) {
    every leg: Leg { named.has(leg) == route.is_long_stretch(leg) }
  }

  // Next, it names all the drives that are too long for a day and have nowhere to sleep.
  claim (result is some(:nowhere_to_sleep(_)))
    == (not route.has_a_long_stretch() and any drive: Leg { is_long_day(route, drive) })
  claim if result is some(:nowhere_to_sleep(named)) {
    every drive: Leg { named.has(drive) == is_long_day(route, drive) }
  }

  // That many nights would be enough, and no plan can do with fewer, wherever it sleeps.
  claim if result is some(:needs_nights(needed)) {
    route.most_nights() < needed
      and (any plan: List<Place> {
        route.can_reach(route.end(), plan) and route.nights(plan)?.size == needed
      })
      and every plan: List<Place> {
        every nights: List<Place> {
          nights.size >= needed or not route.may_sleep(route.end(), plan, nights)
        }
      }
  }

  // Allowing that many stops would be enough, and allowing fewer wouldn't.
  claim if result is some(:needs_stops(needed)) {
    route.most_stops < needed <= route.stops.size
      and (any plan: List<Place> { plan.size == needed and route.can_finish(plan) })
      and every plan: List<Place> { plan.size >= needed or not route.can_finish(plan) }
  }

  proof route.a_long_stretch_stops_every_plan()
  proof route.stopping_everywhere_is_enough()
  proof stopping_everywhere_passes_no_bed(route)
  proof a_long_day_stops_every_plan(route)
  stretches = long_stretches(route)
  if not stretches.is_empty() { return :too_far_apart(stretches) }

  nights = route.nights(route.every_stop()) else return :nowhere_to_sleep(long_days(route))
  if nights.size > route.most_nights() { return :needs_nights(nights.size) }

  fewest = fewest_stops(route)
  if fewest.size > route.most_stops { :needs_stops(fewest.size) } else { none }
}

// The shortest plan that keeps the other limits, however many stops the schedule allows.
fn fewest_stops(route: Route) -> List<Place> {
  proved require route.can_finish(route.every_stop())
  claim result.size <= route.stops.size and route.can_finish(result)
  claim every plan: List<Place> { plan.size >= result.size or not route.can_finish(plan) }

  unhurried = Route { ..route, most_stops: route.stops.size }
  proof only_allows_counts_stops(route, unhurried)

  // Each stop has to cost a point. In a tie, the planner would add a stop to save a night.
  costs = List.filled(route.stops.size, -1)
  proof each_stop_costs_a_point(route, costs)
  fewest = planner.best_plan(unhurried, costs)
  prove unhurried.allows(route.every_stop()) and fewest is not none
  fewest else panic("a plan that stops everywhere fits")
}

fn long_days(route: Route) -> List<Leg> {
  claim every drive: Leg { result.has(drive) == is_long_day(route, drive) }
  claim if route.nights(route.every_stop()) is none {
    any drive: Leg { is_long_day(route, drive) }
  }

  beds = route.every_stop().filter(place => route.can_sleep_at(place))
  prove every place: Place { beds.has(place) == route.can_sleep_at(place) }
  prove every j in 0..beds.size {
    every i in 0..j { beds[i] < beds[j] }
  }

  proof neighbours_are_legs(route, beds)
  prove if route.nights(route.every_stop()) is none {
    not route.may_sleep(route.end(), route.every_stop(), beds)
  }

  route.legs(beds).filter(drive => not route.is_within_a_day(drive))
}

fn long_stretches(route: Route) -> List<Leg> {
  claim every leg: Leg { result.has(leg) == route.is_long_stretch(leg) }

  stretches = route.stretches()
  prove every leg: Leg {
    if route.is_long_stretch(leg) { stretches[leg.from] == leg and not route.can_drive(leg) }
  }

  stretches.filter(stretch => not route.can_drive(stretch))
}
