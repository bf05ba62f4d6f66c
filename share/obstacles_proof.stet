// Why each reason is the true one. Most of it rests on the plan that stops everywhere, since that
// has every bed to choose from.
part of obstacles

// The drive is between neighbours among the start, the stops with a bed and the finish.
spec fn are_neighbours(route: Route, drive: Leg) -> Bool {
  drive.from < drive.to
    and (drive.from == 0 or route.can_sleep_at(drive.from))
    and (drive.to == route.end() or route.can_sleep_at(drive.to))
    and every place in drive.from + 1..drive.to { not route.can_sleep_at(place) }
}

spec fn is_long_day(route: Route, drive: Leg) -> Bool {
  are_neighbours(route, drive) and not route.is_within_a_day(drive)
}

proof fn neighbours_are_legs(route: Route, beds: [Place]) {
  require every place: Place { beds.has(place) == route.can_sleep_at(place) }
  require every j in 0..beds.size {
    every i in 0..j { beds[i] < beds[j] }
  }

  claim every i in 0..=beds.size { are_neighbours(route, leg_at(beds, route.end(), i)) }
  claim every drive: Leg {
    if are_neighbours(route, drive) {
      any i in 0..=beds.size { leg_at(beds, route.end(), i) == drive }
    }
  } by {
    spec index = beds.find(drive.to) else beds.size
    prove are_neighbours(route, leg_at(beds, route.end(), index))
    prove leg_at(beds, route.end(), index) == drive
  }
}

proof fn a_long_day_stops_every_plan(route: Route) {
  claim every drive: Leg {
    if is_long_day(route, drive) { route.nights(route.every_stop()) is none }
  } by {
    if route.nights(route.every_stop()) is some(nights) {
      between_nights(route, route.every_stop(), nights, drive)
    }
  }
}

proof fn stopping_everywhere_passes_no_bed(route: Route) {
  claim every plan: List<Place> {
    every nights: List<Place> {
      if route.may_sleep(route.end(), plan, nights) {
        route.nights(route.every_stop()) is some(fewest) and fewest.size <= nights.size
      }
    }
  } by {
    prove every night in nights { route.every_stop()[night - 1] == night }
    prove route.may_sleep(route.end(), route.every_stop(), nights)
  }
}

proof fn only_allows_counts_stops(route: Route, other: Route) {
  require identical(other, Route { ..route, most_stops: other.most_stops })
  claim every plan: List<Place> { route.can_finish(plan) == other.can_finish(plan) } by {
    prove every nights: List<Place> {
      route.may_sleep(route.end(), plan, nights) == other.may_sleep(other.end(), plan, nights)
    }

    prove route.can_reach(route.end(), plan) == other.can_reach(other.end(), plan)
  }
}

proof fn each_stop_costs_a_point(route: Route, costs: [Int]) {
  require costs.size == route.stops.size and every cost in costs { cost == -1 }
  claim every plan: List<Place> {
    if route.can_reach(route.end(), plan) { planner.worth(costs, plan) == -plan.size }
  } by {
    prove every i in 0..plan.size { 1 <= plan[i] <= costs.size } by {
      prove route.can_drive(leg_at(plan, route.end(), i))
      prove route.can_drive(leg_at(plan, route.end(), i + 1))
    }
  }
}
