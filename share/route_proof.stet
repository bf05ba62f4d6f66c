// The planner and the saved rules both trust `Route.allows`. This checks it against the harm that
// it's meant to prevent, in words that don't use its legs or its sums.
part of route

// The minutes between each place and the next, as the dispatcher entered them.
spec fn entered_minutes(route: Route) -> [Int] {
  route.stops.map(stop => Int(stop.minutes)) + [Int(route.final_minutes)]
}

// Pick any two places on the road. If the convoy doesn't stop between them, that drive is within
// the limit.
pub proof fn nobody_drives_too_long(route: Route, stops: [Place], from: Place, to: Place) {
  require route.allows(stops) and 0 <= from < to <= entered_minutes(route).size
  require every place in stops { place <= from or to <= place }
  claim entered_minutes(route)[from..to].sum() <= route.longest_leg

  spec index = stops.find_where(place => place > from) else stops.size
  spec leg = leg_at(stops, route.end(), index)
  prove route.can_drive(leg) and leg.from <= from and to <= leg.to
  minutes_add_up(route, leg.from, leg.to)
  a_part_is_no_longer(entered_minutes(route), leg.from, from, to, leg.to)
}

proof fn minutes_add_up(route: Route, from: Place, to: Place) {
  require 0 <= from < to <= route.end()
  claim route.minutes_between(from, to) == entered_minutes(route)[from..to].sum()
}

proof fn a_part_is_no_longer(minutes: [Int], start: Int, from: Int, to: Int, end: Int) {
  require 0 <= start <= from <= to <= end <= minutes.size
  require every stretch in minutes { stretch >= 0 }
  claim minutes[from..to].sum() <= minutes[start..end].sum()
}
