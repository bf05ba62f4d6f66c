// The planner and the saved rules both trust `Route.allows`. This checks it against the harm that
// it's meant to prevent, in words that don't use its legs or its sums.
part of route

// The minutes between each place and the next, as the dispatcher entered them.
spec fn entered_minutes(route: Route) -> [Int] {
  route.stops.map(stop => Int(stop.minutes)) + [Int(route.final_minutes)]
}

// Pick any two places on the road. If the convoy doesn't stop between them, that drive is within
// the limit.
pub proof fn nobody_drives_too_long(route: Route, stops: [Place], from: Place, to: Place) {
  require route.allows(stops) and 0 <= from < to <= entered_minutes(route).size
  require every place in stops { place <= from or to <= place }
  claim entered_minutes(route)[from..to].sum() <= route.longest_leg

  spec index = stops.find_where(place => place > from) else stops.size
  spec leg = leg_at(stops, route.end(), index)
  prove route.can_drive(leg) and leg.from <= from and to <= leg.to
  minutes_add_up(route, leg.from, leg.to)
  a_part_is_no_longer(entered_minutes(route), leg.from, from, to, leg.to)
}

proof fn minutes_add_up(route: Route, from: Place, to: Place) {
  require 0 <= from < to <= route.end()
  claim route.minutes_between(from, to) == entered_minutes(route)[from..to].sum()
}

proof fn a_part_is_no_longer(minutes: [Int], start: Int, from: Int, to: Int, end: Int) {
  require 0 <= start <= from <= to <= end <= minutes.size
  require every stretch in minutes { stretch >= 0 }
  claim minutes[from..to].sum() <= minutes[start..end].sum()
}

// ## When a road can be driven at all

// The leg goes from one place to the very next, and is still over the limit.
pub spec fn Route.is_long_stretch(self, leg: Leg) -> Bool {
  leg.to == leg.from + 1
    and 0 <= leg.from < entered_minutes(self).size
    and entered_minutes(self)[leg.from] > @longest_leg
}

pub spec fn Route.has_a_long_stretch(self) -> Bool {
  any minutes in entered_minutes(self) { minutes > @longest_leg }
}

pub proof fn Route.a_long_stretch_stops_every_plan(self) {
  claim every plan: List<Place> { not (@has_a_long_stretch() and @allows(plan)) }

  if entered_minutes(self).find_where(minutes => minutes > @longest_leg) is some(from) {
    prove every plan: List<Place> { not @allows(plan) } by {
      if @allows(plan) { nobody_drives_too_long(self, plan, from, from + 1) }
    }
  }
}

pub proof fn Route.stopping_everywhere_is_enough(self) {
  require @most_stops == @stops.size
  claim @has_a_long_stretch() or any plan: List<Place> { @allows(plan) }

  if not @has_a_long_stretch() { prove @allows(range_list(1, @end())) }
}
