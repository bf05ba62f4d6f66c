// The planner and the saved rules both trust `Route.allows`. This checks it against the harm that
// it's meant to prevent, in words that don't use its legs or its sums.
part of route

// The minutes between each place and the next, as the dispatcher entered them.
spec fn entered_minutes(route: Route) -> [Int] {
  route.stops.map(stop => Int(stop.minutes)) + [Int(route.final_minutes)]
}

// Pick any two places on the road. If the convoy doesn't stop between them, that drive is within
// the limit.
pub proof fn nobody_drives_too_long(route: Route, stops: [Place], from: Place, to: Place) {
  require route.allows(stops) and 0 <= from < to <= entered_minutes(route).size
  require every place in stops { place <= from or to <= place }
  claim entered_minutes(route)[from..to].sum() <= route.longest_leg

  spec index = stops.find_where(place => place > from) else stops.size
  spec leg = leg_at(stops, route.end(), index)
  prove route.can_drive(leg) and leg.from <= from and to <= leg.to
  minutes_add_up(route, leg.from, leg.to)
  a_part_is_no_longer(entered_minutes(route), leg.from, from, to, leg.to)
}

proof fn minutes_add_up(route: Route, from: Place, to: Place) {
  require 0 <= from < to <= route.end()
  claim route.minutes_between(from, to) == entered_minutes(route)[from..to].sum()
}

proof fn a_part_is_no_longer(minutes: [Int], start: Int, from: Int, to: Int, end: Int) {
  require 0 <= start <= from <= to <= end <= minutes.size
  require every stretch in minutes { stretch >= 0 }
  claim minutes[from..to].sum() <= minutes[start..end].sum()
}

// ## Must stops

// No plan fits unless it pulls in at every one. Scores don't come into it.
pub proof fn no_must_stop_is_passed(route: Route, stops: [Place]) {
  require route.allows(stops)
  claim every i, stop in route.stops {
    if stop.must_stop { stops.has(i + 1) }
  } by {
    spec index = stops.find_where(place => place > i) else stops.size
    prove route.can_drive(leg_at(stops, route.end(), index))
  }
}

// Nor is a leg refused that's within the limit and passes none. So with no must stop, only the
// minutes decide.
pub proof fn no_good_leg_is_refused(route: Route, leg: Leg) {
  require 0 <= leg.from < leg.to <= entered_minutes(route).size
  require entered_minutes(route)[leg.from..leg.to].sum() <= route.longest_leg
  require every i, stop in route.stops {
    if stop.must_stop { i + 1 <= leg.from or leg.to <= i + 1 }
  }

  claim route.can_drive(leg)

  minutes_add_up(route, leg.from, leg.to)
}

// ## Days

// These nights are among the stops with a bed, and keep each day to `goal` within the limit. Unlike
// `Route.nights`, this lets a day end sooner than it has to.
pub spec fn Route.may_sleep(self, goal: Place, stops: [Place], nights: [Place]) -> Bool {
  (every night in nights { stops.has(night) and @can_sleep_at(night) })
    and every index in 0..=nights.size { @is_within_a_day(leg_at(nights, goal, index)) }
}

// Pick any two places on the road. If the convoy doesn't sleep between them, that drive is within
// the daily limit.
pub proof fn no_day_is_too_long(route: Route, stops: [Place], from: Place, to: Place) {
  require route.allows(stops) and 0 <= from < to <= entered_minutes(route).size
  require every night in (route.nights(stops) else []) { night <= from or to <= night }
  claim if route.timetable is some(timetable) {
    entered_minutes(route)[from..to].sum() <= timetable.longest_day
  }

  between_nights(route, stops, route.nights(stops) else [], Leg { from, to })
  minutes_add_up(route, from, to)
}

// Nor is a day refused that's within the limit, even exactly, or a stop with "Can sleep here".
pub proof fn no_good_day_is_refused(route: Route, day: Leg, timetable: Timetable) {
  require route.timetable == timetable and 0 <= day.from < day.to <= entered_minutes(route).size
  claim if entered_minutes(route)[day.from..day.to].sum() <= timetable.longest_day {
    route.is_within_a_day(day)
  }

  claim every i, stop in route.stops { route.can_sleep_at(i + 1) == stop.can_sleep }
  claim route.most_nights() == timetable.most_nights

  minutes_add_up(route, day.from, day.to)
}

// The convoy only sleeps at the plan's stops with a bed, and no more often than a timetable allows.
pub proof fn nights_are_at_stops_with_beds(route: Route, stops: [Place]) {
  require route.allows(stops)
  claim route.nights(stops) is some(nights)
    and nights.size <= (route.timetable?.most_nights else 0)
    and every night in nights {
      stops.has(night) and route.stops.get(night - 1)?.can_sleep == true
    }
}

pub proof fn between_nights(route: Route, stops: [Place], nights: [Place], drive: Leg) {
  require route.may_sleep(route.end(), stops, nights) and 0 <= drive.from < drive.to <= route.end()
  require every night in nights { night <= drive.from or drive.to <= night }
  claim route.is_within_a_day(drive)

  spec index = nights.find_where(night => night > drive.from) else nights.size
  part_of_a_day(route, leg_at(nights, route.end(), index), drive)
}

pub proof fn part_of_a_day(route: Route, day: Leg, drive: Leg) {
  require route.is_within_a_day(day) and day.from <= drive.from < drive.to <= day.to
  claim route.is_within_a_day(drive)

  minutes_add_up(route, day.from, day.to)
  minutes_add_up(route, drive.from, drive.to)
  a_part_is_no_longer(entered_minutes(route), day.from, drive.from, drive.to, day.to)
}

// A convoy that begins a day at `from` can get as far as any other that begins it no further on.
proof fn keeping_ahead(route: Route, stops: [Place], index: Int, from: Place) {
  claim every other: List<Place> {
    if route.may_sleep(route.end(), stops, other) and 0 <= index <= other.size {
      day = leg_at(other, route.end(), index)
      if day.from <= from < day.to { route.is_within_a_day(Leg { from, to: day.to }) }
    }
  } by {
    if route.may_sleep(route.end(), stops, other) and 0 <= index <= other.size {
      spec day = leg_at(other, route.end(), index)
      if day.from <= from < day.to { part_of_a_day(route, day, Leg { from, to: day.to }) }
    }
  }
}

// If there's any way to sleep, then from anywhere, the finish or a bed is within a day.
proof fn some_bed_is_in_reach(route: Route, stops: [Place], from: Place) {
  require 0 <= from < route.end() and not route.is_within_a_day(Leg { from, to: route.end() })
  claim every other: List<Place> {
    if route.may_sleep(route.end(), stops, other) {
      any to in stops {
        route.can_sleep_at(to) and route.is_within_a_day(Leg { from, to })
      }
    }
  } by {
    spec index = other.find_where(night => night > from) else other.size
    spec day = leg_at(other, route.end(), index)
    part_of_a_day(route, day, Leg { from, to: day.to })
  }
}

// ## When a road can be driven at all

// The leg goes from one place to the very next, and is still over the limit.
pub spec fn Route.is_long_stretch(self, leg: Leg) -> Bool {
  leg.to == leg.from + 1
    and 0 <= leg.from < entered_minutes(self).size
    and entered_minutes(self)[leg.from] > @longest_leg
}

pub spec fn Route.has_a_long_stretch(self) -> Bool {
  any minutes in entered_minutes(self) { minutes > @longest_leg }
}

pub proof fn Route.a_long_stretch_stops_every_plan(self) {
  claim every plan: List<Place> { not (@has_a_long_stretch() and @allows(plan)) }

  if entered_minutes(self).find_where(minutes => minutes > @longest_leg) is some(from) {
    prove every plan: List<Place> { not @allows(plan) } by {
      if @allows(plan) { nobody_drives_too_long(self, plan, from, from + 1) }
    }
  }
}

pub proof fn Route.stopping_everywhere_is_enough(self) {
  claim @has_a_long_stretch() or @can_reach(@end(), @every_stop())
}
